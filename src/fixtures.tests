// Short ways to write positions and tracks in tests.
import ./globe { Latitude, Longitude, Position }
import ./tracks { Fix, Observation, Track, Wind }

pub fn fix_at(lat: Latitude, lon: Longitude, wind: Wind = 50) -> Fix {
  Fix { position: Position { lat, lon }, wind }
}

pub fn at_hour(hour: Int) -> Moment { Moment.epoch() + 1h * hour }

// With fixes at the `seen` steps, which are six hours apart, a gap of 12 hours lacks just one.
pub fn has_fix_or_short_gap(seen: [Int], step: Int) -> Bool {
  seen.has(step) or (seen.has(step - 1) and seen.has(step + 1))
}

pub fn track_of(fixes: [(Int, Fix)]) -> Track {
  Track { fixes: fixes.map(((hour, fix)) => Observation { time: at_hour(hour), fix }) }
}
