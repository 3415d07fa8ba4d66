// Short ways to write positions and tracks in tests.
import ./globe { Latitude, Longitude, Position }
import ./tracks { Fix, Observation, Track, Wind }

pub fn fix_at(lat: Latitude, lon: Longitude, wind: Wind = 50) -> Fix {
  Fix { position: Position { lat, lon }, wind }
}

pub fn at_hour(hour: Int) -> Moment { Moment.epoch() + 1h * hour }

pub fn track_of(fixes: [(Int, Fix)]) -> Track {
  Track { fixes: fixes.map(((hour, fix)) => Observation { time: at_hour(hour), fix }) }
}
