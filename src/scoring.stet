// How far one predicted fix is from the observed one, and in what way.
import ./tracks { Fix, Knots, Observation, Sighting, Track }

// To the meter. Misses are whole numbers, so that their totals don't depend on their order.
pub type Kilometers = Decimal(3)

// `along` is positive if the forecast is ahead of the storm, so it's the error of timing. `cross`
// is positive if it's to the right of the storm's path, so it's the error of direction.
pub data Parts { along: Kilometers, cross: Kilometers }

// `parts` is none if the storm had no direction of travel. `wind` is positive if it's too strong.
pub data Miss { distance: Kilometers, parts: Parts?, wind: Knots }

// An observed or filled-in fix, and the storm's direction of travel there, as a bearing.
pub data Truth { fix: Fix, heading: F64?, is_filled_in: Bool = false }

pub fn Truth.new(now: Observation, earlier: Observation?, is_filled_in: Bool = false) -> Truth {
  Truth {
    fix: now.fix,
    heading: if earlier is some(from) { heading_at(now, from) } else { none },
    is_filled_in,
  }
}

pub fn truth_at(track: Track, time: Moment) -> Truth? {
  claim (result is not none) == track.covers(time)
  claim if result is some(truth) { truth.is_filled_in == track.has_short_gap_at(time) }
  claim if result is some(truth) and not truth.is_filled_in {
    track.fixes.has(Observation { time, fix: truth.fix })
  }

  claim result?.fix == track.estimate_at(time)?.now.fix

  truth_of(try track.estimate_at(time))
}

pub fn truth_of(sighting: Sighting) -> Truth {
  Truth(sighting.now, sighting.earlier, sighting.is_filled_in)
}

// An older fix may be from before a turn, and a closer one shows only a stalled storm's drift.
const longest_heading_time = 24h
const least_heading_meters = 5000.0

// A great circle's bearing changes along its length, so this is measured where the storm is now.
fn heading_at(now: Observation, earlier: Observation) -> F64? {
  if now.time - earlier.time > longest_heading_time { return none }
  onward = now.fix.position.course_to(earlier.fix.position).reversed()
  if onward.meters >= least_heading_meters { onward.bearing } else { none }
}

pub fn Truth.miss(self, predicted: Fix) -> Miss {
  claim (result.parts is none) == (@heading is none)
  claim result.wind == predicted.wind - @fix.wind

  off = @fix.position.course_to(predicted.position)
  Miss {
    distance: kilometers(off.meters),
    parts: @heading.map(heading => Parts {
      along: kilometers(off.meters * (off.bearing - heading).cos()),
      cross: kilometers(off.meters * (off.bearing - heading).sin()),
    }),
    wind: predicted.wind - @fix.wind,
  }
}

fn kilometers(meters: F64) -> Kilometers {
  Kilometers.units(meters.round().to_int() else panic("a distance on Earth is finite"))
}
