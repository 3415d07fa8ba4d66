// A storm's path and strength, as a model predicts them and as they were observed.
part proofs/tracks

import ./globe { Degrees, Longitude, Position }

pub type Knots = Decimal(1)
pub type Wind = Knots where 0 <= it <= 500

// Where a storm is at one time, and its highest sustained wind.
pub data Fix { position: Position, wind: Wind }

// A forecast range, in hours after the round's start.
pub type Hours = Int where 1 <= it <= 720

pub data Prediction { hours: Hours, fix: Fix }

pub data Forecast { points: List<Prediction> }
  where every i in 1..points.size { points[i - 1].hours < points[i].hours }

// Takes the points in any order. Returns none if two are for the same range.
pub fn Forecast.from_points(take points: List<Prediction>) -> Forecast? {
  claim if result is some(forecast) { is_permutation(forecast.points, old points) }

  points.sort_by(point => point.hours)
  if points.chunks_by(point => point.hours).any(run => run.size > 1) { return none }
  Forecast { points }
}

pub data Observation { time: Moment, fix: Fix }

pub data Track { fixes: List<Observation> }
  where every i in 1..fixes.size { fixes[i - 1].time < fixes[i].time }

// Takes the fixes in any order. Returns none if two are for the same time.
pub fn Track.from_fixes(take fixes: List<Observation>) -> Track? {
  claim if result is some(track) { is_permutation(track.fixes, old fixes) }

  fixes.sort_by(seen => seen.time)
  if fixes.chunks_by(seen => seen.time).any(run => run.size > 1) { return none }
  Track { fixes }
}

// Motion is measured over at least this long, so that an extra fix, as at landfall, can't turn the
// rounding of two close positions into a direction.
const least_motion_time = 6h

// Returns the last fix that's at least `age` before `time`.
fn Track.latest(self, time: Moment, age: Duration) -> Observation? {
  claim (result is none) == @fixes.all(seen => time - seen.time < age)
  claim if result is some(found) { @fixes.has(found) and time - found.time >= age }
  claim if result is some(found) {
    every seen in @fixes {
      seen == found or seen.time < found.time or time - seen.time < age
    }
  }

  @fixes.get(@fixes.partition_point(seen => time - seen.time >= age) - 1)
}

// A fix, and the earlier one that the storm's motion is measured from, if there is one.
// `earlier` is always a posted fix.
pub data Sighting { now: Observation, earlier: Observation?, is_filled_in: Bool = false }

// Returns none unless a fix was posted for exactly this time, so it uses nothing that came later.
pub fn Track.sighting_at(self, time: Moment) -> Sighting? {
  claim (result is not none) == @fixes.any(seen => seen.time == time)
  claim if result is some(found) { @fixes.has(found.now) and found.now.time == time }
  claim if result?.earlier is some(earlier) { @fixes.has(earlier) and time - earlier.time >= 6h }

  now = try @latest(time, 0s)
  if now.time != time { return none }
  Sighting { now, earlier: @latest(time, least_motion_time) }
}

const longest_filled_gap = 12h

fn Track.count_before(self, time: Moment) -> Int {
  @fixes.partition_point(seen => seen.time < time)
}

// Returns the posted fix at this time, or else one that's filled in, if the time is in a short gap.
// That's made from the next fix too, so it's only for scoring, and not for the baseline.
pub fn Track.estimate_at(self, time: Moment) -> Sighting? {
  claim (result is not none) == @covers(time)
  claim if @fixes.any(seen => seen.time == time) { result == @sighting_at(time) }
  claim if result is some(found) {
    found.now.time == time and found.is_filled_in == @has_short_gap_at(time)
  }

  claim if result is some(found) {
    every i in 1..@fixes.size {
      if @fixes[i - 1].time < time < @fixes[i].time {
        is_in_proportion(found.now.fix, @fixes[i - 1], @fixes[i], time)
      }
    }
  }

  claim if result is some(found) { @is_start_of_motion(found.earlier, time) }

  if @sighting_at(time) is some(posted) { return posted }
  next = @count_before(time)
  (before, after) = (try @fixes.get(next - 1), try @fixes.get(next))
  if after.time - before.time > longest_filled_gap { return none }
  Sighting {
    now: Observation { time, fix: fix_between(before, after, time) },
    earlier: @latest(time, least_motion_time),
    is_filled_in: true,
  }
}

// The storm goes steadily from one fix to the other, and the short way around.
fn fix_between(before: Observation, after: Observation, time: Moment) -> Fix {
  require before.time < time < after.time
  claim is_in_proportion(result, before, after, time)

  // Whatever the rounding does, it's never outside the two fixes, even across the date line.
  claim is_between(
    result.position.lat.units, before.fix.position.lat.units, after.fix.position.lat.units,
  )
  claim is_between(result.wind.units, before.fix.wind.units, after.fix.wind.units)
  claim is_between(
    short_way(before.fix.position.lon, result.position.lon),
    0,
    short_way(before.fix.position.lon, after.fix.position.lon),
  )

  (from, to) = (before.fix.position, after.fix.position)
  (elapsed, gap) = (time - before.time, after.time - before.time)
  Fix {
    position: Position {
      lat: from.lat + share<Degrees>(to.lat - from.lat, elapsed, gap),
      lon: globe.meridian(from.lon + share(globe.eastward(from.lon, to.lon), elapsed, gap)),
    },
    wind: before.fix.wind + share<Knots>(after.fix.wind - before.fix.wind, elapsed, gap),
  }
}

// It's the change that's rounded, and not the new value, whose even digit may be the other way.
fn share<D: Decimal>(change: D, elapsed: Duration, gap: Duration) -> D {
  require 0s < elapsed < gap
  claim is_share(result.units, change.units, elapsed, gap)
  claim is_between(result.units, 0, change.units)

  change.mul_div(elapsed.micros(), gap.micros(), :half_even)
    else panic("a part fits if the whole does")
}
