// A storm's path and strength, as a model predicts them and as they were observed.
import ./globe { Position }

pub type Knots = Decimal(1)
pub type Wind = Knots where 0 <= it <= 500

// Where a storm is at one time, and its highest sustained wind.
pub data Fix { position: Position, wind: Wind }

// A forecast range, in hours after the round's start.
pub type Hours = Int where 1 <= it <= 720

pub data Prediction { hours: Hours, fix: Fix }

pub data Forecast { points: List<Prediction> }
  where every i in 1..points.size { points[i - 1].hours < points[i].hours }

// Takes the points in any order. Returns none if two are for the same range.
pub fn Forecast.from_points(take points: List<Prediction>) -> Forecast? {
  points.sort_by(point => point.hours)
  if points.chunks_by(point => point.hours).any(run => run.size > 1) { return none }
  Forecast { points }
}

pub data Observation { time: Moment, fix: Fix }

pub data Track { fixes: List<Observation> }
  where every i in 1..fixes.size { fixes[i - 1].time < fixes[i].time }

// Takes the fixes in any order. Returns none if two are for the same time.
pub fn Track.from_fixes(take fixes: List<Observation>) -> Track? {
  fixes.sort_by(seen => seen.time)
  if fixes.chunks_by(seen => seen.time).any(run => run.size > 1) { return none }
  Track { fixes }
}
