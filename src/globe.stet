// Places on a spherical Earth, and the great circles between them.
import math { pi }

// About 11 m. Whole units keep the arithmetic across the date line exact.
pub type Degrees = Decimal(4)

pub type Latitude = Degrees where -90 <= it <= 90

// East is positive. Each meridian has one number, so the date line is 180 and never -180.
pub type Longitude = Degrees where -180 < it <= 180

pub data Position { lat: Latitude, lon: Longitude }

const earth_radius_meters = 6_371_000.0
const half_turn = 1_800_000  // in the units of Degrees
const full_turn = 3_600_000

// Returns the longitude that's this far east of Greenwich, however many turns that takes.
pub fn meridian(east: Degrees) -> Longitude {
  claim (east.units - result.units) % 3_600_000 == 0

  past_greenwich = east.units.floor_mod(full_turn)
  Degrees.units(
    if past_greenwich > half_turn { past_greenwich - full_turn } else { past_greenwich }
  )
}

// Returns how far east one meridian is from another, going the short way around.
pub fn eastward(from: Longitude, to: Longitude) -> Degrees {
  claim result.units.abs() <= 1_800_000
  claim result.units.abs() <= (to.units - from.units).abs()
  claim (from.units + result.units - to.units) % 3_600_000 == 0

  meridian(to - from)
}

// The shortest way from one place to another. `bearing` is the direction that it sets out in, in
// radians clockwise from north.
pub data Course { meters: F64, bearing: F64 }

pub fn Position.course_to(self, other: Position) -> Course {
  course_between(@lat, other.lat, eastward(@lon, other.lon))
}

// This isn't told where the date line is, so that can make no difference to it.
fn course_between(from: Latitude, to: Latitude, east: Degrees) -> Course {
  (from_lat, to_lat, turn) = (radians(from), radians(to), radians(east))

  // The destination as a unit vector, as seen by someone who stands at the start.
  ahead = to_lat.cos() * turn.cos()
  eastern = to_lat.cos() * turn.sin()
  northern = from_lat.cos() * to_lat.sin() - from_lat.sin() * ahead
  upward = from_lat.sin() * to_lat.sin() + from_lat.cos() * ahead

  angle = eastern.hypot(northern).atan2(upward)
  Course { meters: angle * earth_radius_meters, bearing: eastern.atan2(northern) }
}

// Returns where a course from here ends. It may pass over a pole, or go all the way around.
pub fn Position.follow(self, course: Course) -> Position {
  (lat, angle) = (radians(@lat), course.meters / earth_radius_meters)
  northern = angle.sin() * course.bearing.cos()
  eastern = angle.sin() * course.bearing.sin()
  ahead = lat.cos() * angle.cos() - lat.sin() * northern
  polar = lat.sin() * angle.cos() + lat.cos() * northern

  Position {
    lat: degrees(polar.atan2(ahead.hypot(eastern))),
    lon: meridian(@lon + degrees(eastern.atan2(ahead))),
  }
}

pub fn Course.reversed(self) -> Course { Course { meters: @meters, bearing: @bearing + pi } }

fn radians(angle: Degrees) -> F64 { F64(angle).to_radians() }

fn degrees(angle: F64) -> Degrees {
  Degrees.from_float(angle.to_degrees(), :half_even) else panic("an arctangent is finite")
}

// Returns the place that's this much further east.
pub fn Position.moved_east(self, east: Longitude) -> Position {
  Position { lat: @lat, lon: meridian(@lon + east) }
}

// Moving two places east by the same amount, so that the date line comes between them or no longer
// does, changes neither their distance nor their bearing by a single bit.
pub proof fn the_date_line_changes_nothing(a: Position, b: Position, east: Longitude) {
  claim identical(a.moved_east(east).course_to(b.moved_east(east)), a.course_to(b))
}

// A course ends just as far east of its start, whether or not it crosses the date line.
pub proof fn following_ignores_the_date_line(from: Position, course: Course, east: Longitude) {
  claim if from.follow(course) returns end and from.moved_east(east).follow(course) returns moved {
    moved == end.moved_east(east)
  }
}
