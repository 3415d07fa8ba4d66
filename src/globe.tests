fn at(lat: Latitude, lon: Longitude) -> Position { Position { lat, lon } }

// The distance in kilometers, and the bearing in degrees.
fn rounded_course(from: Position, to: Position) -> (F64, F64) {
  course = from.course_to(to)
  ((course.meters / 1000.0).round_to(1), course.bearing.to_degrees().round_to(1))
}

test "known distances and bearings" {
  expect rounded_course(at(0, 0), at(1, 0)) == (111.2, 0.0)
  expect rounded_course(at(0, 0), at(0, -90)) == (10_007.5, -90.0)
  expect rounded_course(at(0, 179.5), at(0, -179.5)) == (111.2, 90.0)
  expect rounded_course(at(0, -179.5), at(0, 179.5)) == (111.2, -90.0)
  expect rounded_course(at(89, 0), at(89, 180)) == (222.4, 0.0)
  expect rounded_course(at(35, 45), at(35, 135)) == (7871.8, 60.2)  // Baghdad to Osaka
}

test meridian {
  -180     => 180
  180      => 180
  180.0001 => -179.9999
  360      => 0
}

// The distance by way of the straight line through the Earth, which needs no difference of
// longitudes.
fn meters_by_chord(a: Position, b: Position) -> F64 {
  (u, v) = (unit_vector(a), unit_vector(b))
  chord = (u.0 - v.0).hypot(u.1 - v.1).hypot(u.2 - v.2)
  2.0 * (chord / 2.0).clamp(0.0, 1.0).asin() * 6_371_000.0
}

fn unit_vector(place: Position) -> (F64, F64, F64) {
  (lat, lon) = (F64(place.lat) * pi / 180.0, F64(place.lon) * pi / 180.0)
  (lat.cos() * lon.cos(), lat.cos() * lon.sin(), lat.sin())
}

test "a distance is within a meter of the one through space" (a: Position, b: Position) {
  expect (a.course_to(b).meters - meters_by_chord(a, b)).abs() < 1.0
}

test "following a course leads to its end" (a: Position, b: Position) {
  expect meters_by_chord(a.follow(a.course_to(b)), b) < 1.0
}

test "a course can be followed over the date line and over a pole" {
  expect at(0, 179.5).follow(at(0, 179.5).course_to(at(0, 178.5)).reversed()) == at(0, -179.5)
  expect at(89, 10).follow(at(89, 10).course_to(at(87, 10)).reversed()) == at(89, -170)
}
