import ./helpers/fixtures { at_hour, fix_at, track_of }

// The baseline's forecast from hour 12.
fn predicted(fixes: [(Int, Fix)], hours: Hours) -> Fix? {
  baseline_at(track_of(fixes), at_hour(12))?.predict(hours)
}

test "it continues the last six hours' motion, at the same strength" {
  fixes = [
    (0, fix_at(0, 0)),
    (6, fix_at(10, -60, 40)),
    (12, fix_at(11, -60, 55)),
    (18, fix_at(0, 0)),
  ]
  expect predicted(fixes, 24) == fix_at(15, -60, 55)
}

test "a longer gap between fixes means a lower speed" {
  expect predicted([(0, fix_at(10, -60)), (12, fix_at(11, -60))], 24) == fix_at(13, -60)
}

test "it continues a motion that's too old or too small to give a direction" {
  expect predicted([(-36, fix_at(10, -60)), (12, fix_at(12, -60))], 24) == fix_at(13, -60)
  expect predicted([(6, fix_at(10, -60)), (12, fix_at(10.001, -60))], 24) == fix_at(10.005, -60)
}

test "it takes the short way over the date line" {
  expect predicted([(6, fix_at(0, 179.5)), (12, fix_at(0, -179.5))], 9) == fix_at(0, -178)
  expect predicted([(6, fix_at(0, -178)), (12, fix_at(0, -179))], 12) == fix_at(0, 179)
}

test "a storm that stands still stays where it is" (fix: Fix, hours: Hours) {
  stayed = predicted([(6, fix), (12, fix)], hours) else panic("the track has both fixes")
  expect stayed.position.course_to(fix.position).meters < 1.0
}

test "it goes as far in the next six hours as in the last" (from: Fix, to: Fix) {
  next = predicted([(6, from), (12, to)], 6) else panic("the track has both fixes")
  gone = from.position.course_to(to.position).meters
  expect to.position.course_to(next.position).meters.is_near(gone, 10.0)
}

test "there's none without a fix at the start, and one at least six hours before" {
  expect predicted([(0, fix_at(0, 0)), (6, fix_at(1, 0)), (18, fix_at(3, 0))], 6) is none
  expect predicted([(7, fix_at(0, 0)), (12, fix_at(1, 0)), (18, fix_at(3, 0))], 6) is none
}

// The proofs only cover calls that return, and would allow a path that's wrong everywhere.
test "along the equator, it goes on at the same pace for any range" (lon: Longitude, hours: Hours) {
  pace = each(-3, 1, 25)
  before = globe.meridian(lon - globe.Degrees.units(60_000 * pace))
  expect predicted([(6, fix_at(0, before)), (12, fix_at(0, lon))], hours)
    == fix_at(0, globe.meridian(lon + globe.Degrees.units(10_000 * pace * hours)))
}
