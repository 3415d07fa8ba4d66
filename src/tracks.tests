import ./helpers/fixtures { at_hour, fix_at, track_of }

// The fix at this hour, in a gap of 12 hours.
fn filled(from: Fix, to: Fix, hour: Int) -> Fix? {
  track_of([(0, from), (12, to)]).estimate_at(at_hour(hour))?.now.fix
}

test "latitude, longitude and wind each change in proportion to the time" {
  expect filled(fix_at(10, -50, 40), fix_at(14, -58, 60), 3) == fix_at(11, -52, 45)
  expect filled(fix_at(1, -1, 500), fix_at(-2, 2, 0), 8) == fix_at(-1, 1, 166.7)
}

test "a change that's exactly halfway goes to the even digit, whatever it's added to" {
  odd = fix_at(0.0001, 0.0001, 50.1)
  expect filled(odd, fix_at(0.0002, 0.0002, 50.2), 6) == odd
  expect filled(odd, fix_at(0, 0, 50), 6) == odd
  expect filled(odd, fix_at(0.0004, 0.0004, 50.4), 6) == fix_at(0.0003, 0.0003, 50.3)
  expect filled(odd, fix_at(-0.0002, -0.0002, 49.8), 6) == fix_at(-0.0001, -0.0001, 49.9)
}

test "a gap is crossed the short way around, and eastward if the two ways are equal" {
  expect filled(fix_at(0, 179), fix_at(0, -179), 6) == fix_at(0, 180)
  expect filled(fix_at(0, 179), fix_at(0, -179), 9) == fix_at(0, -179.5)
  expect filled(fix_at(0, -179), fix_at(0, 179), 9) == fix_at(0, 179.5)
  expect filled(fix_at(0, 90), fix_at(0, -90), 3) == fix_at(0, 135)
  expect filled(fix_at(0, -90), fix_at(0, 90), 3) == fix_at(0, -45)
}

test "nothing is filled in before the first fix, after the last, or in a gap of over 12 hours" {
  here = fix_at(0, 0)
  ends = [at_hour(0), at_hour(12), at_hour(24) + 1us]
  track = Track { fixes: ends.map(time => Observation { time, fix: here }) }
  expect track.estimate_at(each(ends[0] + 1us, ends[1] - 1us))?.is_filled_in == true
  expect track.estimate_at(each(ends))?.is_filled_in == false
  expect track.estimate_at(each(ends[0] - 1us, ends[1] + 1us, at_hour(24), ends[2] + 1us)) is none
  expect track_of([(0, here)]).estimate_at(at_hour(each(-1, 1))) is none
  expect track_of([]).estimate_at(at_hour(0)) is none
}

test "a filled-in fix's motion is from the last posted fix that's at least six hours earlier" {
  track = track_of([(0, fix_at(0, 0)), (6, fix_at(0, 1)), (18, fix_at(0, 3))])
  expect track.estimate_at(at_hour(5)) is some(first) and first.earlier is none
  expect track.estimate_at(at_hour(11))?.earlier == track.fixes[0]
  expect track.estimate_at(at_hour(each(12, 17)))?.earlier == track.fixes[1]
}
