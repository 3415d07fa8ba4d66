import ./helpers/fixtures { at_hour, fix_at, track_of }

// The miss of a forecast for a storm that went from one fix to another in six hours.
fn miss_after(from: Fix, to: Fix, predicted: Fix) -> Miss {
  truth = truth_at(track_of([(0, from), (6, to)]), at_hour(6)) else panic("there's a fix then")
  truth.miss(predicted)
}

const degree: Kilometers = 111.195

test "ahead is fast and positive, and so is the right of the path" {
  (here, north, east) = (fix_at(0, 0), fix_at(1, 0), fix_at(0, 1))
  (south, west) = (fix_at(-1, 0), fix_at(0, -1))
  expect miss_after(south, here, north).parts == Parts { along: degree, cross: 0 }
  expect miss_after(south, here, south).parts == Parts { along: -degree, cross: 0 }
  expect miss_after(south, here, east).parts == Parts { along: 0, cross: degree }
  expect miss_after(east, here, north).parts == Parts { along: 0, cross: degree }
  expect miss_after(east, here, south).parts == Parts { along: 0, cross: -degree }
  expect miss_after(north, here, west).parts == Parts { along: 0, cross: degree }
}

test "a forecast that lags across the date line is a degree slow, and not 359 fast" {
  miss = miss_after(fix_at(0, 178), fix_at(0, -179.5, 80), fix_at(0, 179.5, 65))
  expect miss == Miss { distance: degree, parts: Parts { along: -degree, cross: 0 }, wind: -15 }
}

test "far north, a forecast on the storm's own path has no error of direction" {
  parts = miss_after(fix_at(70, 0), fix_at(70, 20), fix_at(70, 0)).parts
  expect parts?.cross == 0
}

test "a storm that stands still has no direction, even at a pole" {
  expect miss_after(fix_at(0, 0), fix_at(0, 0), fix_at(1, 0))
    == Miss { distance: degree, parts: none, wind: 0 }
  expect miss_after(fix_at(90, 0), fix_at(90, 50), fix_at(89, 0)).parts is none
}

test "the direction comes from the last fix that's at least six hours earlier" {
  track =
    track_of([(0, fix_at(0, 5)), (6, fix_at(-1, 0)), (11, fix_at(0, 0.1)), (12, fix_at(0, 0))])
  expect truth_at(track, at_hour(12))?.miss(fix_at(1, 0)).parts == Parts { along: degree, cross: 0 }
  expect truth_at(track, at_hour(0)) is some(first) and first.heading is none
  expect truth_at(track, at_hour(each(-1, 13))) is none
  expect truth_at(track, at_hour(3)) is some(early) and early.heading is none
  expect truth_at(track, at_hour(9))?.fix == fix_at(-0.4, 0.06)
}

test "the 24 hours and the 5 km count from the fix itself, even if it's filled in" {
  gap = track_of([(0, fix_at(0, 0)), (22, fix_at(0, 4)), (30, fix_at(0, 5))])
  expect truth_at(gap, at_hour(24))?.heading is not none
  expect truth_at(gap, at_hour(24) + 1us) is some(late) and late.heading is none

  slow = track_of([(0, fix_at(0, 0)), (12, fix_at(0, 0.06))])
  expect truth_at(slow, at_hour(8)) is some(close) and close.heading is none
  expect truth_at(slow, at_hour(9))?.heading is not none
}

test "an older fix doesn't stand in for one that's too close, even across the date line" {
  track = track_of([(0, fix_at(0, 179)), (6, fix_at(0, 179.99)), (12, fix_at(0, -179.99))])
  expect truth_at(track, at_hour(12)) is some(stalled) and stalled.heading is none
}

test "the two parts of a miss make up its distance" (from: Fix, to: Fix, predicted: Fix) {
  miss = miss_after(from, to, predicted)
  parts = miss.parts else return
  expect F64(parts.along).hypot(F64(parts.cross)).is_near(F64(miss.distance), 0.002)
}
