import ./helpers/fixtures { fix_at }

const northward = Truth { fix: fix_at(0, 0), heading: 0.0 }

test "opposite errors cancel in a bias, and not in a mean error" {
  var comparison = Comparison(1)
  comparison.add(northward, fix_at(0, 0), [fix_at(1, 0, 60)])
  comparison.add(northward, fix_at(0, 0), [fix_at(-3, 0, 45)])
  Tally { along, wind, .. } = comparison.entrants[0].tally
  expect along.bias() == -111.195 and along.mean_size() == 222.390
  expect wind.bias() == 2.5 and wind.mean_size() == 7.5
}

test "a model that skips the hard case doesn't overtake one that tried it" {
  var comparison = Comparison(2)
  comparison.add(northward, fix_at(0, 0), [fix_at(1, 0), fix_at(2, 0)])
  comparison.add(northward, fix_at(0, 0), [fix_at(20, 0), none])
  expect comparison.cases == 1 and comparison.cases_skipped == 1
  expect comparison.entrants.map(entrant => entrant.skipped) == [0, 1]
  expect ranks(comparison.entrants.map(entrant => entrant.tally.distance.units)) == [1, 2]
}

test "a case with no direction counts for distance and wind alone" {
  var comparison = Comparison(1)
  comparison.add(Truth { fix: fix_at(0, 0), heading: none }, fix_at(0, 0), [fix_at(1, 0)])
  expect comparison.cases == 1 and comparison.cases_with_direction == 0
  expect comparison.entrants[0].tally.along.bias() is none
}

expect ranks([7, 3, 9, 3]) == [3, 1, 4, 1]
expect ranks([]).is_empty()
