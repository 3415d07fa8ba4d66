import ./helpers/fixtures { at_hour }
import ./tracks { Knots }

// There are few of each, so that cases often tie.
type Few = Int where 0 <= it <= 2
type Tenths = Int where -2 <= it <= 3

test "the worst cases are the first three losses by size, storm and start, in any order of adding" (
  drawn: Map<(Few, Few), Tenths>,
) {
  cases = drawn.map(((storm, hour), tenths) => {
    Difference { storm: "s{storm}", start: at_hour(hour), difference: Knots.units(tenths) }
  })

  var card = Scorecard<Knots>()
  for case in cases { card.add(case) }
  losses = cases.filter(case => case.difference > 0)
  in_order = losses.sorted_by(case => (-case.difference.units, case.storm[..], case.start))
  expect card.worst == in_order.first_items(3)
  expect card.lost == losses.size and card.won + card.lost + card.tied == cases.size
}
