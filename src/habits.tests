import ./scoring { Kilometers, Miss, Parts }
import ./tracks { Knots }

fn miss(along: Kilometers = 0, cross: Kilometers = 0, wind: Knots = 0) -> Miss {
  Miss { distance: 100, parts: Parts { along, cross }, wind }
}

// Each miss comes with the number of times that it was made.
fn habits_after(misses: [(Int, Miss)]) -> List<Habit> {
  var totals = Tally()
  for (times, made) in misses {
    for _ in 0..times { totals = totals.plus(made) }
  }

  shown_by(totals)
}

test "each sign of each error has its habit" {
  expect habits_after([(10, miss(-10, 10, -2.5))]) == [:runs_slow, :veers_right, :too_weak]
  expect habits_after([(10, miss(10, -10, 2.5))]) == [:runs_fast, :veers_left, :too_strong]
}

test "a habit takes ten cases, and a clear error in three out of four" {
  expect habits_after([(9, miss(50))]).is_empty()
  expect habits_after([(10, miss(9.999, -9.999, 2.4))]).is_empty()
  expect habits_after([(9, miss(50)), (3, miss(-50))]) == [:runs_fast]
  expect habits_after([(8, miss(50)), (3, miss(-50))]).is_empty()
  expect habits_after([(8, miss(-50)), (3, miss(50))]).is_empty()
}

test "one wild miss makes no habit, and no habit contradicts the bias" {
  expect habits_after([(19, miss()), (1, miss(-5000))]).is_empty()
  expect habits_after([(19, miss(20)), (1, miss(-5000))]).is_empty()
  expect habits_after([(19, miss(-20)), (1, miss(5000))]).is_empty()
}
