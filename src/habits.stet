// The ways in which a model keeps on being wrong.
import json { Json }
import ./scoring { Miss }
import ./tally { Errors, Tally }

pub type Habit = runs_slow | runs_fast | veers_left | veers_right | too_weak | too_strong
pub Habit is Json

const least_cases = 10

pub fn shown_by(totals: Tally) -> List<Habit> {
  // A habit of timing comes from the errors along the track alone, and one of direction from those
  // across it.
  claim every habit: Habit { result.has(habit) == has_habit(totals.misses, habit) }

  [
    lean(totals.along, :runs_slow, :runs_fast),
    lean(totals.cross, :veers_left, :veers_right),
    lean(totals.wind, :too_weak, :too_strong),
  ].filter_map(habit => habit)
}

pub spec fn has_habit(misses: [Miss], habit: Habit) -> Bool {
  match habit {
    :runs_slow => stays_below(tally.along_meters(misses), -10_000)
    :runs_fast => stays_above(tally.along_meters(misses), 10_000)
    :veers_left => stays_below(tally.cross_meters(misses), -10_000)
    :veers_right => stays_above(tally.cross_meters(misses), 10_000)
    :too_weak => stays_below(tally.wind_tenths(misses), -25)
    :too_strong => stays_above(tally.wind_tenths(misses), 25)
  }
}

spec fn stays_below(errors: [Int], limit: Int) -> Bool {
  errors.size >= 10 and errors.sum() < 0 and 4 * errors.count(it => it <= limit) >= 3 * errors.size
}

spec fn stays_above(errors: [Int], limit: Int) -> Bool {
  errors.size >= 10 and errors.sum() > 0 and 4 * errors.count(it => it >= limit) >= 3 * errors.size
}

// A habit shows clearly in three cases out of four, so one wild miss can't make one. It also has to
// agree with the bias that's printed beside it.
fn lean<D: Decimal>(errors: Errors<D>, if_below: Habit, if_above: Habit) -> Habit? {
  if errors.count < least_cases { return none }
  if errors.signed.units < 0 and 4 * errors.below >= 3 * errors.count { return if_below }
  if errors.signed.units > 0 and 4 * errors.above >= 3 * errors.count { return if_above }
  none
}
