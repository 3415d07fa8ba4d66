// The ways in which a model keeps on being wrong.
import json { Json }
import ./tally { Errors, Tally }

pub type Habit = runs_slow | runs_fast | veers_left | veers_right | too_weak | too_strong
pub Habit is Json

const least_cases = 10

pub fn shown_by(totals: Tally) -> List<Habit> {
  [
    lean(totals.along, :runs_slow, :runs_fast),
    lean(totals.cross, :veers_left, :veers_right),
    lean(totals.wind, :too_weak, :too_strong),
  ].filter_map(habit => habit)
}

// A habit shows clearly in three cases out of four, so one wild miss can't make one. It also has to
// agree with the bias that's printed beside it.
fn lean<D: Decimal>(errors: Errors<D>, if_below: Habit, if_above: Habit) -> Habit? {
  if errors.count < least_cases { return none }
  if errors.signed.units < 0 and 4 * errors.below >= 3 * errors.count { return if_below }
  if errors.signed.units > 0 and 4 * errors.above >= 3 * errors.count { return if_above }
  none
}
