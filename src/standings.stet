// Adds each case in the opened storms to the comparison for its range.
part proofs/skipping, proofs/standings

import ./cases { Case }
import ./choice {
  Selection, are_chosen_models, chosen_models, chosen_rounds, is_chosen_range, required_storms,
}
import ./lineups { Lineup, Turnout, is_turnout, turnout_of }
import ./ranges { Range }
import ./round_cases { has_predictions }
import ./state { ForecastKey, RoundKey, State }
import ./tracks { Fix, Hours }

// Each comparison's entrants are the models that its range compares, in the order of `models`.
// There's a range for each number of hours that any of `models` forecast, shortest first.
pub data Standings { models: List<Text>, ranges: List<Range> }

pub fn compile(state: State, selection: Selection) -> Standings {
  claim are_chosen_models(result.models, state, selection)
  claim are_ranges_of(
    result.ranges,
    state,
    result.models,
    selection.hours,
    chosen_rounds(state, selection),
    required_storms(state, selection),
  )

  models = chosen_models(state, selection)
  rounds = chosen_rounds(state, selection)
  turnout = turnout_of(state, models, selection.hours, rounds, required_storms(state, selection))
  Standings { models, ranges: ranges_of(state, models, selection.hours, rounds, turnout) }
}

// There's one range for each chosen number of hours that has a case. It compares the models that
// fall short in none of `storms`, and has just their cases.
pub spec fn are_ranges_of(
  listed: [Range],
  state: State,
  models: [Text],
  chosen_hours: [Hours],
  rounds: [RoundKey],
  storms: [Text],
) -> Bool {
  listed.strictly_sorted((a, b) => a.hours < b.hours)
    and (every range in listed {
      is_chosen_range(chosen_hours, range.hours)
        and not cases.cases_in(state, models, range.hours, rounds).is_empty()
        and range.lineup.short_in == cases.short_in(state, models, range.hours, rounds, storms)
        and range.lineup.is_from(models)
        and range.added == cases.cases_in(state, range.lineup.models, range.hours, rounds)
    })
    and every hours: Hours {
      if is_chosen_range(chosen_hours, hours)
          and not cases.cases_in(state, models, hours, rounds).is_empty() {
        listed.any(range => range.hours == hours)
      }
    }
}

fn ranges_of(
  state: State,
  models: [Text],
  chosen_hours: [Hours],
  rounds: [RoundKey],
  turnout: Turnout,
) -> List<Range> {
  proved require is_turnout(turnout, state, models, chosen_hours, rounds)
  claim are_ranges_of(result, state, models, chosen_hours, rounds, turnout.storms)

  var by_hours = Map<Hours, Range>()
  for at, round in rounds {
    invariant is_filed(by_hours, chosen_hours, turnout)
    invariant every hours: Hours {
      if is_chosen_range(chosen_hours, hours) {
        by_hours.has(hours) == not cases.cases_in(state, models, hours, rounds[..at]).is_empty()
      }
    }

    invariant every hours, range in by_hours {
      range.added == cases.cases_in(state, range.lineup.models, hours, rounds[..at])
    }

    spec was = by_hours
    add_round(edit by_hours, state, models, chosen_hours, turnout, round)

    // If a range is new, no model had a case there before, so its own models had none.
    prove every hours, range in by_hours {
      added_to(was, hours) == cases.cases_in(state, range.lineup.models, hours, rounds[..at])
    } by {
      fewer_models_have_no_new_case(state, models, range.lineup, hours, rounds[..at])
    }
  }

  by_hours.values().sorted_by(range => range.hours)
}

fn add_round(
  edit by_hours: Map<Hours, Range>,
  state: State,
  models: [Text],
  chosen_hours: [Hours],
  turnout: Turnout,
  round: RoundKey,
) {
  proved require turnout.models == models
  proved require is_filed(by_hours, chosen_hours, turnout)
  claim is_filed(by_hours, chosen_hours, turnout)
  claim every hours: Hours {
    if is_chosen_range(chosen_hours, hours) {
      by_hours.has(hours)
        == ((old by_hours).has(hours) or not cases.case_at(state, models, hours, round).is_empty())
    }
  }

  claim every hours, range in by_hours {
    keeps_lineup(old by_hours, range)
      and range.added
        == added_to(old by_hours, hours) + cases.case_at(state, range.lineup.models, hours, round)
  }

  found = round_cases.find(state, models, chosen_hours, round)
  prove every hours, range in by_hours {
    found.has(hours) or cases.case_at(state, range.lineup.models, hours, round).is_empty()
  } by {
    fewer_models_have_no_new_case(state, models, range.lineup, hours, [round])
  }

  for hours, case in found {
    invariant is_filed(by_hours, chosen_hours, turnout)
    invariant every other: Hours {
      if is_chosen_range(chosen_hours, other) {
        by_hours.has(other)
          == ((old by_hours).has(other) or (found.has(other) and not _rest.has(other)))
      }
    }

    invariant every other, range in by_hours {
      keeps_lineup(old by_hours, range)
        and range.added
          == added_to(old by_hours, other)
            + if _rest.has(other) {
              []
            } else {
              cases.case_at(state, range.lineup.models, other, round)
            }
    }

    edit range = by_hours.get_or_insert_by(hours, () => Range(hours, turnout.lineup_at(hours)))
    picked = range.lineup.pick(case.predicted)
    proof the_case_at(case.predicted, picked, state, models, range.lineup, hours, round)
    if picked.any(fix => fix is not none) {
      spec added = cases.case_at(state, range.lineup.models, hours, round)
      range.add(case.yardstick, picked, proof_only(added[0]))
    }
  }
}
