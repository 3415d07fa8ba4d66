// Finds the cases in the opened storms, and adds each to the comparison for its range.
part proofs/standings

import ./baseline
import ./cases { Case }
import ./choice { Selection, are_chosen_models, chosen_models, chosen_rounds, required_storms }
import ./lineups { Turnout }
import ./ranges { Range }
import ./state { ForecastKey, RoundKey, State }
import ./tracks { Fix, Hours, Track }

// Each comparison's entrants are in the order of `models`. There's a range for each number of hours
// that any of them forecast, shortest first.
pub data Standings { models: List<Text>, ranges: List<Range> }

pub fn compile(state: State, selection: Selection) -> Standings {
  claim are_chosen_models(result.models, state, selection)
  claim are_ranges_of(
    result.ranges,
    state,
    result.models,
    selection.hours,
    chosen_rounds(state, selection),
  )

  models = chosen_models(state, selection)
  rounds = chosen_rounds(state, selection)
  turnout = turnout_of(state, models, selection.hours, rounds, required_storms(state, selection))
  Standings { models, ranges: ranges_of(state, models, selection.hours, rounds, turnout) }
}

// There's one range for each wanted number of hours that has a case, and it has just those cases.
pub spec fn are_ranges_of(
  listed: [Range],
  state: State,
  models: [Text],
  wanted: [Hours],
  rounds: [RoundKey],
) -> Bool {
  listed.strictly_sorted((a, b) => a.hours < b.hours)
    and (every range in listed {
      is_wanted(wanted, range.hours)
        and not range.added.is_empty()
        and range.comparison.entrants.size == models.size
        and range.added == cases.cases_in(state, models, range.hours, rounds)
    })
    and every hours: Hours {
      if is_wanted(wanted, hours) and not cases.cases_in(state, models, hours, rounds).is_empty() {
        listed.any(range => range.hours == hours)
      }
    }
}

pub spec fn is_wanted(wanted: [Hours], hours: Hours) -> Bool {
  wanted.is_empty() or wanted.has(hours)
}

// Counts the scorable cases in these storms, and who forecast them. It measures no misses.
fn turnout_of(
  state: State,
  models: [Text],
  wanted: [Hours],
  rounds: [RoundKey],
  storms: [Text],
) -> Turnout {
  var turnout = Turnout(models.size, storms)
  if storms.is_empty() { return turnout }
  for round in rounds {
    _ = state.tracks.read(
      round.0,
      track => count_round(edit turnout, state, models, wanted, round, track),
    )
  }

  turnout
}

fn count_round(
  edit turnout: Turnout,
  state: State,
  models: [Text],
  wanted: [Hours],
  round: RoundKey,
  track: Track,
) {
  (storm, start) = round
  if baseline.baseline_at(track, start) is none { return }
  for hours, predicted in predictions_in_round(state, round, models) {
    if not wanted.is_empty() and not wanted.has(hours) { continue }
    if track.sighting_at(start + 1h * hours) is not none { turnout.add(storm, hours, predicted) }
  }
}

fn ranges_of(
  state: State,
  models: [Text],
  wanted: [Hours],
  rounds: [RoundKey],
  turnout: Turnout,
) -> List<Range> {
  claim are_ranges_of(result, state, models, wanted, rounds)

  var by_hours = Map<Hours, Range>()
  for at, round in rounds {
    invariant is_filed(by_hours, wanted, models.size)
    invariant every hours: Hours {
      if is_wanted(wanted, hours) {
        added_to(by_hours, hours) == cases.cases_in(state, models, hours, rounds[..at])
      }
    }

    _ = state.tracks.read(
      round.0,
      track => add_round(edit by_hours, state, models, wanted, turnout, round, track),
    )
  }

  by_hours.values().sorted_by(range => range.hours)
}

fn add_round(
  edit by_hours: Map<Hours, Range>,
  state: State,
  models: [Text],
  wanted: [Hours],
  turnout: Turnout,
  round: RoundKey,
  track: Track,
) {
  proved require state.tracks.row(round.0) == track
  proved require is_filed(by_hours, wanted, models.size)
  claim is_filed(by_hours, wanted, models.size)
  claim every hours: Hours {
    if is_wanted(wanted, hours) {
      added_to(by_hours, hours)
        == added_to(old by_hours, hours) + cases.case_at(state, models, hours, round)
    }
  }

  predictions = predictions_in_round(state, round, models)
  prove every hours: Hours {
    cases.case_at(state, models, hours, round)
      == if predictions.get(hours) is some(predicted) {
        [Case { track, start: round.1, hours, predicted }]
      } else {
        []
      }
  } by {
    the_case_at(predictions.get(hours), state, models, hours, round, track)
  }

  for hours, predicted in predictions {
    invariant is_filed(by_hours, wanted, models.size)
    invariant every other: Hours {
      if is_wanted(wanted, other) {
        added_to(by_hours, other)
          == added_to(old by_hours, other)
            + if _rest.has(other) { [] } else { cases.case_at(state, models, other, round) }
      }
    }

    if not wanted.is_empty() and not wanted.has(hours) { continue }
    edit range = by_hours.get_or_insert_by(hours, () => Range(hours, turnout.lineup_at(hours)))
    compared = range.lineup.pick(predicted)
    if compared.any(fix => fix is not none) { range.add(track, round.1, compared) }
  }
}

// Returns what each model predicted, for each range that any of them forecast.
fn predictions_in_round(state: State, round: RoundKey, models: [Text]) -> Map<Hours, List<Fix?>> {
  claim every hours: Hours {
    has_predictions(result.get(hours), state, models, models.size, hours, round)
  }

  var by_hours = Map<Hours, List<Fix?>>()
  for i, model in models {
    invariant every hours: Hours {
      has_predictions(by_hours.get(hours), state, models, i, hours, round)
    }

    forecast = state.opened_forecast((round.0, round.1, model)) else continue
    for at, point in forecast.points {
      invariant every hours: Hours {
        has_predictions(
          by_hours.get(hours),
          state,
          models,
          if forecast.points[..at].any(it => it.hours == hours) { i + 1 } else { i },
          hours,
          round,
        )
      }

      prove cases.predicted(state, model, point.hours, round) == point.fix
      edit predicted = by_hours.get_or_insert_by(point.hours, () => List.filled(models.size, none))
      predicted[i] = point.fix
    }
  }

  by_hours
}
