// Finds the cases in one round, and decides which of them the track can score. The turnout, the
// tables and a head-to-head all get their cases from here.
import ./baseline { Baseline }
import ./cases
import ./choice { is_chosen_range }
import ./state { RoundKey, State }
import ./tracks { Fix, Hours, Sighting, Track }

// What a case is scored against: the storm at the time that's forecast, and the baseline.
pub data Yardstick { sighting: Sighting, baseline: Baseline }

// `predicted` has an item for each model. There's no yardstick if the case is unobserved.
pub data RoundCase { predicted: List<Fix?>, yardstick: Yardstick? = none }

// Returns a case for each chosen range that any of the models forecast.
pub fn find(
  state: State,
  models: [Text],
  chosen_hours: [Hours],
  round: RoundKey,
  only_scorable: Bool = false,
) -> Map<Hours, RoundCase> {
  claim every hours: Hours {
    result.has(hours)
      == (is_chosen_range(chosen_hours, hours)
        and if only_scorable {
          cases.is_scorable(state, models, hours, round)
        } else {
          not cases.case_at(state, models, hours, round).is_empty()
        })
  }

  claim every hours, case in result {
    has_predictions(case.predicted, state, models, models.size, hours, round)
      and state.tracks.row(round.0) is some(track)
      and is_yardstick(case.yardstick, track, round.1, hours)
  }

  state.tracks.read(round.0, track => {
    find_on(track, state, models, chosen_hours, round, only_scorable)
  }) else Map()
}

fn find_on(
  track: Track,
  state: State,
  models: [Text],
  chosen_hours: [Hours],
  round: RoundKey,
  only_scorable: Bool,
) -> Map<Hours, RoundCase> {
  claim every hours: Hours {
    result.has(hours)
      == (is_chosen_range(chosen_hours, hours)
        and models.any(model => cases.predicted(state, model, hours, round) is not none)
        and (not only_scorable or cases.can_score(track, round.1, hours)))
  }

  claim every hours, case in result {
    has_predictions(case.predicted, state, models, models.size, hours, round)
      and is_yardstick(case.yardstick, track, round.1, hours)
  }

  start = round.1
  recent = baseline.baseline_at(track, start)
  if only_scorable and recent is none { return Map() }  // This saves reading the forecasts.

  var found = read_forecasts(state, models, round)
  if not chosen_hours.is_empty() { found.retain((hours, _) => chosen_hours.has(hours)) }
  spec chosen = found
  for hours, edit case in found {
    invariant every other: Hours { found.get(other)?.predicted == chosen.get(other)?.predicted }
    invariant every other, done in found {
      _rest.has(other) or is_yardstick(done.yardstick, track, start, other)
    }

    case.yardstick = yardstick_at(track, recent, start + 1h * hours)
    prove is_yardstick(case.yardstick, track, start, hours)
  }

  if only_scorable { found.retain((_, case) => case.yardstick is not none) }
  found
}

// A track can score a case if it gives a baseline, and a posted or filled-in fix at that time.
fn yardstick_at(track: Track, recent: Baseline?, time: Moment) -> Yardstick? {
  Yardstick { baseline: try recent, sighting: try track.estimate_at(time) }
}

// Returns a case for each range that any of the models forecast, with no yardstick yet.
fn read_forecasts(state: State, models: [Text], round: RoundKey) -> Map<Hours, RoundCase> {
  claim every hours: Hours {
    has_predictions(result.get(hours)?.predicted, state, models, models.size, hours, round)
  }

  var found = Map<Hours, RoundCase>()
  for i, model in models {
    invariant every hours: Hours {
      has_predictions(found.get(hours)?.predicted, state, models, i, hours, round)
    }

    forecast = state.opened_forecast((round.0, round.1, model)) else continue
    if found.is_empty() { found.reserve(forecast.points.size) }
    for at, point in forecast.points {
      invariant every hours: Hours {
        has_predictions(
          found.get(hours)?.predicted,
          state,
          models,
          if forecast.points[..at].any(it => it.hours == hours) { i + 1 } else { i },
          hours,
          round,
        )
      }

      prove cases.predicted(state, model, point.hours, round) == point.fix
      edit case = found.get_or_insert_by(point.hours, () => {
        RoundCase { predicted: List.filled(models.size, none) }
      })

      case.predicted[i] = point.fix
    }
  }

  found
}

pub spec fn is_yardstick(found: Yardstick?, track: Track, start: Moment, hours: Hours) -> Bool {
  opaque

  claim if result { (found is not none) == cases.can_score(track, start, hours) }

  yardstick = found else return not cases.can_score(track, start, hours)
  cases.can_score(track, start, hours)
    and track.estimate_at(start + 1h * hours) == yardstick.sighting
    and baseline.baseline_at(track, start) == yardstick.baseline
}

// `found` has what the first `done` models predicted, or is none if they predicted nothing.
pub spec fn has_predictions(
  found: List<Fix?>?,
  state: State,
  models: [Text],
  done: Int,
  hours: Hours,
  round: RoundKey,
) -> Bool {
  if found is some(fixes) {
    fixes.size == models.size and fixes.any(fix => fix is not none) and every i, fix in fixes {
      fix == if i < done { cases.predicted(state, models[i], hours, round) } else { none }
    }
  } else {
    every i, model in models {
      i >= done or cases.predicted(state, model, hours, round) is none
    }
  }
}
