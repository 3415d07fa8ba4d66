// What the loops in standings.stet keep true.
part of standings

spec fn added_to(by_hours: Map<Hours, Range>, hours: Hours) -> [Case] {
  if by_hours.get(hours) is some(range) { range.added } else { [] }
}

spec fn is_filed(by_hours: Map<Hours, Range>, wanted: [Hours], model_count: Int) -> Bool {
  every hours, range in by_hours {
    range.hours == hours
      and is_wanted(wanted, hours)
      and range.comparison.entrants.size == model_count
      and not range.added.is_empty()
  }
}

// `found` has what the first `done` models predicted, or is none if they predicted nothing.
spec fn has_predictions(
  found: List<Fix?>?,
  state: State,
  models: [Text],
  done: Int,
  hours: Hours,
  round: RoundKey,
) -> Bool {
  if found is some(fixes) {
    fixes.size == models.size and fixes.any(fix => fix is not none) and every i, fix in fixes {
      fix == if i < done { cases.predicted(state, models[i], hours, round) } else { none }
    }
  } else {
    every i, model in models {
      i >= done or cases.predicted(state, model, hours, round) is none
    }
  }
}

proof fn the_case_at(
  found: List<Fix?>?,
  state: State,
  models: [Text],
  hours: Hours,
  round: RoundKey,
  track: Track,
) {
  require state.tracks.row(round.0) == track
    and has_predictions(found, state, models, models.size, hours, round)

  claim cases.case_at(state, models, hours, round)
    == if found is some(predicted) {
      [Case { track, start: round.1, hours, predicted }]
    } else {
      []
    }

  if found is some(predicted) {
    prove predicted == models.map(model => cases.predicted(state, model, hours, round))
  }
}
