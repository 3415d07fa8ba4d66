// What the loops in standings.stet keep true.
part of standings

spec fn added_to(by_hours: Map<Hours, Range>, hours: Hours) -> [Case] {
  if by_hours.get(hours) is some(range) { range.added } else { [] }
}

spec fn is_filed(by_hours: Map<Hours, Range>, wanted: [Hours], model_count: Int) -> Bool {
  every hours, range in by_hours {
    range.hours == hours
      and is_wanted(wanted, hours)
      and range.comparison.entrants.size == model_count
      and not range.added.is_empty()
  }
}

// `found` has what the first `done` models predicted, or is none if they predicted nothing.
spec fn has_predictions(
  found: List<Fix?>?,
  state: State,
  models: [Text],
  done: Int,
  hours: Hours,
  round: RoundKey,
) -> Bool {
  if found is some(fixes) {
    fixes.size == models.size and fixes.any(fix => fix is not none) and every i, fix in fixes {
      fix == if i < done { cases.predicted(state, models[i], hours, round) } else { none }
    }
  } else {
    every i, model in models {
      i >= done or cases.predicted(state, model, hours, round) is none
    }
  }
}

proof fn the_case_at(
  found: List<Fix?>?,
  state: State,
  models: [Text],
  hours: Hours,
  round: RoundKey,
  track: Track,
) {
  require state.tracks.row(round.0) == track
    and has_predictions(found, state, models, models.size, hours, round)

  claim cases.case_at(state, models, hours, round)
    == if found is some(predicted) {
      [Case { track, start: round.1, hours, predicted }]
    } else {
      []
    }
}

pub proof fn the_standings_keep_the_seal(
  one: State,
  other: State,
  member: Text,
  selection: Selection,
) {
  require one.differs_only_under_seal(other, member)

  claim if compile(one, selection) returns first and compile(other, selection) returns second {
    identical(first, second)
  }

  if compile(one, selection) returns first and compile(other, selection) returns second {
    same_models(first.models, second.models, one, other, selection)
    rounds = chosen_rounds(one, selection)
    prove identical(rounds, chosen_rounds(other, selection))
    prove every hours: Hours {
      cases.cases_in(one, first.models, hours, rounds)
        == cases.cases_in(other, first.models, hours, rounds)
    } by {
      same_cases(one, other, first.models, hours, rounds)
    }

    prove every range in first.ranges { second.ranges.any(twin => identical(twin, range)) } by {
      if second.ranges.first_where(twin => twin.hours == range.hours) is some(twin) {
        ranges.cases_decide_a_range(range, twin)
      }
    }

    same_members_sorted(first.ranges, second.ranges, (a, b) => a.hours < b.hours)
  }
}

spec fn open_alike(one: State, other: State) -> Bool {
  identical(one.tracks, other.tracks)
    and every key: ForecastKey { one.opened_row(key) == other.opened_row(key) }
}

proof fn same_models(
  first: [Text],
  second: [Text],
  one: State,
  other: State,
  selection: Selection,
) {
  require open_alike(one, other)
  require are_chosen_models(first, one, selection) and are_chosen_models(second, other, selection)

  claim identical(first, second)

  prove every storm: Text {
    every model: Text {
      one.has_opened_entry(storm, model) == other.has_opened_entry(storm, model)
    }
  }
}

proof fn same_cases(one: State, other: State, models: [Text], hours: Hours, rounds: [RoundKey]) {
  require open_alike(one, other)

  claim cases.cases_in(one, models, hours, rounds) == cases.cases_in(other, models, hours, rounds)

  prove every round in rounds {
    cases.case_at(one, models, hours, round) == cases.case_at(other, models, hours, round)
  }
}
