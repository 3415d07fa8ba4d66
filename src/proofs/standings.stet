// What the loops in standings.stet keep true.
part of standings

spec fn added_to(by_hours: Map<Hours, Range>, hours: Hours) -> [Case] {
  if by_hours.get(hours) is some(range) { range.added } else { [] }
}

spec fn is_filed(by_hours: Map<Hours, Range>, chosen_hours: [Hours], turnout: Turnout) -> Bool {
  every hours, range in by_hours {
    range.hours == hours
      and is_chosen_range(chosen_hours, hours)
      and range.lineup.short_in == turnout.short_in(hours)
      and range.lineup.is_from(turnout.models)
  }
}

spec fn keeps_lineup(was: Map<Hours, Range>, range: Range) -> Bool {
  if was.get(range.hours) is some(earlier) { earlier.lineup == range.lineup } else { true }
}

proof fn the_case_at(
  found: List<Fix?>,
  picked: List<Fix?>,
  state: State,
  models: [Text],
  lineup: Lineup,
  hours: Hours,
  round: RoundKey,
) {
  require lineup.is_from(models)
  require has_predictions(found, state, models, models.size, hours, round)
  require picked == lineup.places.map(place => found[place])

  claim cases.case_at(state, lineup.models, hours, round)
    == if state.tracks.row(round.0) is some(track) and picked.any(fix => fix is not none) {
      [Case { track, start: round.1, hours, predicted: picked }]
    } else {
      []
    }
}

proof fn fewer_models_have_no_new_case(
  state: State,
  models: [Text],
  lineup: Lineup,
  hours: Hours,
  rounds: [RoundKey],
) {
  require lineup.is_from(models)

  claim if cases.cases_in(state, models, hours, rounds).is_empty() {
    cases.cases_in(state, lineup.models, hours, rounds).is_empty()
  }

  prove every model in lineup.models { models.has(model) }
}

pub proof fn the_standings_keep_the_seal(
  one: State,
  other: State,
  member: Text,
  selection: Selection,
) {
  require one.differs_only_under_seal(other, member)

  claim if compile(one, selection) returns first and compile(other, selection) returns second {
    identical(first, second)
  }

  if compile(one, selection) returns first and compile(other, selection) returns second {
    same_models(first.models, second.models, one, other, selection)
    rounds = chosen_rounds(one, selection)
    same_ranges(
      first.ranges,
      second.ranges,
      one,
      other,
      first.models,
      selection.hours,
      rounds,
      required_storms(one, selection),
    )
  }
}

spec fn open_alike(one: State, other: State) -> Bool {
  identical(one.tracks, other.tracks)
    and every key: ForecastKey { one.opened_row(key) == other.opened_row(key) }
}

// The two states have the same tracks, and the same opened forecasts by these models.
pub spec fn agree_on(one: State, other: State, models: [Text]) -> Bool {
  opaque

  identical(one.tracks, other.tracks) and every key: ForecastKey {
    if models.has(key.2) { one.opened_row(key) == other.opened_row(key) }
  }
}

pub proof fn same_ranges(
  first: [Range],
  second: [Range],
  one: State,
  other: State,
  models: [Text],
  chosen_hours: [Hours],
  rounds: [RoundKey],
  storms: [Text],
) {
  require agree_on(one, other, models)
  require are_ranges_of(first, one, models, chosen_hours, rounds, storms)
  require are_ranges_of(second, other, models, chosen_hours, rounds, storms)

  claim identical(first, second)

  prove every hours: Hours {
    cases.short_in(one, models, hours, rounds, storms)
        == cases.short_in(other, models, hours, rounds, storms)
      and cases.cases_in(one, models, hours, rounds) == cases.cases_in(other, models, hours, rounds)
  } by {
    same_shortfalls(one, other, models, hours, rounds, storms)
  }

  prove every range in first { second.any(twin => identical(twin, range)) } by {
    if second.first_where(twin => twin.hours == range.hours) is some(twin) {
      lineups.shortfalls_decide_a_lineup(range.lineup, twin.lineup, models)
      prove every model in range.lineup.models { models.has(model) }
      same_cases(one, other, range.lineup.models, range.hours, rounds)
      ranges.cases_decide_a_range(range, twin)
    }
  }

  same_members_sorted(first, second, (a, b) => a.hours < b.hours)
}

proof fn same_models(
  first: [Text],
  second: [Text],
  one: State,
  other: State,
  selection: Selection,
) {
  require open_alike(one, other)
  require are_chosen_models(first, one, selection) and are_chosen_models(second, other, selection)

  claim identical(first, second)

  prove every storm: Text {
    every model: Text {
      one.has_opened_entry(storm, model) == other.has_opened_entry(storm, model)
    }
  }
}

proof fn same_cases(one: State, other: State, models: [Text], hours: Hours, rounds: [RoundKey]) {
  require agree_on(one, other, models)

  claim cases.cases_in(one, models, hours, rounds) == cases.cases_in(other, models, hours, rounds)

  prove every round in rounds {
    cases.case_at(one, models, hours, round) == cases.case_at(other, models, hours, round)
  }
}

pub proof fn same_shortfalls(
  one: State,
  other: State,
  models: [Text],
  hours: Hours,
  rounds: [RoundKey],
  storms: [Text],
) {
  require agree_on(one, other, models)

  claim cases.short_in(one, models, hours, rounds, storms)
    == cases.short_in(other, models, hours, rounds, storms)

  prove every model in models {
    cases.short_storms(one, models, hours, rounds, storms, model)
      == cases.short_storms(other, models, hours, rounds, storms, model)
  } by {
    prove every storm in storms {
      cases.falls_short(one, model, hours, cases.scorable_in(one, models, hours, rounds, storm))
        == cases.falls_short(
          other,
          model,
          hours,
          cases.scorable_in(other, models, hours, rounds, storm),
        )
    } by {
      same_shortfall(one, other, models, hours, rounds, storm, model)
    }

    filter_same(
      storms,
      storm => cases.falls_short(
        one,
        model,
        hours,
        cases.scorable_in(one, models, hours, rounds, storm),
      ),
      storm => cases.falls_short(
        other,
        model,
        hours,
        cases.scorable_in(other, models, hours, rounds, storm),
      ),
    )
  }
}

proof fn same_shortfall(
  one: State,
  other: State,
  models: [Text],
  hours: Hours,
  rounds: [RoundKey],
  storm: Text,
  model: Text,
) {
  require agree_on(one, other, models) and models.has(model)

  claim cases.falls_short(one, model, hours, cases.scorable_in(one, models, hours, rounds, storm))
    == cases.falls_short(
      other,
      model,
      hours,
      cases.scorable_in(other, models, hours, rounds, storm),
    )

  prove every round in rounds {
    cases.is_scorable(one, models, hours, round) == cases.is_scorable(other, models, hours, round)
  }

  scorable = cases.scorable_in(one, models, hours, rounds, storm)
  prove scorable == cases.scorable_in(other, models, hours, rounds, storm)
}
