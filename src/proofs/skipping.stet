// What a model can't do to a default table by skipping.
part of standings

pub proof fn no_skipper_is_compared(
  state: State,
  models: [Text],
  rounds: [RoundKey],
  storms: [Text],
  range: Range,
  model: Text,
  storm: Text,
) {
  require range.lineup.is_from(models) and range.lineup.models.has(model) and storms.has(storm)
  require range.lineup.short_in == cases.short_in(state, models, range.hours, rounds, storms)

  claim not cases.falls_short(
    state,
    model,
    range.hours,
    cases.scorable_in(state, models, range.hours, rounds, storm),
  )

  if range.lineup.models.find(model) is some(i) {
    place = range.lineup.places[i]
    prove models[place] == model and range.lineup.short_in[place].is_empty()
    prove cases.short_storms(state, models, range.hours, rounds, storms, model).is_empty()
  }
}

// The models that are compared have the same counts and totals as if only they had been named.
pub proof fn a_model_left_out_takes_no_case(
  state: State,
  selection: Selection,
  range: Range,
  by_name: Selection,
) {
  require selection.models.is_empty() and not range.lineup.models.is_empty()
  require by_name == Selection { ..selection, models: range.lineup.models }

  claim if compile(state, selection) returns found
      and found.ranges.has(range)
      and compile(state, by_name) returns named {
    named.ranges.any(twin => {
      twin.hours == range.hours
        and twin.lineup.models == range.lineup.models
        and identical(twin.comparison, range.comparison)
        and twin.cases_unobserved == range.cases_unobserved
    })
  }

  if compile(state, selection) returns found
      and found.ranges.has(range)
      and compile(state, by_name) returns named {
    rounds = chosen_rounds(state, selection)
    prove identical(rounds, chosen_rounds(state, by_name))
    prove required_storms(state, by_name).is_empty()
    prove range.lineup.is_from(found.models)
    prove every model in named.models { range.lineup.models.has(model) }
    same_members_sorted(named.models, range.lineup.models, (a, b) => a < b)
    compared_models_have_a_case(
      state,
      found.models,
      rounds,
      required_storms(state, selection),
      range,
    )
    prove named.ranges.any(twin => twin.hours == range.hours)
    if named.ranges.first_where(twin => twin.hours == range.hours) is some(twin) {
      prove twin.lineup.short_in
        == cases.short_in(state, named.models, range.hours, rounds, required_storms(state, by_name))
      lineups.a_full_lineup_has_every_model(twin.lineup, named.models)
      ranges.cases_decide_a_range(twin, range)
    }
  }
}

// If a model fell short in some storm, each model that's compared forecast most of that storm.
proof fn compared_models_have_a_case(
  state: State,
  models: [Text],
  rounds: [RoundKey],
  storms: [Text],
  range: Range,
) {
  require range.lineup.is_from(models) and not range.lineup.models.is_empty()
  require range.lineup.short_in == cases.short_in(state, models, range.hours, rounds, storms)
  require not cases.cases_in(state, models, range.hours, rounds).is_empty()

  claim not cases.cases_in(state, range.lineup.models, range.hours, rounds).is_empty()

  if range.lineup.short_in.find_where(short => not short.is_empty()) is some(place) {
    (model, storm) = (range.lineup.models[0], range.lineup.short_in[place][0])
    scorable = cases.scorable_in(state, models, range.hours, rounds, storm)
    prove cases.short_storms(state, models, range.hours, rounds, storms, models[place]).has(storm)
    no_skipper_is_compared(state, models, rounds, storms, range, model, storm)
    prove scorable.any(round => cases.predicted(state, model, range.hours, round) is not none)
    if scorable.first_where(round => cases.predicted(state, model, range.hours, round) is not none)
        is some(round) {
      prove rounds.has(round)
        and not cases.case_at(state, range.lineup.models, range.hours, round).is_empty()
    }
  } else {
    lineups.a_full_lineup_has_every_model(range.lineup, models)
  }
}

pub proof fn nobody_is_left_out(
  range: Range,
  state: State,
  models: [Text],
  rounds: [RoundKey],
  storms: [Text],
) {
  require storms.is_empty() and range.lineup.is_from(models)
  require range.lineup.short_in == cases.short_in(state, models, range.hours, rounds, storms)

  claim range.lineup.models == models

  lineups.a_full_lineup_has_every_model(range.lineup, models)
}
