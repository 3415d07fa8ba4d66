// What must hold of every head-to-head, however its figures are worked out.
part of head_to_head

pub proof fn it_rests_on_the_cases_of_the_table(state: State, wanted: Wanted) {
  claim if reply(state, wanted) returns shown
      and tables.reply(state, wanted.selection()) returns named {
    shown.ranges.size == named.tables.size
      and every k, range in shown.ranges { range.rests_on(named.tables[k]) }
  }

  selection = wanted.selection()
  rounds = chosen_rounds(state, selection)
  if reply(state, wanted) returns shown
      and tables.reply(state, selection) returns named
      and standings.compile(state, selection) returns found
      and duels.duels_of(
        state, wanted.model, wanted.against, wanted.hours, rounds,
      ) returns by_hours {
    prove differences.is_pair(found.models, wanted.model, wanted.against)
    prove choice.required_storms(state, selection).is_empty()
    prove every k, range in shown.ranges { range.rests_on(named.tables[k]) } by {
      counted = found.ranges[k]
      prove counted.lineup.short_in == cases.short_in(
        state,
        found.models,
        counted.hours,
        rounds,
        choice.required_storms(state, selection),
      )
      lineups.a_full_lineup_has_every_model(counted.lineup, found.models)
      differences.the_shared_cases_are_the_tables(
        state, wanted.model, wanted.against, found.models, counted.hours, rounds,
      )
      prove duels.has_gaps(
        by_hours.get(counted.hours),
        state,
        wanted.model,
        wanted.against,
        counted.hours,
        rounds,
      )
      prove range.cases == duels.added_to(by_hours.get(counted.hours), :track).size
      prove range.cases == duels.added_to(by_hours.get(counted.hours), :wind).size
      prove range.has_counts_of(counted)
      prove named.tables[k].hours == counted.hours
        and named.tables[k].cases == counted.comparison.cases
      prove named.tables[k].cases_skipped == counted.comparison.cases_skipped
        and named.tables[k].cases_unobserved == counted.cases_unobserved
      prove range.storms.sum(storm => storm.cases) == range.cases
      prove range.track_km.won + range.track_km.lost + range.track_km.tied == range.cases
      prove range.wind_kt.won + range.wind_kt.lost + range.wind_kt.tied == range.cases
    }
  }
}

spec fn RangeReply.rests_on(self, table: tables.Table) -> Bool {
  @hours == table.hours
    and @cases == table.cases
    and @cases_skipped == table.cases_skipped
    and @cases_unobserved == table.cases_unobserved
    and @storms.sum(storm => storm.cases) == @cases
    and @track_km.won + @track_km.lost + @track_km.tied == @cases
    and @wind_kt.won + @wind_kt.lost + @wind_kt.tied == @cases
}

pub proof fn no_win_is_unearned(state: State, wanted: Wanted) {
  claim if reply(state, wanted) returns shown {
    every range in shown.ranges {
      range.track_km.is_earned(range, state, wanted, chosen_rounds(state, wanted.selection()))
        and range.wind_kt.is_earned(range, state, wanted, chosen_rounds(state, wanted.selection()))
    }
  }

  selection = wanted.selection()
  rounds = chosen_rounds(state, selection)
  storms = chosen_storms(state, selection)
  if reply(state, wanted) returns shown
      and standings.compile(state, selection) returns found
      and duels.duels_of(
        state, wanted.model, wanted.against, wanted.hours, rounds,
      ) returns by_hours {
    prove differences.is_pair(found.models, wanted.model, wanted.against)
    prove rounds.all(round => storms.has(round.0))
    prove every k, range in shown.ranges {
      range.track_km.is_earned(range, state, wanted, rounds)
        and range.wind_kt.is_earned(range, state, wanted, rounds)
    } by {
      hours = found.ranges[k].hours
      prove range.hours == hours
      no_shortfall_is_missed(
        range.fell_short, state, wanted, found.models, hours, rounds, storms, wanted.model,
      )
      no_shortfall_is_missed(
        range.fell_short, state, wanted, found.models, hours, rounds, storms, wanted.against,
      )
      both_verdicts_are_earned(
        range,
        state,
        wanted,
        hours,
        rounds,
        duels.added_to(by_hours.get(hours), :track),
        duels.added_to(by_hours.get(hours), :wind),
      )
    }
  }
}

proof fn both_verdicts_are_earned(
  range: RangeReply,
  state: State,
  wanted: Wanted,
  hours: Hours,
  rounds: [RoundKey],
  track: [Gap],
  wind: [Gap],
) {
  require range.hours == hours and range.has_figures_of(wanted, track, wind)
  require range.fell_short.has(wanted.model)
    or never_falls_short(state, wanted, hours, rounds, wanted.model)
  require range.fell_short.has(wanted.against)
    or never_falls_short(state, wanted, hours, rounds, wanted.against)

  claim range.track_km.is_earned(range, state, wanted, rounds)
    and range.wind_kt.is_earned(range, state, wanted, rounds)
}

// A winner is ahead by more than the margin, on five storms or more, and fell short in none.
spec fn Lead.is_earned<D: Decimal>(
  self,
  range: RangeReply,
  state: State,
  wanted: Wanted,
  rounds: [RoundKey],
) -> Bool {
  opaque

  winner = @better else return true
  range.storms.size >= 5
    and @difference?.units is some(difference)
    and @margin?.units is some(margin)
    and difference.abs() > margin >= 0
    and winner == (if difference < 0 { wanted.model } else { wanted.against })
    and Hours.of(range.hours) is some(hours)
    and never_falls_short(state, wanted, hours, rounds, winner)
}

spec fn never_falls_short(
  state: State,
  wanted: Wanted,
  hours: Hours,
  rounds: [RoundKey],
  model: Text,
) -> Bool {
  opaque

  every storm: Text {
    not cases.falls_short(
      state,
      model,
      hours,
      cases.scorable_in(state, [wanted.model, wanted.against], hours, rounds, storm),
    )
  }
}

proof fn no_shortfall_is_missed(
  fell_short: Map<Text, List<Text>>,
  state: State,
  wanted: Wanted,
  models: [Text],
  hours: Hours,
  rounds: [RoundKey],
  storms: [Text],
  model: Text,
) {
  require differences.is_pair(models, wanted.model, wanted.against) and models.has(model)
  require rounds.all(round => storms.has(round.0))
  require lineups.names_shortfalls(
    fell_short,
    cases.short_in(state, models, hours, rounds, storms),
    models,
  )

  claim fell_short.has(model) or never_falls_short(state, wanted, hours, rounds, model)

  if not fell_short.has(model) and models.find(model) is some(place) {
    prove cases.short_in(state, models, hours, rounds, storms)[place].is_empty()
    prove cases.short_storms(state, models, hours, rounds, storms, model).is_empty()
    prove every round in rounds {
      cases.is_scorable(state, models, hours, round)
        == cases.is_scorable(state, [wanted.model, wanted.against], hours, round)
    }

    prove every storm: Text {
      not cases.falls_short(
        state,
        model,
        hours,
        cases.scorable_in(state, [wanted.model, wanted.against], hours, rounds, storm),
      )
    } by {
      prove cases.scorable_in(state, models, hours, rounds, storm)
        == cases.scorable_in(state, [wanted.model, wanted.against], hours, rounds, storm)
      prove storms.has(storm) or cases.scorable_in(state, models, hours, rounds, storm).is_empty()
    }
  }
}
