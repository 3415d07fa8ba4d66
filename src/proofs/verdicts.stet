// What must hold of every head-to-head, however its figures are worked out.
part of head_to_head

pub proof fn it_rests_on_the_cases_of_the_table(state: State, wanted: Wanted) {
  claim if reply(state, wanted) returns shown
      and tables.reply(state, wanted.selection()) returns named {
    shown.ranges.size == named.tables.size
      and every k, range in shown.ranges { range.rests_on(named.tables[k]) }
  }

  selection = wanted.selection()
  rounds = chosen_rounds(state, selection)
  storms = chosen_storms(state, selection)
  required = choice.required_storms(state, selection)
  if reply(state, wanted) returns shown
      and tables.reply(state, selection) returns named
      and standings.compile(state, selection) returns found
      and duels.duels_of(
        state, wanted.model, wanted.against, wanted.hours, rounds,
      ) returns by_hours {
    prove differences.is_pair(found.models, wanted.model, wanted.against)
    the_ranges_rest_on_the_tables(
      shown, named, state, wanted, found, by_hours, rounds, storms, required,
    )
  }
}

proof fn the_ranges_rest_on_the_tables(
  shown: HeadToHead,
  named: tables.TablesReply,
  state: State,
  wanted: Wanted,
  found: standings.Standings,
  by_hours: Map<Hours, Duel>,
  rounds: [RoundKey],
  storms: [Text],
  required: [Text],
) {
  require differences.is_pair(found.models, wanted.model, wanted.against) and required.is_empty()
  require standings.are_ranges_of(found.ranges, state, found.models, wanted.hours, rounds, required)
  require duels.are_duels_of(by_hours, state, wanted.model, wanted.against, wanted.hours, rounds)
  require shown.shows(state, wanted, found, by_hours, rounds, storms) and named.shows(found)

  claim every k, range in shown.ranges { range.rests_on(named.tables[k]) } by {
    counted = found.ranges[k]
    standings.nobody_is_left_out(counted, state, found.models, rounds, required)
    a_range_rests_on_its_table(
      range,
      named.tables[k],
      state,
      wanted,
      counted,
      found.models,
      by_hours.get(counted.hours),
      rounds,
      storms,
    )
  }
}

proof fn a_range_rests_on_its_table(
  range: RangeReply,
  table: tables.Table,
  state: State,
  wanted: Wanted,
  counted: Range,
  models: [Text],
  duel: Duel?,
  rounds: [RoundKey],
  storms: [Text],
) {
  require differences.is_pair(models, wanted.model, wanted.against)
  require duels.has_cases(duel, state, wanted.model, wanted.against, counted.hours, rounds)
  require counted.added == cases.cases_in(state, models, counted.hours, rounds)
  require range.shows(state, wanted, counted, models, duel, rounds, storms)
    and table.shows(counted, models)

  claim range.rests_on(table)

  differences.the_shared_cases_are_the_tables(
    state, wanted.model, wanted.against, models, counted.hours, rounds,
  )
}

spec fn RangeReply.rests_on(self, table: tables.Table) -> Bool {
  opaque

  @hours == table.hours
    and @cases == table.cases
    and @cases_skipped == table.cases_skipped
    and @cases_unobserved == table.cases_unobserved
    and @storms.sum(storm => storm.cases) == @cases
    and @track_km.won + @track_km.lost + @track_km.tied == @cases
    and @wind_kt.won + @wind_kt.lost + @wind_kt.tied == @cases
}

pub proof fn no_win_is_unearned(state: State, wanted: Wanted) {
  claim if reply(state, wanted) returns shown {
    every range in shown.ranges {
      range.track_km.is_earned(range, state, wanted, chosen_rounds(state, wanted.selection()))
        and range.wind_kt.is_earned(range, state, wanted, chosen_rounds(state, wanted.selection()))
    }
  }

  selection = wanted.selection()
  rounds = chosen_rounds(state, selection)
  storms = chosen_storms(state, selection)
  if reply(state, wanted) returns shown
      and standings.compile(state, selection) returns found
      and duels.duels_of(
        state, wanted.model, wanted.against, wanted.hours, rounds,
      ) returns by_hours {
    prove differences.is_pair(found.models, wanted.model, wanted.against)
    prove every k, range in shown.ranges {
      range.track_km.is_earned(range, state, wanted, rounds)
        and range.wind_kt.is_earned(range, state, wanted, rounds)
    } by {
      counted = found.ranges[k]
      both_verdicts_are_earned(
        range,
        state,
        wanted,
        counted,
        found.models,
        by_hours.get(counted.hours),
        rounds,
        storms,
      )
    }
  }
}

proof fn both_verdicts_are_earned(
  range: RangeReply,
  state: State,
  wanted: Wanted,
  counted: Range,
  models: [Text],
  duel: Duel?,
  rounds: [RoundKey],
  storms: [Text],
) {
  require differences.is_pair(models, wanted.model, wanted.against)
    and rounds.all(round => storms.has(round.0))
  require range.shows(state, wanted, counted, models, duel, rounds, storms)

  claim range.track_km.is_earned(range, state, wanted, rounds)
    and range.wind_kt.is_earned(range, state, wanted, rounds)

  no_shortfall_is_missed(
    range.fell_short, state, wanted, models, counted.hours, rounds, storms, wanted.model,
  )
  no_shortfall_is_missed(
    range.fell_short, state, wanted, models, counted.hours, rounds, storms, wanted.against,
  )
}

// A winner is ahead by more than the margin, on five storms or more, and fell short in none.
spec fn Lead.is_earned<D: Decimal>(
  self,
  range: RangeReply,
  state: State,
  wanted: Wanted,
  rounds: [RoundKey],
) -> Bool {
  opaque

  winner = @better else return true
  range.storms.size >= 5
    and @difference?.units is some(difference)
    and @margin?.units is some(margin)
    and difference.abs() > margin >= 0
    and winner == (if difference < 0 { wanted.model } else { wanted.against })
    and Hours.of(range.hours) is some(hours)
    and never_falls_short(state, wanted, hours, rounds, winner)
}

spec fn never_falls_short(
  state: State,
  wanted: Wanted,
  hours: Hours,
  rounds: [RoundKey],
  model: Text,
) -> Bool {
  opaque

  every storm: Text {
    not cases.falls_short(
      state,
      model,
      hours,
      cases.scorable_in(state, [wanted.model, wanted.against], hours, rounds, storm),
    )
  }
}

proof fn no_shortfall_is_missed(
  fell_short: Map<Text, List<Text>>,
  state: State,
  wanted: Wanted,
  models: [Text],
  hours: Hours,
  rounds: [RoundKey],
  storms: [Text],
  model: Text,
) {
  require differences.is_pair(models, wanted.model, wanted.against) and models.has(model)
  require rounds.all(round => storms.has(round.0))
  require lineups.names_shortfalls(
    fell_short,
    cases.short_in(state, models, hours, rounds, storms),
    models,
  )

  claim fell_short.has(model) or never_falls_short(state, wanted, hours, rounds, model)

  if not fell_short.has(model) and models.find(model) is some(place) {
    prove cases.short_in(state, models, hours, rounds, storms)[place].is_empty()
    prove cases.short_storms(state, models, hours, rounds, storms, model).is_empty()
    prove every round in rounds {
      cases.is_scorable(state, models, hours, round)
        == cases.is_scorable(state, [wanted.model, wanted.against], hours, round)
    }

    prove every storm: Text {
      not cases.falls_short(
        state,
        model,
        hours,
        cases.scorable_in(state, [wanted.model, wanted.against], hours, rounds, storm),
      )
    } by {
      prove cases.scorable_in(state, models, hours, rounds, storm)
        == cases.scorable_in(state, [wanted.model, wanted.against], hours, rounds, storm)
      prove storms.has(storm) or cases.scorable_in(state, models, hours, rounds, storm).is_empty()
    }
  }
}
