// What must hold of every head-to-head, however its figures are worked out.
part of head_to_head

pub proof fn it_rests_on_the_cases_of_the_table(state: State, wanted: Wanted) {
  claim if reply(state, wanted) returns shown
      and tables.reply(state, wanted.selection()) returns named {
    shown.ranges.size == named.tables.size
      and every k, range in shown.ranges { range.rests_on(named.tables[k]) }
  }

  if reply(state, wanted) returns shown
      and tables.reply(state, wanted.selection()) returns named
      and sources_of(state, wanted) returns sources {
    prove every k, range in shown.ranges { range.rests_on(named.tables[k]) } by {
      a_range_rests_on_its_table(range, named.tables[k], sources, sources.named.ranges[k])
    }
  }
}

proof fn a_range_rests_on_its_table(
  range: RangeReply,
  table: tables.Table,
  sources: Sources,
  counted: Range,
) {
  require sources.named.ranges.has(counted)
  require range.shows(sources.facts_of(counted)) and table.shows(counted, sources.named.models)

  claim range.rests_on(table)

  // The table compares both models, so the cases that it scores are the ones that they share.
  models = sources.named.models
  standings.nobody_is_left_out(counted, sources.state, models, sources.rounds, [])
  differences.the_shared_cases_are_the_tables(sources.pair(), models, counted.hours, sources.rounds)
}

spec fn RangeReply.rests_on(self, table: tables.Table) -> Bool {
  opaque

  @hours == table.hours
    and @cases == table.cases
    and @cases_skipped == table.cases_skipped
    and @cases_unobserved == table.cases_unobserved
    and @storms.sum(storm => storm.cases) == @cases
    and @track_km.won + @track_km.lost + @track_km.tied == @cases
    and @wind_kt.won + @wind_kt.lost + @wind_kt.tied == @cases
}

pub proof fn no_win_is_unearned(state: State, wanted: Wanted) {
  claim if reply(state, wanted) returns shown {
    every range in shown.ranges {
      range.track_km.is_earned(range, state, wanted, chosen_rounds(state, wanted.selection()))
        and range.wind_kt.is_earned(range, state, wanted, chosen_rounds(state, wanted.selection()))
    }
  }

  if reply(state, wanted) returns shown and sources_of(state, wanted) returns sources {
    prove every k, range in shown.ranges {
      range.track_km.is_earned(range, state, wanted, sources.rounds)
        and range.wind_kt.is_earned(range, state, wanted, sources.rounds)
    } by {
      both_verdicts_are_earned(range, sources, sources.named.ranges[k])
    }
  }
}

proof fn both_verdicts_are_earned(range: RangeReply, sources: Sources, counted: Range) {
  require range.shows(sources.facts_of(counted))

  claim range.track_km.is_earned(range, sources.state, sources.wanted, sources.rounds)
    and range.wind_kt.is_earned(range, sources.state, sources.wanted, sources.rounds)

  no_shortfall_is_missed(range.fell_short, sources, counted, sources.wanted.model)
  no_shortfall_is_missed(range.fell_short, sources, counted, sources.wanted.against)
}

// A winner is ahead by more than the margin, on five storms or more, and fell short in none.
spec fn Lead.is_earned<D: Decimal>(
  self,
  range: RangeReply,
  state: State,
  wanted: Wanted,
  rounds: [RoundKey],
) -> Bool {
  opaque

  winner = @better else return true
  range.storms.size >= 5
    and @difference?.units is some(difference)
    and @margin?.units is some(margin)
    and difference.abs() > margin >= 0
    and winner == (if difference < 0 { wanted.model } else { wanted.against })
    and Hours.of(range.hours) is some(hours)
    and never_falls_short(state, wanted, hours, rounds, winner)
}

spec fn never_falls_short(
  state: State,
  wanted: Wanted,
  hours: Hours,
  rounds: [RoundKey],
  model: Text,
) -> Bool {
  opaque

  every storm: Text {
    not cases.falls_short(
      state,
      model,
      hours,
      cases.scorable_in(state, [wanted.model, wanted.against], hours, rounds, storm),
    )
  }
}

proof fn no_shortfall_is_missed(
  fell_short: Map<Text, List<Text>>,
  sources: Sources,
  counted: Range,
  model: Text,
) {
  require sources.named.models.has(model)
  require lineups.names_shortfalls(
    fell_short,
    sources.facts_of(counted).short_in,
    sources.named.models,
  )

  claim fell_short.has(model)
    or never_falls_short(sources.state, sources.wanted, counted.hours, sources.rounds, model)

  Sources { state, wanted, rounds, named, turnout, .. } = sources
  (models, storms, hours) = (named.models, turnout.storms, counted.hours)
  if not fell_short.has(model) and models.find(model) is some(place) {
    prove cases.short_in(state, models, hours, rounds, storms)[place].is_empty()
    prove cases.short_storms(state, models, hours, rounds, storms, model).is_empty()
    prove every round in rounds {
      cases.is_scorable(state, models, hours, round)
        == cases.is_scorable(state, [wanted.model, wanted.against], hours, round)
    }

    prove every storm: Text {
      not cases.falls_short(
        state,
        model,
        hours,
        cases.scorable_in(state, [wanted.model, wanted.against], hours, rounds, storm),
      )
    } by {
      prove cases.scorable_in(state, models, hours, rounds, storm)
        == cases.scorable_in(state, [wanted.model, wanted.against], hours, rounds, storm)
      prove storms.has(storm) or cases.scorable_in(state, models, hours, rounds, storm).is_empty()

      // If the model had fallen short there, the storm would be listed.
      scorable = cases.scorable_in(state, models, hours, rounds, storm)
      prove not cases.falls_short(state, model, hours, scorable)
    }
  }
}
