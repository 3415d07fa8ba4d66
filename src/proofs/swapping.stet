// The margin and the verdict are the same whichever model is named first.
part of head_to_head

pub proof fn the_order_of_naming_changes_no_verdict(state: State, wanted: Wanted, swapped: Wanted) {
  require is_swapped(wanted, swapped)

  claim if reply(state, wanted) returns first and reply(state, swapped) returns second {
    first.agrees_with(second)
  }

  (selection, twin_selection) = (wanted.selection(), swapped.selection())
  rounds = chosen_rounds(state, selection)
  storms = chosen_storms(state, selection)
  required = choice.required_storms(state, selection)
  if reply(state, wanted) returns first
      and reply(state, swapped) returns second
      and standings.compile(state, selection) returns found
      and standings.compile(state, twin_selection) returns twin
      and duels.duels_of(state, wanted.model, wanted.against, wanted.hours, rounds) returns by_hours
      and duels.duels_of(
        state, swapped.model, swapped.against, swapped.hours, rounds,
      ) returns twin_by_hours {
    the_same_models_are_chosen(found.models, twin.models, state, wanted, swapped)
    standings.same_ranges(
      found.ranges, twin.ranges, state, state, found.models, wanted.hours, rounds, required,
    )
    replies_agree(
      first, second, state, wanted, swapped, found, by_hours, twin_by_hours, rounds, storms,
    )
  }
}

spec fn is_swapped(wanted: Wanted, swapped: Wanted) -> Bool {
  swapped == Wanted { ..wanted, model: wanted.against, against: wanted.model }
}

proof fn the_same_models_are_chosen(
  models: [Text],
  twins: [Text],
  state: State,
  wanted: Wanted,
  swapped: Wanted,
) {
  require is_swapped(wanted, swapped)
    and choice.are_chosen_models(models, state, wanted.selection())
  require choice.are_chosen_models(twins, state, swapped.selection())

  claim identical(models, twins)

  prove every model in models { twins.has(model) }
  prove every model in twins { models.has(model) }
}

spec fn HeadToHead.agrees_with(self, other: HeadToHead) -> Bool {
  @ranges.size == other.ranges.size
    and every k, range in @ranges { range.agrees_with(other.ranges[k]) }
}

spec fn RangeReply.agrees_with(self, other: RangeReply) -> Bool {
  opaque

  @hours == other.hours
    and @track_km.agrees_with(other.track_km)
    and @wind_kt.agrees_with(other.wind_kt)
}

spec fn Lead.agrees_with<D: Decimal>(self, other: Lead<D>) -> Bool {
  @margin == other.margin and @better == other.better
}

proof fn replies_agree(
  first: HeadToHead,
  second: HeadToHead,
  state: State,
  wanted: Wanted,
  swapped: Wanted,
  found: standings.Standings,
  by_hours: Map<Hours, Duel>,
  twin_by_hours: Map<Hours, Duel>,
  rounds: [RoundKey],
  storms: [Text],
) {
  require is_swapped(wanted, swapped)
    and found.ranges.all(range => is_chosen_range(wanted.hours, range.hours))
  require first.shows(state, wanted, found, by_hours, rounds, storms)
  require second.shows(state, swapped, found, twin_by_hours, rounds, storms)
  require duels.are_duels_of(by_hours, state, wanted.model, wanted.against, wanted.hours, rounds)
  require duels.are_duels_of(
    twin_by_hours, state, swapped.model, swapped.against, swapped.hours, rounds,
  )

  claim first.agrees_with(second)

  prove every k, counted in found.ranges { first.ranges[k].agrees_with(second.ranges[k]) } by {
    ranges_agree(
      first.ranges[k],
      second.ranges[k],
      state,
      wanted,
      swapped,
      counted,
      found.models,
      by_hours.get(counted.hours),
      twin_by_hours.get(counted.hours),
      rounds,
      storms,
    )
  }
}

proof fn ranges_agree(
  first: RangeReply,
  second: RangeReply,
  state: State,
  wanted: Wanted,
  swapped: Wanted,
  counted: Range,
  models: [Text],
  duel: Duel?,
  twin: Duel?,
  rounds: [RoundKey],
  storms: [Text],
) {
  require is_swapped(wanted, swapped)
  require first.shows(state, wanted, counted, models, duel, rounds, storms)
  require second.shows(state, swapped, counted, models, twin, rounds, storms)
  require duels.has_cases(duel, state, wanted.model, wanted.against, counted.hours, rounds)
  require duels.has_cases(twin, state, swapped.model, swapped.against, counted.hours, rounds)

  claim first.agrees_with(second)

  short_in = cases.short_in(state, models, counted.hours, rounds, storms)
  lineups.shortfalls_have_one_form(first.fell_short, second.fell_short, short_in, models)
  (track, wind) = (duels.added_to(duel, :track), duels.added_to(duel, :wind))
  (twin_track, twin_wind) = (duels.added_to(twin, :track), duels.added_to(twin, :wind))
  differences.swapping_negates_each_difference(
    track, twin_track, state, wanted.model, wanted.against, counted.hours, rounds, :track,
  )
  differences.swapping_negates_each_difference(
    wind, twin_wind, state, wanted.model, wanted.against, counted.hours, rounds, :wind,
  )
  storms_agree(first.storms, second.storms, track, wind, twin_track, twin_wind)
  leads_agree(
    first.track_km, second.track_km, track, twin_track, first.storms, second.storms, wanted,
    swapped, first.fell_short,
  )
  leads_agree(
    first.wind_kt, second.wind_kt, wind, twin_wind, first.storms, second.storms, wanted, swapped,
    first.fell_short,
  )
}

spec fn have_same_cases(one: [StormReply], other: [StormReply]) -> Bool {
  one.size == other.size and every i, item in one {
    other[i].storm == item.storm and other[i].cases == item.cases
  }
}

proof fn storms_agree(
  one: [StormReply],
  other: [StormReply],
  track: [SharedCase],
  wind: [SharedCase],
  twin_track: [SharedCase],
  twin_wind: [SharedCase],
) {
  require lists_storms(one, track, wind) and lists_storms(other, twin_track, twin_wind)
  require differences.are_opposite(track, twin_track)

  claim have_same_cases(one, other)

  differences.opposite_cases_have_opposite_totals(track, twin_track)
  (ids, twin_ids) = (one.map(item => item.storm), other.map(item => item.storm))
  prove every item in one { twin_ids.has(item.storm) } by {
    prove twin_track.any(case => case.round.0 == item.storm)
  }

  same_members_sorted(ids, twin_ids, (a, b) => a < b)
}

proof fn leads_agree<D: Decimal>(
  one: Lead<D>,
  other: Lead<D>,
  shared: [SharedCase],
  negated: [SharedCase],
  storms: [StormReply],
  twin_storms: [StormReply],
  wanted: Wanted,
  swapped: Wanted,
  fell_short: Map<Text, List<Text>>,
) {
  require is_swapped(wanted, swapped)
    and differences.are_opposite(shared, negated)
    and have_same_cases(storms, twin_storms)
  require one.shows(shared, storms, wanted, fell_short)
    and other.shows(negated, twin_storms, swapped, fell_short)

  claim one.agrees_with(other)

  differences.opposite_cases_have_opposite_totals(shared, negated)
  spreads_agree(shared, negated, storms, twin_storms)
  margins.a_margin_has_one_value(
    one.margin?.units,
    other.margin?.units,
    storms.size,
    shared.size,
    spread_in(shared, storms),
  )
  if other.difference?.units is some(mean) {
    prove is_rounded(-mean, total_of(shared), shared.size)
    a_mean_has_one_value(one.difference?.units, -mean, total_of(shared), shared.size)
  }
}

proof fn spreads_agree(
  shared: [SharedCase],
  negated: [SharedCase],
  storms: [StormReply],
  twin_storms: [StormReply],
) {
  require differences.are_opposite(shared, negated) and have_same_cases(storms, twin_storms)

  claim spread_in(shared, storms) == spread_in(negated, twin_storms)

  differences.opposite_cases_have_opposite_totals(shared, negated)
  if not storms.is_empty() {
    spreads_agree(shared, negated, storms[..storms.size - 1], twin_storms[..storms.size - 1])
  }
}
