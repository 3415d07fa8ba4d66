// The margin and the verdict are the same whichever model is named first.
part of head_to_head

pub proof fn the_order_of_naming_changes_no_verdict(state: State, wanted: Wanted, swapped: Wanted) {
  require swapped == wanted.swapped()

  claim if reply(state, wanted) returns first and reply(state, swapped) returns second {
    first.agrees_with(second)
  }

  if reply(state, wanted) returns first
      and reply(state, swapped) returns second
      and sources_of(state, wanted) returns sources
      and sources_of(state, swapped) returns twin {
    replies_agree(first, second, sources, twin)
  }
}

spec fn Wanted.swapped(self) -> Wanted { Wanted { ..self, model: @against, against: @model } }

spec fn HeadToHead.agrees_with(self, other: HeadToHead) -> Bool {
  @ranges.size == other.ranges.size
    and every k, range in @ranges { range.agrees_with(other.ranges[k]) }
}

spec fn RangeReply.agrees_with(self, other: RangeReply) -> Bool {
  opaque

  @hours == other.hours
    and @track_km.agrees_with(other.track_km)
    and @wind_kt.agrees_with(other.wind_kt)
}

spec fn Lead.agrees_with<D: Decimal>(self, other: Lead<D>) -> Bool {
  @margin == other.margin and @better == other.better
}

proof fn replies_agree(first: HeadToHead, second: HeadToHead, one: Sources, other: Sources) {
  require one.is_swapped(other) and first.shows(one) and second.shows(other)

  claim first.agrees_with(second)

  same_table(one, other)
  prove every k, counted in one.named.ranges { first.ranges[k].agrees_with(second.ranges[k]) } by {
    the_facts_are_opposite(one, other, counted)
    ranges_agree(first.ranges[k], second.ranges[k], one.facts_of(counted), other.facts_of(counted))
  }
}

spec fn Sources.is_swapped(self, other: Sources) -> Bool {
  @covers_the_same(other) and identical(@state, other.state) and other.wanted == @wanted.swapped()
}

spec fn RangeFacts.are_opposite(self, other: RangeFacts) -> Bool {
  other.wanted == @wanted.swapped()
    and other.counted.hours == @counted.hours
    and other.models == @models
    and other.short_in == @short_in
    and differences.are_opposite(@track, other.track)
    and differences.are_opposite(@wind, other.wind)
}

// Swapping the models negates each difference, and changes no other fact.
proof fn the_facts_are_opposite(one: Sources, other: Sources, counted: Range) {
  require one.is_swapped(other) and is_chosen_range(one.wanted.hours, counted.hours)

  claim one.facts_of(counted).are_opposite(other.facts_of(counted))

  same_table(one, other)
  (duel, twin) = (one.by_hours.get(counted.hours), other.by_hours.get(counted.hours))
  prove identical(other.pair(), one.pair().swapped())
  duels.opposite_cases(duel, twin, one.pair(), counted.hours, one.rounds)
}

proof fn ranges_agree(first: RangeReply, second: RangeReply, facts: RangeFacts, twin: RangeFacts) {
  require facts.are_opposite(twin) and first.shows(facts) and second.shows(twin)

  claim first.agrees_with(second)

  RangeFacts { wanted, models, short_in, track, wind, .. } = facts
  lineups.shortfalls_have_one_form(first.fell_short, second.fell_short, short_in, models)
  storms_agree(first.storms, second.storms, facts, twin)
  leads_agree(first.track_km, second.track_km, track, twin.track, first, second, wanted)
  leads_agree(first.wind_kt, second.wind_kt, wind, twin.wind, first, second, wanted)
}

spec fn have_same_cases(one: [StormReply], other: [StormReply]) -> Bool {
  one.size == other.size and every i, item in one {
    other[i].storm == item.storm and other[i].cases == item.cases
  }
}

proof fn storms_agree(one: [StormReply], other: [StormReply], facts: RangeFacts, twin: RangeFacts) {
  require lists_storms(one, facts.track, facts.wind) and lists_storms(other, twin.track, twin.wind)
  require differences.are_opposite(facts.track, twin.track)

  claim have_same_cases(one, other)

  (ids, twin_ids) = (one.map(item => item.storm), other.map(item => item.storm))
  same_members_sorted(ids, twin_ids, (a, b) => a < b)
}

// Negating each difference negates the mean, and leaves the spread, and so the margin, as it was.
proof fn leads_agree<D: Decimal>(
  one: Lead<D>,
  other: Lead<D>,
  shared: [SharedCase],
  negated: [SharedCase],
  range: RangeReply,
  twin: RangeReply,
  wanted: Wanted,
) {
  require differences.are_opposite(shared, negated)
  require have_same_cases(range.storms, twin.storms)
    and identical(range.fell_short, twin.fell_short)
  require one.shows(shared, range, wanted) and other.shows(negated, twin, wanted.swapped())

  claim one.agrees_with(other)

  storms = range.storms
  differences.opposite_cases_have_opposite_totals(shared, negated)
  spreads_agree(shared, negated, storms, twin.storms)
  margins.a_margin_has_one_value(
    one.margin?.units,
    other.margin?.units,
    storms.size,
    shared.size,
    spread_in(shared, storms),
  )
  if other.difference?.units is some(mean) {
    prove is_rounded(-mean, total_of(shared), shared.size)
    a_mean_has_one_value(one.difference?.units, -mean, total_of(shared), shared.size)
  }
}

proof fn spreads_agree(
  shared: [SharedCase],
  negated: [SharedCase],
  storms: [StormReply],
  twin_storms: [StormReply],
) {
  require differences.are_opposite(shared, negated) and have_same_cases(storms, twin_storms)

  claim spread_in(shared, storms) == spread_in(negated, twin_storms)

  differences.opposite_cases_have_opposite_totals(shared, negated)
  if not storms.is_empty() {
    spreads_agree(shared, negated, storms[..storms.size - 1], twin_storms[..storms.size - 1])
  }
}
