// A head-to-head depends on no forecast but the opened ones of its own two models.
part of head_to_head

// The two states may differ in any sealed forecast, and in any other model and its forecasts.
pub spec fn differ_only_outside(one: State, other: State, wanted: Wanted) -> Bool {
  identical(one.storms, other.storms)
    and identical(one.rounds, other.rounds)
    and one.models.row(wanted.model) == other.models.row(wanted.model)
    and one.models.row(wanted.against) == other.models.row(wanted.against)
    and standings.agree_on(one, other, [wanted.model, wanted.against])
}

pub proof fn outsiders_change_nothing(one: State, other: State, wanted: Wanted) {
  require differ_only_outside(one, other, wanted)

  claim if reply(one, wanted) returns first and reply(other, wanted) returns second {
    identical(first, second)
  }

  if reply(one, wanted) returns first
      and reply(other, wanted) returns second
      and sources_of(one, wanted) returns sources
      and sources_of(other, wanted) returns twin {
    same_reply(first, second, sources, twin)
  }
}

proof fn same_reply(first: HeadToHead, second: HeadToHead, one: Sources, other: Sources) {
  require one.covers_the_same(other) and one.wanted == other.wanted
  require first.shows(one) and second.shows(other)

  claim identical(first, second)

  same_table(one, other)
  prove every k, counted in one.named.ranges { identical(first.ranges[k], second.ranges[k]) } by {
    same_facts(one, other, counted)
    same_range(first.ranges[k], second.ranges[k], one.facts_of(counted))
  }
}

// A range's facts come from just the two models' opened forecasts.
proof fn same_facts(one: Sources, other: Sources, counted: Range) {
  require one.covers_the_same(other) and one.wanted == other.wanted
  require is_chosen_range(one.wanted.hours, counted.hours)

  claim identical(one.facts_of(counted), other.facts_of(counted))
  claim one.facts_of(counted).has_no_round_twice()

  same_table(one, other)
  (models, hours) = (one.named.models, counted.hours)
  standings.same_shortfalls(one.state, other.state, models, hours, one.rounds, one.turnout.storms)
  (duel, twin) = (one.by_hours.get(hours), other.by_hours.get(hours))
  duels.same_cases(duel, twin, one.pair(), other.pair(), hours, one.rounds)
}

spec fn RangeFacts.has_no_round_twice(self) -> Bool {
  @track.all_distinct(case => case.round) and @wind.all_distinct(case => case.round)
}

// Those facts leave no choice about any figure.
proof fn same_range(first: RangeReply, second: RangeReply, facts: RangeFacts) {
  require first.shows(facts) and second.shows(facts) and facts.has_no_round_twice()

  claim identical(first, second)

  RangeFacts { wanted, models, short_in, track, wind, .. } = facts
  lineups.shortfalls_have_one_form(first.fell_short, second.fell_short, short_in, models)
  same_storms(first.storms, second.storms, track, wind)
  same_lead(first.track_km, second.track_km, track, first, wanted)
  same_lead(first.wind_kt, second.wind_kt, wind, first, wanted)
}

proof fn same_storms(
  one: [StormReply],
  other: [StormReply],
  track: [SharedCase],
  wind: [SharedCase],
) {
  require lists_storms(one, track, wind) and lists_storms(other, track, wind)

  claim identical(one, other)

  prove every item in one { other.has(item) }
  prove every item in other { one.has(item) } by { is_listed_alike(item, other, one, track, wind) }

  same_members_sorted(one, other, (a, b) => a.storm < b.storm)
}

proof fn is_listed_alike(
  item: StormReply,
  one: [StormReply],
  other: [StormReply],
  track: [SharedCase],
  wind: [SharedCase],
) {
  require one.has(item) and lists_storms(one, track, wind) and lists_storms(other, track, wind)

  claim other.has(item)

  if other.first_where(twin => twin.storm == item.storm) is some(twin) {
    a_mean_has_one_value(
      item.track_km.units,
      twin.track_km.units,
      total_in(track, item.storm),
      item.cases,
    )
    a_mean_has_one_value(
      item.wind_kt.units,
      twin.wind_kt.units,
      total_in(wind, item.storm),
      item.cases,
    )
  }
}

proof fn same_lead<D: Decimal>(
  one: Lead<D>,
  other: Lead<D>,
  shared: [SharedCase],
  range: RangeReply,
  wanted: Wanted,
) {
  require one.shows(shared, range, wanted) and other.shows(shared, range, wanted)
  require shared.all_distinct(case => case.round)

  claim identical(one, other)

  a_mean_has_one_value(
    one.difference?.units,
    other.difference?.units,
    total_of(shared),
    shared.size,
  )
  margins.a_margin_has_one_value(
    one.margin?.units,
    other.margin?.units,
    range.storms.size,
    shared.size,
    spread_in(shared, range.storms),
  )
  differences.only_one_list_is_the_worst(
    one.worst.map(loss => loss.as_case()),
    other.worst.map(loss => loss.as_case()),
    shared,
  )
}
