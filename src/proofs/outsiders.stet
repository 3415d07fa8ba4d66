// A head-to-head depends on no forecast but the opened ones of its own two models.
part of head_to_head

// The two states may differ in any sealed forecast, and in any other model and its forecasts.
pub spec fn differ_only_outside(one: State, other: State, wanted: Wanted) -> Bool {
  identical(one.storms, other.storms)
    and identical(one.rounds, other.rounds)
    and one.models.row(wanted.model) == other.models.row(wanted.model)
    and one.models.row(wanted.against) == other.models.row(wanted.against)
    and standings.agree_on(one, other, [wanted.model, wanted.against])
}

pub proof fn outsiders_change_nothing(one: State, other: State, wanted: Wanted) {
  require differ_only_outside(one, other, wanted)

  claim if reply(one, wanted) returns first and reply(other, wanted) returns second {
    identical(first, second)
  }

  selection = wanted.selection()
  rounds = chosen_rounds(one, selection)
  storms = chosen_storms(one, selection)
  required = choice.required_storms(one, selection)
  if reply(one, wanted) returns first
      and reply(other, wanted) returns second
      and standings.compile(one, selection) returns found
      and standings.compile(other, selection) returns twin
      and duels.duels_of(one, wanted.model, wanted.against, wanted.hours, rounds) returns by_hours
      and duels.duels_of(
        other, wanted.model, wanted.against, wanted.hours, rounds,
      ) returns twin_by_hours {
    prove identical(rounds, chosen_rounds(other, selection))
    same_members_sorted(found.models, twin.models, (a, b) => a < b)
    standings.same_ranges(
      found.ranges, twin.ranges, one, other, found.models, wanted.hours, rounds, required,
    )
    same_reply(first, second, one, other, wanted, found, by_hours, twin_by_hours, rounds, storms)
  }
}

proof fn same_reply(
  first: HeadToHead,
  second: HeadToHead,
  one: State,
  other: State,
  wanted: Wanted,
  found: standings.Standings,
  by_hours: Map<Hours, Duel>,
  twin_by_hours: Map<Hours, Duel>,
  rounds: [RoundKey],
  storms: [Text],
) {
  require standings.agree_on(one, other, found.models)
    and standings.agree_on(one, other, [wanted.model, wanted.against])
  require rounds.all_distinct(round => round)
  require first.shows(one, wanted, found, by_hours, rounds, storms)
  require second.shows(other, wanted, found, twin_by_hours, rounds, storms)
  require found.ranges.all(range => is_chosen_range(wanted.hours, range.hours))
  require duels.are_duels_of(by_hours, one, wanted.model, wanted.against, wanted.hours, rounds)
  require duels.are_duels_of(
    twin_by_hours, other, wanted.model, wanted.against, wanted.hours, rounds,
  )

  claim identical(first, second)

  prove every k, counted in found.ranges { identical(first.ranges[k], second.ranges[k]) } by {
    same_range(
      first.ranges[k],
      second.ranges[k],
      one,
      other,
      wanted,
      counted,
      found.models,
      by_hours.get(counted.hours),
      twin_by_hours.get(counted.hours),
      rounds,
      storms,
    )
  }
}

proof fn same_range(
  first: RangeReply,
  second: RangeReply,
  one: State,
  other: State,
  wanted: Wanted,
  counted: Range,
  models: [Text],
  duel: Duel?,
  twin: Duel?,
  rounds: [RoundKey],
  storms: [Text],
) {
  require standings.agree_on(one, other, models)
    and standings.agree_on(one, other, [wanted.model, wanted.against])
  require rounds.all_distinct(round => round)
  require first.shows(one, wanted, counted, models, duel, rounds, storms)
  require second.shows(other, wanted, counted, models, twin, rounds, storms)
  require duels.has_cases(duel, one, wanted.model, wanted.against, counted.hours, rounds)
  require duels.has_cases(twin, other, wanted.model, wanted.against, counted.hours, rounds)

  claim identical(first, second)

  standings.same_shortfalls(one, other, models, counted.hours, rounds, storms)
  short_in = cases.short_in(one, models, counted.hours, rounds, storms)
  lineups.shortfalls_have_one_form(first.fell_short, second.fell_short, short_in, models)
  duels.same_cases(duel, twin, one, other, wanted.model, wanted.against, counted.hours, rounds)
  (track, wind) = (duels.added_to(duel, :track), duels.added_to(duel, :wind))
  same_storms(first.storms, second.storms, track, wind)
  same_lead(first.track_km, second.track_km, track, first.storms, wanted, first.fell_short)
  same_lead(first.wind_kt, second.wind_kt, wind, first.storms, wanted, first.fell_short)
}

proof fn same_storms(
  one: [StormReply],
  other: [StormReply],
  track: [SharedCase],
  wind: [SharedCase],
) {
  require lists_storms(one, track, wind) and lists_storms(other, track, wind)

  claim identical(one, other)

  prove every item in one { other.has(item) }
  prove every item in other { one.has(item) } by { is_listed_alike(item, other, one, track, wind) }

  same_members_sorted(one, other, (a, b) => a.storm < b.storm)
}

proof fn is_listed_alike(
  item: StormReply,
  one: [StormReply],
  other: [StormReply],
  track: [SharedCase],
  wind: [SharedCase],
) {
  require one.has(item) and lists_storms(one, track, wind) and lists_storms(other, track, wind)

  claim other.has(item)

  if other.first_where(twin => twin.storm == item.storm) is some(twin) {
    a_mean_has_one_value(
      item.track_km.units,
      twin.track_km.units,
      total_in(track, item.storm),
      item.cases,
    )
    a_mean_has_one_value(
      item.wind_kt.units,
      twin.wind_kt.units,
      total_in(wind, item.storm),
      item.cases,
    )
  }
}

proof fn same_lead<D: Decimal>(
  one: Lead<D>,
  other: Lead<D>,
  shared: [SharedCase],
  storms: [StormReply],
  wanted: Wanted,
  fell_short: Map<Text, List<Text>>,
) {
  require one.shows(shared, storms, wanted, fell_short)
    and other.shows(shared, storms, wanted, fell_short)
  require shared.all_distinct(case => case.round)

  claim identical(one, other)

  a_mean_has_one_value(
    one.difference?.units,
    other.difference?.units,
    total_of(shared),
    shared.size,
  )
  margins.a_margin_has_one_value(
    one.margin?.units,
    other.margin?.units,
    storms.size,
    shared.size,
    spread_in(shared, storms),
  )
  differences.only_one_list_is_the_worst(
    one.worst.map(loss => loss.as_case()),
    other.worst.map(loss => loss.as_case()),
    shared,
  )
}
