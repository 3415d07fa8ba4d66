// What each figure in a head-to-head has to be.
part of head_to_head

spec fn HeadToHead.shows(self, sources: Sources) -> Bool {
  @model == sources.wanted.model
    and @against == sources.wanted.against
    and @ranges.size == sources.named.ranges.size
    and every k, range in @ranges { range.shows(sources.facts_of(sources.named.ranges[k])) }
}

spec fn Wanted.pair_in(self, state: State) -> Pair {
  Pair { state, model: @model, against: @against }
}

spec fn Sources.pair(self) -> Pair { @wanted.pair_in(@state) }

// All that one range of the reply depends on. `counted` is that range of the table, and `short_in`
// has the storms where each of `models` fell short.
spec data RangeFacts {
  wanted: Wanted,
  counted: Range,
  models: List<Text>,
  short_in: List<List<Text>>,
  track: List<SharedCase>,
  wind: List<SharedCase>,
}

spec fn Sources.facts_of(self, counted: Range) -> RangeFacts {
  RangeFacts {
    wanted: @wanted,
    counted,
    models: @named.models,
    short_in: cases.short_in(@state, @named.models, counted.hours, @rounds, @turnout.storms),
    track: duels.added_to(@by_hours.get(counted.hours), :track),
    wind: duels.added_to(@by_hours.get(counted.hours), :wind),
  }
}

spec fn RangeReply.shows(self, facts: RangeFacts) -> Bool {
  @has_counts_of(facts.counted)
    and lineups.names_shortfalls(@fell_short, facts.short_in, facts.models)
    and @fell_short.keys().strictly_sorted((a, b) => a < b)
    and @has_figures_of(facts.wanted, facts.track, facts.wind)
}

spec fn RangeReply.has_counts_of(self, range: Range) -> Bool {
  @hours == range.hours
    and @cases == range.comparison.cases
    and @cases_skipped == range.comparison.cases_skipped
    and @cases_unobserved == range.cases_unobserved
}

spec fn RangeReply.has_figures_of(
  self,
  wanted: Wanted,
  track: [SharedCase],
  wind: [SharedCase],
) -> Bool {
  opaque

  lists_storms(@storms, track, wind)
    and @track_km.shows(track, self, wanted)
    and @wind_kt.shows(wind, self, wanted)
}

// Each storm that has a case comes once, in order, with the means of its own differences.
spec fn lists_storms(listed: [StormReply], track: [SharedCase], wind: [SharedCase]) -> Bool {
  listed.strictly_sorted((a, b) => a.storm < b.storm)
    and (every case in track { listed.any(item => item.storm == case.round.0) })
    and listed.sum(item => item.cases) == track.size
    and every item in listed {
      item.cases > 0
        and item.cases == count_in(track, item.storm)
        and is_rounded(item.track_km.units, total_in(track, item.storm), item.cases)
        and is_rounded(item.wind_kt.units, total_in(wind, item.storm), item.cases)
    }
}

spec fn Lead.shows<D: Decimal>(
  self,
  shared: [SharedCase],
  range: RangeReply,
  wanted: Wanted,
) -> Bool {
  storms = range.storms
  @counts(shared)
    and margins.is_margin(@margin?.units, storms.size, shared.size, spread_in(shared, storms))
    and @has_verdict(wanted, range.fell_short)
}

spec fn Lead.counts<D: Decimal>(self, shared: [SharedCase]) -> Bool {
  is_rounded(@difference?.units, total_of(shared), shared.size)
    and @won == shared.count(case => case.difference < 0)
    and @lost == shared.count(case => case.difference > 0)
    and @tied == shared.count(case => case.difference == 0)
    and @won + @lost + @tied == shared.size
    and if shared.all_distinct(case => case.round) {
      differences.are_worst_of(@worst.map(loss => loss.as_case()), shared)
    }
}

spec fn Lead.has_verdict<D: Decimal>(
  self,
  wanted: Wanted,
  fell_short: Map<Text, List<Text>>,
) -> Bool {
  difference = @difference?.units else return @better is none
  margin = @margin?.units else return @better is none
  if difference < -margin and not fell_short.has(wanted.model) {
    @better == wanted.model
  } else if difference > margin and not fell_short.has(wanted.against) {
    @better == wanted.against
  } else {
    @better is none
  }
}

// n² × Σ(D − c×d)²
spec fn spread_in(shared: [SharedCase], storms: [StormReply]) -> Int {
  storms.sum(
    item => square(total_in(shared, item.storm) * shared.size - item.cases * total_of(shared))
  )
}

proof fn the_evidence_is_the_storms(
  evidence: [Evidence],
  listed: [StormReply],
  shared: [SharedCase],
) {
  require evidence.size == listed.size
  require every i, item in listed {
    evidence[i].cases == item.cases and evidence[i].total == total_in(shared, item.storm)
  }

  require evidence.sum(storm => storm.cases) == shared.size
    and evidence.sum(storm => storm.total) == total_of(shared)

  claim margins.spread_of(evidence) == spread_in(shared, listed)
}

// The two are for the same models, in either order, and for the same ranges, rounds and forecasts.
spec fn Sources.covers_the_same(self, other: Sources) -> Bool {
  @pair().is_just(other.named.models)
    and @wanted.hours == other.wanted.hours
    and @rounds == other.rounds
    and @turnout.storms == other.turnout.storms
    and standings.agree_on(@state, other.state, [@wanted.model, @wanted.against])
}

proof fn same_table(one: Sources, other: Sources) {
  require one.covers_the_same(other)

  claim identical(one.named, other.named)
  claim standings.agree_on(one.state, other.state, one.named.models)

  models = one.named.models
  same_members_sorted(models, other.named.models, (a, b) => a < b)
  standings.same_ranges(
    one.named.ranges,
    other.named.ranges,
    one.state,
    other.state,
    models,
    one.wanted.hours,
    one.rounds,
    [],
  )
}
