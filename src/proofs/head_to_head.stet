// What each figure in a head-to-head has to be.
part of head_to_head

// `found` is what the table that names both models shows.
spec fn HeadToHead.shows(
  self,
  state: State,
  wanted: Wanted,
  found: standings.Standings,
  by_hours: Map<Hours, Duel>,
  rounds: [RoundKey],
  storms: [Text],
) -> Bool {
  @model == wanted.model
    and @against == wanted.against
    and @ranges.size == found.ranges.size
    and every k, range in @ranges {
      counted = found.ranges[k]
      range.shows(state, wanted, counted, found.models, by_hours.get(counted.hours), rounds, storms)
    }
}

spec fn RangeReply.shows(
  self,
  state: State,
  wanted: Wanted,
  counted: Range,
  models: [Text],
  duel: Duel?,
  rounds: [RoundKey],
  storms: [Text],
) -> Bool {
  @has_counts_of(counted)
    and lineups.names_shortfalls(
      @fell_short,
      cases.short_in(state, models, counted.hours, rounds, storms),
      models,
    )
    and @fell_short.keys().strictly_sorted((a, b) => a < b)
    and @has_figures_of(wanted, duels.added_to(duel, :track), duels.added_to(duel, :wind))
}

spec fn RangeReply.has_counts_of(self, range: Range) -> Bool {
  @hours == range.hours
    and @cases == range.comparison.cases
    and @cases_skipped == range.comparison.cases_skipped
    and @cases_unobserved == range.cases_unobserved
}

spec fn RangeReply.has_figures_of(
  self,
  wanted: Wanted,
  track: [SharedCase],
  wind: [SharedCase],
) -> Bool {
  opaque

  lists_storms(@storms, track, wind)
    and @track_km.shows(track, @storms, wanted, @fell_short)
    and @wind_kt.shows(wind, @storms, wanted, @fell_short)
}

// Each storm that has a case comes once, in order, with the means of its own differences.
spec fn lists_storms(listed: [StormReply], track: [SharedCase], wind: [SharedCase]) -> Bool {
  listed.strictly_sorted((a, b) => a.storm < b.storm)
    and (every case in track { listed.any(item => item.storm == case.round.0) })
    and listed.sum(item => item.cases) == track.size
    and every item in listed {
      item.cases > 0
        and item.cases == count_in(track, item.storm)
        and is_rounded(item.track_km.units, total_in(track, item.storm), item.cases)
        and is_rounded(item.wind_kt.units, total_in(wind, item.storm), item.cases)
    }
}

spec fn Lead.shows<D: Decimal>(
  self,
  shared: [SharedCase],
  storms: [StormReply],
  wanted: Wanted,
  fell_short: Map<Text, List<Text>>,
) -> Bool {
  @counts(shared)
    and margins.is_margin(@margin?.units, storms.size, shared.size, spread_in(shared, storms))
    and @has_verdict(wanted, fell_short)
}

spec fn Lead.counts<D: Decimal>(self, shared: [SharedCase]) -> Bool {
  is_rounded(@difference?.units, total_of(shared), shared.size)
    and @won == shared.count(case => case.difference < 0)
    and @lost == shared.count(case => case.difference > 0)
    and @tied == shared.count(case => case.difference == 0)
    and @won + @lost + @tied == shared.size
    and if shared.all_distinct(case => case.round) {
      differences.are_worst_of(@worst.map(loss => loss.as_case()), shared)
    }
}

spec fn Lead.has_verdict<D: Decimal>(
  self,
  wanted: Wanted,
  fell_short: Map<Text, List<Text>>,
) -> Bool {
  difference = @difference?.units else return @better is none
  margin = @margin?.units else return @better is none
  if difference < -margin and not fell_short.has(wanted.model) {
    @better == wanted.model
  } else if difference > margin and not fell_short.has(wanted.against) {
    @better == wanted.against
  } else {
    @better is none
  }
}

// n² × Σ(D − c×d)²
spec fn spread_in(shared: [SharedCase], storms: [StormReply]) -> Int {
  storms.sum(
    item => square(total_in(shared, item.storm) * shared.size - item.cases * total_of(shared))
  )
}

proof fn the_evidence_is_the_storms(
  evidence: [Evidence],
  listed: [StormReply],
  shared: [SharedCase],
) {
  require evidence.size == listed.size
  require every i, item in listed {
    evidence[i].cases == item.cases and evidence[i].total == total_in(shared, item.storm)
  }

  require evidence.sum(storm => storm.cases) == shared.size
    and evidence.sum(storm => storm.total) == total_of(shared)

  claim margins.spread_of(evidence) == spread_in(shared, listed)
}
