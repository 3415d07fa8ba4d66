// What the duels and their storms' totals have to be.
part of duels

pub spec fn StormTotals.are_of(self, track: [SharedCase], wind: [SharedCase]) -> Bool {
  @cases > 0
    and @cases == count_in(track, @storm)
    and @cases == count_in(wind, @storm)
    and @track.units == total_in(track, @storm)
    and @wind.units == total_in(wind, @storm)
}

// Each storm that has a case comes once, in order, and they add up to the whole.
pub spec fn are_storms_of(storms: [StormTotals], track: [SharedCase], wind: [SharedCase]) -> Bool {
  storms.strictly_sorted((a, b) => a.storm < b.storm)
    and (every totals in storms { totals.are_of(track, wind) })
    and (every case in track { storms.any(totals => totals.storm == case.round.0) })
    and storms.sum(totals => totals.cases) == track.size
    and storms.sum(totals => totals.track.units) == differences.total_of(track)
    and storms.sum(totals => totals.wind.units) == differences.total_of(wind)
}

pub spec fn are_duels_of(
  by_hours: Map<Hours, Duel>,
  pair: Pair,
  chosen_hours: [Hours],
  rounds: [RoundKey],
) -> Bool {
  every hours: Hours {
    if is_chosen_range(chosen_hours, hours) { has_cases(by_hours.get(hours), pair, hours, rounds) }
  }
}

pub spec fn has_cases(found: Duel?, pair: Pair, hours: Hours, rounds: [RoundKey]) -> Bool {
  opaque

  are_cases_of(added_to(found, :track), pair, hours, rounds, :track)
    and are_cases_of(added_to(found, :wind), pair, hours, rounds, :wind)
}

pub spec fn added_to(found: Duel?, measure: Measure) -> [SharedCase] {
  duel = found else return []
  match measure {
    :track => duel.track.added
    :wind => duel.wind.added
  }
}

// A duel is as it was, with any case in this round added if `is_added`.
spec fn has_added(
  found: Duel?,
  was: Duel?,
  pair: Pair,
  hours: Hours,
  round: RoundKey,
  is_added: Bool,
) -> Bool {
  if not is_added or not differences.is_shared(pair, hours, round) { return identical(found, was) }

  every measure: Measure {
    added_to(found, measure).last() is some(case)
      and added_to(found, measure) == added_to(was, measure) + [case]
      and case.round == round
      and case.is_between(pair, hours, measure)
  }
}

proof fn one_more_round(
  found: Duel?,
  was: Duel?,
  pair: Pair,
  hours: Hours,
  rounds: [RoundKey],
  at: Int,
) {
  require 0 <= at < rounds.size and has_cases(was, pair, hours, rounds[..at])

  claim if has_added(found, was, pair, hours, rounds[at], true) {
    has_cases(found, pair, hours, rounds[..at + 1])
  }
}

pub proof fn same_cases(
  found: Duel?,
  twin: Duel?,
  one: Pair,
  other: Pair,
  hours: Hours,
  rounds: [RoundKey],
) {
  require one.agrees_with(other) and rounds.all_distinct(round => round)
  require has_cases(found, one, hours, rounds) and has_cases(twin, other, hours, rounds)

  claim every measure: Measure {
    added_to(found, measure) == added_to(twin, measure)
      and added_to(found, measure).all_distinct(case => case.round)
  } by {
    (first, second) = (added_to(found, measure), added_to(twin, measure))
    differences.same_differences(first, second, one, other, hours, rounds, measure)
  }
}

pub proof fn opposite_cases(
  found: Duel?,
  twin: Duel?,
  pair: Pair,
  hours: Hours,
  rounds: [RoundKey],
) {
  require has_cases(found, pair, hours, rounds) and has_cases(twin, pair.swapped(), hours, rounds)

  claim every measure: Measure {
    differences.are_opposite(added_to(found, measure), added_to(twin, measure))
  } by {
    (shared, negated) = (added_to(found, measure), added_to(twin, measure))
    differences.swapping_negates_each_difference(shared, negated, pair, hours, rounds, measure)
  }
}
