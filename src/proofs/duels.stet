// What the duels and their storms' totals have to be.
part of duels

pub spec fn StormTotals.are_of(self, track: [Gap], wind: [Gap]) -> Bool {
  @cases > 0
    and @cases == count_in(track, @storm)
    and @cases == count_in(wind, @storm)
    and @track.units == total_in(track, @storm)
    and @wind.units == total_in(wind, @storm)
}

// Each storm that has a case comes once, in order, and they add up to the whole.
pub spec fn are_storms_of(storms: [StormTotals], track: [Gap], wind: [Gap]) -> Bool {
  storms.strictly_sorted((a, b) => a.storm < b.storm)
    and (every totals in storms { totals.are_of(track, wind) })
    and (every gap in track { storms.any(totals => totals.storm == gap.round.0) })
    and storms.sum(totals => totals.cases) == track.size
    and storms.sum(totals => totals.track.units) == differences.total_of(track)
    and storms.sum(totals => totals.wind.units) == differences.total_of(wind)
}

pub spec fn are_duels_of(
  by_hours: Map<Hours, Duel>,
  state: State,
  model: Text,
  against: Text,
  wanted: [Hours],
  rounds: [RoundKey],
) -> Bool {
  every hours: Hours {
    if standings.is_wanted(wanted, hours) {
      has_gaps(by_hours.get(hours), state, model, against, hours, rounds)
    }
  }
}

pub spec fn has_gaps(
  found: Duel?,
  state: State,
  model: Text,
  against: Text,
  hours: Hours,
  rounds: [RoundKey],
) -> Bool {
  opaque

  are_gaps_of(added_to(found, :track), state, model, against, hours, rounds, :track)
    and are_gaps_of(added_to(found, :wind), state, model, against, hours, rounds, :wind)
}

pub spec fn added_to(found: Duel?, measure: Measure) -> [Gap] {
  duel = found else return []
  match measure {
    :track => duel.track.added
    :wind => duel.wind.added
  }
}

// A duel is as it was, with any case in this round added if `is_added`.
spec fn has_added(
  found: Duel?,
  was: Duel?,
  state: State,
  model: Text,
  against: Text,
  hours: Hours,
  round: RoundKey,
  is_added: Bool,
) -> Bool {
  if not is_added or not differences.is_shared(state, model, against, hours, round) {
    return identical(found, was)
  }

  every measure: Measure {
    added_to(found, measure).last() is some(gap)
      and added_to(found, measure) == added_to(was, measure) + [gap]
      and gap.round == round
      and gap.is_between(state, model, against, hours, measure)
  }
}

proof fn one_more_round(
  found: Duel?,
  was: Duel?,
  state: State,
  model: Text,
  against: Text,
  hours: Hours,
  rounds: [RoundKey],
  at: Int,
) {
  require 0 <= at < rounds.size and has_gaps(was, state, model, against, hours, rounds[..at])

  claim if has_added(found, was, state, model, against, hours, rounds[at], true) {
    has_gaps(found, state, model, against, hours, rounds[..at + 1])
  }
}

pub proof fn same_cases(
  found: Duel?,
  twin: Duel?,
  one: State,
  other: State,
  model: Text,
  against: Text,
  hours: Hours,
  rounds: [RoundKey],
) {
  require standings.agree_on(one, other, [model, against]) and rounds.all_distinct(round => round)
  require has_gaps(found, one, model, against, hours, rounds)
    and has_gaps(twin, other, model, against, hours, rounds)

  claim added_to(found, :track) == added_to(twin, :track)
    and added_to(found, :track).all_distinct(gap => gap.round)
  claim added_to(found, :wind) == added_to(twin, :wind)
    and added_to(found, :wind).all_distinct(gap => gap.round)

  differences.same_gaps(
    added_to(found, :track),
    added_to(twin, :track),
    one,
    other,
    model,
    against,
    hours,
    rounds,
    :track,
  )
  differences.same_gaps(
    added_to(found, :wind),
    added_to(twin, :wind),
    one,
    other,
    model,
    against,
    hours,
    rounds,
    :wind,
  )
}
