// What a head-to-head's cases and differences are, in the ticket's words. Only claims use this:
// duels.stet has the real search.
import ./cases
import ./scoring { Miss }
import ./standings
import ./state { RoundKey, State }
import ./tracks { Hours }

pub type Measure = track | wind

// One shared case, and its difference in meters or tenths of a knot.
pub data Gap { round: RoundKey, difference: i128 }

// There's one gap for each of these rounds that the two models share, and no other.
pub spec fn are_gaps_of(
  gaps: [Gap],
  state: State,
  model: Text,
  against: Text,
  hours: Hours,
  rounds: [RoundKey],
  measure: Measure,
) -> Bool {
  gaps.map(gap => gap.round) == shared_in(state, model, against, hours, rounds)
    and every gap in gaps { gap.is_between(state, model, against, hours, measure) }
}

pub spec fn shared_in(
  state: State,
  model: Text,
  against: Text,
  hours: Hours,
  rounds: [RoundKey],
) -> [RoundKey] {
  rounds.filter(round => is_shared(state, model, against, hours, round))
}

// Both models forecast this round, and the track can score it.
pub spec fn is_shared(
  state: State,
  model: Text,
  against: Text,
  hours: Hours,
  round: RoundKey,
) -> Bool {
  opaque

  state.tracks.row(round.0) is some(track)
    and cases.can_score(track, round.1, hours)
    and cases.predicted(state, model, hours, round) is not none
    and cases.predicted(state, against, hours, round) is not none
}

// The difference is that of the two misses which are shown beside the forecasts.
pub spec fn Gap.is_between(
  self,
  state: State,
  model: Text,
  against: Text,
  hours: Hours,
  measure: Measure,
) -> Bool {
  opaque

  state.tracks.row(@round.0) is some(track)
    and cases.predicted(state, model, hours, @round) is some(own)
    and cases.predicted(state, against, hours, @round) is some(rival)
    and cases.miss_on(track, @round.1, hours, own) is some(own_miss)
    and cases.miss_on(track, @round.1, hours, rival) is some(rival_miss)
    and @difference == size_of(own_miss, measure) - size_of(rival_miss, measure)
}

pub spec fn size_of(miss: Miss, measure: Measure) -> Int {
  match measure {
    :track => miss.distance.units
    :wind => miss.wind.units.abs()
  }
}

pub spec fn total_of(gaps: [Gap]) -> Int { gaps.sum(gap => gap.difference) }

pub spec fn count_in(gaps: [Gap], storm: Text) -> Int { gaps.count(gap => gap.round.0 == storm) }

pub spec fn total_in(gaps: [Gap], storm: Text) -> Int {
  gaps.sum(gap => if gap.round.0 == storm { gap.difference } else { 0 })
}

// The larger difference comes first, then the earlier storm id, and then the earlier start.
pub spec fn is_worse(gap: Gap, other: Gap) -> Bool {
  gap.difference > other.difference
    or (gap.difference == other.difference and gap.round < other.round)
}

// Up to three losses, in order. A loss is only left out if three worse ones are listed.
pub spec fn are_worst_of(listed: [Gap], gaps: [Gap]) -> Bool {
  listed.size <= 3
    and (every i in 1..listed.size { is_worse(listed[i - 1], listed[i]) })
    and (every loss in listed { loss.difference > 0 and gaps.has(loss) })
    and every gap in gaps {
      gap.difference <= 0 or listed.has(gap) or (listed.size == 3 and is_worse(listed[2], gap))
    }
}

pub proof fn only_one_list_is_the_worst(one: [Gap], other: [Gap], gaps: [Gap]) {
  require are_worst_of(one, gaps) and are_worst_of(other, gaps)

  claim one == other
}

pub proof fn a_storm_with_no_case_adds_nothing(gaps: [Gap], storm: Text) {
  require every gap in gaps { gap.round.0 != storm }

  claim count_in(gaps, storm) == 0 and total_in(gaps, storm) == 0
}

pub proof fn one_more_gap(gaps: [Gap], gap: Gap, storm: Text) {
  claim count_in(gaps + [gap], storm) == count_in(gaps, storm) + Int(gap.round.0 == storm)
  claim total_in(gaps + [gap], storm)
    == total_in(gaps, storm) + if gap.round.0 == storm { gap.difference } else { 0 }
}

pub spec fn is_pair(models: [Text], model: Text, against: Text) -> Bool {
  models.has(model) and models.has(against) and models.all(id => id == model or id == against)
}

// The rounds that two models share are just those that their table scores.
pub proof fn the_shared_cases_are_the_tables(
  state: State,
  model: Text,
  against: Text,
  models: [Text],
  hours: Hours,
  rounds: [RoundKey],
) {
  require is_pair(models, model, against)

  claim every round in rounds {
    Int(is_shared(state, model, against, hours, round))
      == cases.those(cases.case_at(state, models, hours, round), :scored).size
  }

  claim shared_in(state, model, against, hours, rounds).size
    == cases.those(cases.cases_in(state, models, hours, rounds), :scored).size

  if rounds.last() is some(last) {
    earlier = rounds[..rounds.size - 1]
    the_shared_cases_are_the_tables(state, model, against, models, hours, earlier)
    prove Int(is_shared(state, model, against, hours, last))
      == cases.those(cases.case_at(state, models, hours, last), :scored).size
    prove cases.cases_in(state, models, hours, rounds)
      == cases.cases_in(state, models, hours, earlier) + cases.case_at(state, models, hours, last)
  }
}

pub proof fn same_gaps(
  first: [Gap],
  second: [Gap],
  one: State,
  other: State,
  model: Text,
  against: Text,
  hours: Hours,
  rounds: [RoundKey],
  measure: Measure,
) {
  require standings.agree_on(one, other, [model, against])
  require are_gaps_of(first, one, model, against, hours, rounds, measure)
  require are_gaps_of(second, other, model, against, hours, rounds, measure)

  claim first == second
  claim if rounds.all_distinct(round => round) { first.all_distinct(gap => gap.round) }

  filter_same(
    rounds,
    round => is_shared(one, model, against, hours, round),
    round => is_shared(other, model, against, hours, round),
  )
}

// The same cases, as the rival sees them.
pub spec fn are_opposite(gaps: [Gap], turned: [Gap]) -> Bool {
  gaps.size == turned.size and every k, gap in gaps {
    turned[k].round == gap.round and turned[k].difference == -gap.difference
  }
}

pub proof fn swapping_turns_each_gap(
  gaps: [Gap],
  turned: [Gap],
  state: State,
  model: Text,
  against: Text,
  hours: Hours,
  rounds: [RoundKey],
  measure: Measure,
) {
  require are_gaps_of(gaps, state, model, against, hours, rounds, measure)
  require are_gaps_of(turned, state, against, model, hours, rounds, measure)

  claim are_opposite(gaps, turned)

  filter_same(
    rounds,
    round => is_shared(state, model, against, hours, round),
    round => is_shared(state, against, model, hours, round),
  )
}

pub proof fn opposite_gaps_have_opposite_totals(gaps: [Gap], turned: [Gap]) {
  require are_opposite(gaps, turned)

  claim total_of(turned) == -total_of(gaps)
  claim every storm: Text {
    count_in(turned, storm) == count_in(gaps, storm)
      and total_in(turned, storm) == -total_in(gaps, storm)
  }

  if not gaps.is_empty() {
    opposite_gaps_have_opposite_totals(gaps[..gaps.size - 1], turned[..gaps.size - 1])
  }
}
