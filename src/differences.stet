// What a head-to-head's cases and differences are, in README.md's words. Only claims use this:
// duels.stet has the real search.
import ./cases
import ./scoring { Miss }
import ./standings
import ./state { RoundKey, State }
import ./tracks { Hours }

pub type Measure = track | wind

// One shared case, and its difference in meters or tenths of a knot.
pub data SharedCase { round: RoundKey, difference: i128 }

// A model and its rival, with the state that their forecasts are in.
pub data Pair { state: State, model: Text, against: Text }

pub spec fn Pair.swapped(self) -> Pair { Pair { ..self, model: @against, against: @model } }

pub spec fn Pair.is_just(self, models: [Text]) -> Bool {
  models.has(@model) and models.has(@against) and models.all(id => id == @model or id == @against)
}

// They're the same two models, with the same opened forecasts and the same tracks.
pub spec fn Pair.agrees_with(self, other: Pair) -> Bool {
  @model == other.model
    and @against == other.against
    and standings.agree_on(@state, other.state, [@model, @against])
}

// There's one case for each of these rounds that the two models share, and no other.
pub spec fn are_cases_of(
  shared: [SharedCase],
  pair: Pair,
  hours: Hours,
  rounds: [RoundKey],
  measure: Measure,
) -> Bool {
  shared.map(case => case.round) == shared_in(pair, hours, rounds)
    and every case in shared { case.is_between(pair, hours, measure) }
}

pub spec fn shared_in(pair: Pair, hours: Hours, rounds: [RoundKey]) -> [RoundKey] {
  rounds.filter(round => is_shared(pair, hours, round))
}

// Both models forecast this round, and the track can score it.
pub spec fn is_shared(pair: Pair, hours: Hours, round: RoundKey) -> Bool {
  opaque

  pair.state.tracks.row(round.0) is some(track)
    and cases.can_score(track, round.1, hours)
    and cases.predicted(pair.state, pair.model, hours, round) is not none
    and cases.predicted(pair.state, pair.against, hours, round) is not none
}

// The difference is that of the two misses which are shown beside the forecasts.
pub spec fn SharedCase.is_between(self, pair: Pair, hours: Hours, measure: Measure) -> Bool {
  opaque

  pair.state.tracks.row(@round.0) is some(track)
    and cases.predicted(pair.state, pair.model, hours, @round) is some(own)
    and cases.predicted(pair.state, pair.against, hours, @round) is some(rival)
    and cases.miss_on(track, @round.1, hours, own) is some(own_miss)
    and cases.miss_on(track, @round.1, hours, rival) is some(rival_miss)
    and @difference == size_of(own_miss, measure) - size_of(rival_miss, measure)
}

pub spec fn size_of(miss: Miss, measure: Measure) -> Int {
  match measure {
    :track => miss.distance.units
    :wind => miss.wind.units.abs()
  }
}

pub spec fn total_of(shared: [SharedCase]) -> Int { shared.sum(case => case.difference) }

pub spec fn count_in(shared: [SharedCase], storm: Text) -> Int {
  shared.count(case => case.round.0 == storm)
}

pub spec fn total_in(shared: [SharedCase], storm: Text) -> Int {
  shared.sum(case => if case.round.0 == storm { case.difference } else { 0 })
}

// The larger difference comes first, then the earlier storm id, and then the earlier start.
pub spec fn is_worse(case: SharedCase, other: SharedCase) -> Bool {
  case.difference > other.difference
    or (case.difference == other.difference and case.round < other.round)
}

// Up to three losses, in order. Any other loss comes after all three.
pub spec fn are_worst_of(listed: [SharedCase], shared: [SharedCase]) -> Bool {
  listed.size <= 3
    and (every i in 1..listed.size { is_worse(listed[i - 1], listed[i]) })
    and (every loss in listed { loss.difference > 0 and shared.has(loss) })
    and every case in shared {
      case.difference <= 0 or listed.has(case) or (listed.size == 3 and is_worse(listed[2], case))
    }
}

pub proof fn only_one_list_is_the_worst(
  one: [SharedCase],
  other: [SharedCase],
  shared: [SharedCase],
) {
  require are_worst_of(one, shared) and are_worst_of(other, shared)

  claim one == other
}

pub proof fn a_storm_with_no_case_adds_nothing(shared: [SharedCase], storm: Text) {
  require every case in shared { case.round.0 != storm }

  claim count_in(shared, storm) == 0 and total_in(shared, storm) == 0
}

pub proof fn one_more_case(shared: [SharedCase], case: SharedCase, storm: Text) {
  claim count_in(shared + [case], storm) == count_in(shared, storm) + Int(case.round.0 == storm)
  claim total_in(shared + [case], storm)
    == total_in(shared, storm) + if case.round.0 == storm { case.difference } else { 0 }
}

// The rounds that two models share are just those that their table scores.
pub proof fn the_shared_cases_are_the_tables(
  pair: Pair,
  models: [Text],
  hours: Hours,
  rounds: [RoundKey],
) {
  require pair.is_just(models)

  claim every round in rounds {
    Int(is_shared(pair, hours, round))
      == cases.those(cases.case_at(pair.state, models, hours, round), :scored).size
  }

  claim shared_in(pair, hours, rounds).size
    == cases.those(cases.cases_in(pair.state, models, hours, rounds), :scored).size

  if rounds.last() is some(last) {
    earlier = rounds[..rounds.size - 1]
    the_shared_cases_are_the_tables(pair, models, hours, earlier)
    prove Int(is_shared(pair, hours, last))
      == cases.those(cases.case_at(pair.state, models, hours, last), :scored).size
    prove cases.cases_in(pair.state, models, hours, rounds)
      == cases.cases_in(pair.state, models, hours, earlier)
        + cases.case_at(pair.state, models, hours, last)
  }
}

pub proof fn same_differences(
  first: [SharedCase],
  second: [SharedCase],
  one: Pair,
  other: Pair,
  hours: Hours,
  rounds: [RoundKey],
  measure: Measure,
) {
  require one.agrees_with(other)
  require are_cases_of(first, one, hours, rounds, measure)
  require are_cases_of(second, other, hours, rounds, measure)

  claim first == second
  claim if rounds.all_distinct(round => round) { first.all_distinct(case => case.round) }

  filter_same(
    rounds,
    round => is_shared(one, hours, round),
    round => is_shared(other, hours, round),
  )
}

// The same cases, as the rival sees them.
pub spec fn are_opposite(shared: [SharedCase], negated: [SharedCase]) -> Bool {
  shared.size == negated.size and every k, case in shared {
    negated[k].round == case.round and negated[k].difference == -case.difference
  }
}

pub proof fn swapping_negates_each_difference(
  shared: [SharedCase],
  negated: [SharedCase],
  pair: Pair,
  hours: Hours,
  rounds: [RoundKey],
  measure: Measure,
) {
  require are_cases_of(shared, pair, hours, rounds, measure)
  require are_cases_of(negated, pair.swapped(), hours, rounds, measure)

  claim are_opposite(shared, negated)

  filter_same(
    rounds,
    round => is_shared(pair, hours, round),
    round => is_shared(pair.swapped(), hours, round),
  )
}

pub proof fn opposite_cases_have_opposite_totals(shared: [SharedCase], negated: [SharedCase]) {
  require are_opposite(shared, negated)

  claim total_of(negated) == -total_of(shared)
  claim every storm: Text {
    count_in(negated, storm) == count_in(shared, storm)
      and total_in(negated, storm) == -total_in(shared, storm)
  }

  if not shared.is_empty() {
    opposite_cases_have_opposite_totals(shared[..shared.size - 1], negated[..shared.size - 1])
  }
}
