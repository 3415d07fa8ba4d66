// Finds the cases that two models share, and adds up their differences at each range.
part proofs/duels

import ./cases
import ./choice { is_chosen_range }
import ./differences { Measure, Pair, SharedCase, are_cases_of, count_in, total_in }
import ./round_cases
import ./scorecard { Difference, Scorecard }
import ./scoring { Kilometers, Miss }
import ./standings
import ./state { RoundKey, State }
import ./tracks { Hours, Knots }

// The totals of one storm's differences.
pub data StormTotals { storm: Text, cases: Int = 0, track: Kilometers = 0, wind: Knots = 0 }

// One model against another at one range. It keeps totals and not cases, so its size doesn't depend
// on the number of rounds.
pub type Duel {
  pub readonly track: Scorecard<Kilometers> = Scorecard(),
  pub readonly wind: Scorecard<Knots> = Scorecard(),
  by_storm: Map<Text, StormTotals> = Map(),
}
  claim @by_storm.values().sum(totals => totals.cases) == @track.added.size
  claim @wind.added.size == @track.added.size
  claim @by_storm.values().sum(totals => totals.track.units) == @track.total.units
  claim @by_storm.values().sum(totals => totals.wind.units) == @wind.total.units
  claim every storm, totals in @by_storm {
    totals.storm == storm and totals.are_of(@track.added, @wind.added)
  }
  claim every case in @track.added { @by_storm.has(case.round.0) }
  claim every case in @wind.added { @by_storm.has(case.round.0) }

pub fn Duel.new() -> Duel {
  claim result.track.added.is_empty() and result.wind.added.is_empty()

  Duel {}
}

fn Duel.add(edit self, round: RoundKey, own: Miss, rival: Miss) {
  claim @track.added
    == old @track.added
      + [SharedCase { round, difference: own.distance.units - rival.distance.units }]
  claim @wind.added
    == old @wind.added
      + [SharedCase { round, difference: own.wind.units.abs() - rival.wind.units.abs() }]

  spec was = self
  (storm, start) = round
  track = own.distance - rival.distance
  wind = own.wind.abs() - rival.wind.abs()
  @track.add(Difference { storm, start, difference: track })
  @wind.add(Difference { storm, start, difference: wind })

  edit totals = @by_storm.get_or_insert_by(storm, () => StormTotals { storm })
  totals.cases += 1
  totals.track += track
  totals.wind += wind
  prove every id, kept in @by_storm { kept.are_of(@track.added, @wind.added) } by {
    differences.one_more_case(was.track.added, SharedCase { round, difference: track.units }, id)
    differences.one_more_case(was.wind.added, SharedCase { round, difference: wind.units }, id)
    if not was.by_storm.has(id) {
      differences.a_storm_with_no_case_adds_nothing(was.track.added, id)
      differences.a_storm_with_no_case_adds_nothing(was.wind.added, id)
    }
  }
}

// Returns each storm that has a case, by ascending id.
pub fn Duel.storms(self) -> List<StormTotals> {
  claim are_storms_of(result, @track.added, @wind.added)

  @by_storm.values().sorted_by(totals => totals.storm[..])
}

// There's a duel for each chosen range at which the two models share a case that can be scored.
pub fn duels_of(
  state: State,
  model: Text,
  against: Text,
  chosen_hours: [Hours],
  rounds: [RoundKey],
) -> Map<Hours, Duel> {
  spec pair = Pair { state, model, against }
  claim are_duels_of(result, pair, chosen_hours, rounds)

  var by_hours = Map<Hours, Duel>()
  for at, round in rounds {
    invariant are_duels_of(by_hours, pair, chosen_hours, rounds[..at])

    spec was = by_hours
    add_round(edit by_hours, state, model, against, chosen_hours, round)
    prove every hours: Hours {
      if is_chosen_range(chosen_hours, hours) {
        has_cases(by_hours.get(hours), pair, hours, rounds[..at + 1])
      }
    } by {
      one_more_round(by_hours.get(hours), was.get(hours), pair, hours, rounds, at)
    }
  }

  by_hours
}

fn add_round(
  edit by_hours: Map<Hours, Duel>,
  state: State,
  model: Text,
  against: Text,
  chosen_hours: [Hours],
  round: RoundKey,
) {
  spec pair = Pair { state, model, against }
  claim every hours: Hours {
    if is_chosen_range(chosen_hours, hours) {
      has_added(by_hours.get(hours), (old by_hours).get(hours), pair, hours, round, true)
    }
  }

  found = round_cases.find(state, [model, against], chosen_hours, round, only_scorable: true)
  prove every hours: Hours {
    if is_chosen_range(chosen_hours, hours) and differences.is_shared(pair, hours, round) {
      found.has(hours)
    }
  }

  for hours, case in found {
    invariant every other: Hours {
      if is_chosen_range(chosen_hours, other) {
        has_added(
          by_hours.get(other),
          (old by_hours).get(other),
          pair,
          other,
          round,
          not _rest.has(other),
        )
      }
    }

    prove differences.is_shared(pair, hours, round) == (case.predicted is [some(_), some(_)])
    [some(own), some(rival)] = case.predicted else continue
    truth = scoring.truth_of(case.yardstick?.sighting else panic("the case is scorable"))
    prove state.tracks.row(round.0) is some(track)
      and identical(scoring.truth_at(track, round.1 + 1h * hours), some(truth))
    by_hours.get_or_insert_by(hours, () => Duel()).add(round, truth.miss(own), truth.miss(rival))
  }
}
