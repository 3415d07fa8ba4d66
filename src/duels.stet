// Finds the cases that two models share, and adds up their differences at each range.
import ./baseline
import ./scorecard { Difference, Scorecard }
import ./scoring { Kilometers, Miss }
import ./standings
import ./state { RoundKey, State }
import ./tracks { Hours, Knots, Track }

// The totals of one storm's differences.
pub data StormTotals { storm: Text, cases: Int = 0, track: Kilometers = 0, wind: Knots = 0 }

// One model against another at one range. It keeps totals and not cases, so its size doesn't depend
// on the number of rounds.
pub type Duel {
  pub readonly track: Scorecard<Kilometers> = Scorecard(),
  pub readonly wind: Scorecard<Knots> = Scorecard(),
  by_storm: Map<Text, StormTotals> = Map(),
}

pub fn Duel.new() -> Duel { Duel {} }

fn Duel.add(edit self, round: RoundKey, own: Miss, rival: Miss) {
  (storm, start) = round
  track = own.distance - rival.distance
  wind = own.wind.abs() - rival.wind.abs()
  @track.add(Difference { storm, start, difference: track })
  @wind.add(Difference { storm, start, difference: wind })

  edit totals = @by_storm.get_or_insert_by(storm, () => StormTotals { storm })
  totals.cases += 1
  totals.track += track
  totals.wind += wind
}

// Returns each storm that has a case, by ascending id.
pub fn Duel.storms(self) -> List<StormTotals> {
  @by_storm.values().sorted_by(totals => totals.storm[..])
}

// There's a duel for each wanted range at which the two models share a case that can be scored.
pub fn duels_of(
  state: State,
  model: Text,
  against: Text,
  wanted: [Hours],
  rounds: [RoundKey],
) -> Map<Hours, Duel> {
  var by_hours = Map<Hours, Duel>()
  for round in rounds {
    _ = state.tracks.read(
      round.0,
      track => add_round(edit by_hours, state, model, against, wanted, round, track),
    )
  }

  by_hours
}

fn add_round(
  edit by_hours: Map<Hours, Duel>,
  state: State,
  model: Text,
  against: Text,
  wanted: [Hours],
  round: RoundKey,
  track: Track,
) {
  start = round.1
  if baseline.baseline_at(track, start) is none { return }
  for hours, predicted in standings.predictions_in_round(state, round, [model, against]) {
    if not wanted.is_empty() and not wanted.has(hours) { continue }
    [some(own), some(rival)] = predicted else continue
    truth = scoring.truth_at(track, start + 1h * hours) else continue
    by_hours.get_or_insert_by(hours, () => Duel()).add(round, truth.miss(own), truth.miss(rival))
  }
}
