// What a case is and how it's scored, in the spec's words. Only claims use this: round_cases.stet
// has the real search.
import ./baseline
import ./scoring { Miss }
import ./state { RoundKey, State }
import ./tracks { Fix, Hours, Track }

pub type Outcome = unobserved | skipped | scored

// One round at one range. `predicted` has an item for each model that's compared.
pub spec data Case { track: Track, start: Moment, hours: Hours, predicted: List<Fix?> }

pub spec fn cases_in(state: State, models: [Text], hours: Hours, rounds: [RoundKey]) -> [Case] {
  rounds.flat_map(round => case_at(state, models, hours, round))
}

// A round gives one case if any of the models forecast this range, and otherwise none.
pub spec fn case_at(state: State, models: [Text], hours: Hours, round: RoundKey) -> [Case] {
  opaque

  track = state.tracks.row(round.0) else return []
  fixes = models.map(model => predicted(state, model, hours, round))
  if fixes.all(fix => fix is none) {
    []
  } else {
    [Case { track, start: round.1, hours, predicted: fixes }]
  }
}

pub spec fn predicted(state: State, model: Text, hours: Hours, round: RoundKey) -> Fix? {
  forecast = try state.opened_row((round.0, round.1, model))
  forecast.points.first_where(point => point.hours == hours)?.fix
}

pub spec fn Case.outcome(self) -> Outcome {
  opaque

  if not can_score(@track, @start, @hours) { return :unobserved }
  if @predicted.any(fix => fix is none) { :skipped } else { :scored }
}

// The track has a fix or a short gap at the time that's forecast, and the two posted fixes that the
// baseline starts from.
pub spec fn can_score(track: Track, start: Moment, hours: Hours) -> Bool {
  track.covers(start + 1h * hours)
    and track.fixes.any(seen => seen.time == start)
    and track.fixes.any(seen => start - seen.time >= 6h)
}

// The track can score this round, and at least one of the models forecast it.
pub spec fn is_scorable(state: State, models: [Text], hours: Hours, round: RoundKey) -> Bool {
  opaque

  state.tracks.row(round.0) is some(track)
    and can_score(track, round.1, hours)
    and models.any(model => predicted(state, model, hours, round) is not none)
}

pub spec fn scorable_in(
  state: State,
  models: [Text],
  hours: Hours,
  rounds: [RoundKey],
  storm: Text,
) -> [RoundKey] {
  rounds.filter(round => round.0 == storm and is_scorable(state, models, hours, round))
}

// There are some scorable cases, and the model forecast half of them or fewer.
pub spec fn falls_short(state: State, model: Text, hours: Hours, scorable: [RoundKey]) -> Bool {
  opaque

  forecast = scorable.count(round => predicted(state, model, hours, round) is not none)
  not scorable.is_empty() and 2 * forecast <= scorable.size
}

// For each model, those of `storms` where it falls short.
pub spec fn short_in(
  state: State,
  models: [Text],
  hours: Hours,
  rounds: [RoundKey],
  storms: [Text],
) -> [List<Text>] {
  opaque

  claim result.size == models.size

  models.map(model => short_storms(state, models, hours, rounds, storms, model))
}

pub spec fn short_storms(
  state: State,
  models: [Text],
  hours: Hours,
  rounds: [RoundKey],
  storms: [Text],
  model: Text,
) -> [Text] {
  storms.filter(
    storm => falls_short(state, model, hours, scorable_in(state, models, hours, rounds, storm))
  )
}

// These two aren't spec functions, since the trigonometry isn't proved never to panic. To a proof,
// their result is none if it does.
pub fn miss_on(track: Track, start: Moment, hours: Hours, predicted: Fix) -> Miss? {
  truth = try scoring.truth_at(track, start + 1h * hours)
  truth.miss(predicted)
}

pub fn baseline_miss_on(track: Track, start: Moment, hours: Hours) -> Miss? {
  recent = try baseline.baseline_at(track, start)
  miss_on(track, start, hours, recent.predict(hours))
}

pub spec fn those(found: [Case], outcome: Outcome) -> [Case] {
  found.filter(case => case.outcome() == outcome)
}

pub spec fn count_skipped_by(found: [Case], model: Int) -> Int {
  those(found, :skipped).count(case => case.predicted.get(model) is some(none))
}

// These are that model's misses, one for each of these cases.
pub spec fn are_misses_of(misses: [Miss], scored: [Case], model: Int) -> Bool {
  misses.size == scored.size and every k, case in scored {
    case.predicted.get(model) is some(some(fix))
      and miss_on(case.track, case.start, case.hours, fix) == misses[k]
  }
}

pub spec fn are_baseline_misses(misses: [Miss], scored: [Case]) -> Bool {
  misses.size == scored.size and every k, case in scored {
    baseline_miss_on(case.track, case.start, case.hours) == misses[k]
  }
}
