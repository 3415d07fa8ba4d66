// Finds the cases in the opened storms, and adds each to the comparison for its range.
import ./baseline
import ./comparison { Comparison }
import ./scoring
import ./state { State }
import ./tracks { Fix, Hours, Track }

// An empty list means all of them. For models, that's all with an opened forecast in those storms.
pub data Selection { storms: List<Text> = [], models: List<Text> = [], hours: List<Hours> = [] }

// `cases_unobserved` counts the cases for which the track gives no fix to score, or no baseline.
pub data Range { hours: Hours, comparison: Comparison, cases_unobserved: Int = 0 }

// Each comparison's entrants are in the order of `models`. There's a range for each number of hours
// that any of them forecast, shortest first.
pub data Standings { models: List<Text>, ranges: List<Range> }

pub fn compile(state: State, selection: Selection) -> Standings {
  storms = if selection.storms.is_empty() {
    state.tracks.all().keys()
  } else {
    distinct(selection.storms)
  }

  models = if selection.models.is_empty() {
    distinct(storms.flat_map(storm => state.opened_models(storm).keys()))
  } else {
    distinct(selection.models)
  }

  var ranges = Map<Hours, Range>()
  for storm in storms {
    track = state.tracks.get(storm) else continue  // It's still sealed.
    for (_, start) in state.rounds.all().under(storm).keys() {
      for hours, predicted in predictions_in_round(state, storm, start, models) {
        if not selection.hours.is_empty() and not selection.hours.has(hours) { continue }
        edit range =
          ranges.get_or_insert_by(hours, () => Range { hours, comparison: Comparison(models.size) })
        range.add(track, start, predicted)
      }
    }
  }

  Standings { models, ranges: ranges.values().sorted_by(range => range.hours) }
}

fn distinct(ids: [Text]) -> List<Text> { Set.of(ids).keys().sorted() }

// Returns what each model predicted, for each range that any of them forecast.
fn predictions_in_round(
  state: State,
  storm: Str,
  start: Moment,
  models: [Text],
) -> Map<Hours, List<Fix?>> {
  var by_hours = Map<Hours, List<Fix?>>()
  for i, model in models {
    forecast = state.opened_forecast((storm, start, model)) else continue
    for point in forecast.points {
      edit predicted = by_hours.get_or_insert_by(point.hours, () => List.filled(models.size, none))
      predicted[i] = point.fix
    }
  }

  by_hours
}

fn Range.add(edit self, track: Track, start: Moment, predicted: [Fix?]) {
  if scoring.truth_at(track, start + 1h * @hours) is some(truth)
      and baseline.baseline_at(track, start) is some(recent) {
    @comparison.add(truth, recent.predict(@hours), predicted)
  } else {
    @cases_unobserved += 1
  }
}
