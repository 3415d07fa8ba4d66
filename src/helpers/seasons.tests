// Stores a drawn season without running the server. Time goes in steps of six hours.
import ../state { Model, Round, State, Storm, empty_state }
import ../tracks { Fix, Forecast, Prediction }
import ./fixtures { at_hour, member_tx, track_of }

// A forecast is for one or two steps ahead.
pub const aheads: List<Int> = [1, 2]

// The storms are s0, s1 and so on, and the models are m0, m1 and so on. Each storm has a round at
// each step of `starts`. `predicted` takes a storm, a model, a start and the steps ahead, and
// `observed` takes a storm and returns its steps and fixes.
pub fn stored_season(
  storms: Int,
  models: Int,
  starts: [Int],
  sealed: Int?,
  predicted: fn(Int, Int, Int, Int) -> Fix?,
  observed: fn(Int) -> List<(Int, Fix)>,
) -> State {
  var stored = empty_state()
  tx = member_tx("ann", :team, at_hour(0))
  for model in 0..models { stored.models.put("m{model}", Model { team: tx.user_id }) }
  for storm in 0..storms {
    stored.storms.put("s{storm}", Storm { name: "Storm" })
    for start in starts {
      time = at_hour(6 * start)
      stored.rounds.put(("s{storm}", time), Round { cutoff: time })
      for model in 0..models {
        points = aheads.filter_map(ahead => {
          predicted(storm, model, start, ahead).map(fix => Prediction { hours: 6 * ahead, fix })
        })

        if points.is_empty() { continue }
        stored.enter_forecast(tx, ("s{storm}", time, "m{model}"), Forecast { points })
      }
    }

    track = track_of(observed(storm).map(((step, fix)) => (6 * step, fix)))
    if sealed != storm { stored.put_track("s{storm}", track) }
  }

  stored
}

// With fixes at the `seen` steps, a gap of 12 hours lacks just one.
pub fn has_fix_or_short_gap(seen: [Int], step: Int) -> Bool {
  seen.has(step) or (seen.has(step - 1) and seen.has(step + 1))
}
