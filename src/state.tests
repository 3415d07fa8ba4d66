// These tests break each rule in `State.rules` on purpose. The routes never do, so nothing else
// would notice if a rule were weakened.
import ./globe
import ./helpers/fixtures { member_tx }

const start = Moment.epoch()
const cutoff = start + 3h
const just_in_time = cutoff - 1ms

fn forecast_for_hour(hours: tracks.Hours) -> Forecast {
  fix = tracks.Fix { position: globe.Position { lat: 20, lon: -60 }, wind: 50 }
  Forecast { points: [tracks.Prediction { hours, fix }] }
}

// The member has this role now, whichever one they had when their request began.
fn change_by(name: Str, role: Role, now: Moment) -> Tx {
  member_tx(name, role, now, began_as: each(Role.all))
}

// Only the caller has an account, so any other id will do for anyone else.
fn id_of(name: Str, tx: Tx) -> Text { tx.members.by_name(name)?.id else name }

// Returns whether the rules let this member make this edit, to a storm that has one round.
// Ann has a model, and has entered its forecast.
fn is_allowed_in(take tx: Tx, is_opened: Bool = false, make_edit: fn(edit State)) -> Bool {
  var before = State {}
  before.storms.put("ida", Storm { name: "Ida" })
  before.rounds.put(("ida", start), Round { cutoff })
  before.models.put("gale", Model { team: id_of("ann", tx) })
  before.forecasts.put(("ida", start, "gale"), forecast_for_hour(12))
  if is_opened { before.tracks.put("ida", Track { fixes: [] }) }
  var after = copy before
  make_edit(edit after)
  saved_state.run_rules(before, after, edit tx)
  tx.broken_rule is none
}

fn is_allowed(
  who: Str,
  role: Role,
  now: Moment,
  is_opened: Bool = false,
  make_edit: fn(edit State),
) -> Bool {
  is_allowed_in(change_by(who, role, now), is_opened, make_edit)
}

test "a storm is added by an analyst, and then stays" {
  expect is_allowed("ana", :analyst, start, state => state.storms.put("jo", Storm { name: "Jo" }))
  expect not is_allowed("ann", :team, start, state => state.storms.put("jo", Storm { name: "Jo" }))
  expect not is_allowed("ana", :analyst, start, state => state.storms.remove("ida"))
}

fn may_set_cutoff(role: Role, now: Moment, storm: Str, new_cutoff: Moment) -> Bool {
  is_allowed("ana", role, now, state => state.rounds.put((storm, start), Round {
    cutoff: new_cutoff,
  }))
}

test may_set_cutoff {
  :analyst, just_in_time, "ida", cutoff + 1h => true
  :analyst, cutoff, "ida", cutoff + 1h       => false
  :analyst, start, "ida", start              => false
  :analyst, start, "jo", cutoff              => false
  :team, start, "ida", cutoff + 1h           => false
}

test "a round closes at the very moment of its cutoff" {
  expect Round { cutoff }.is_open(just_in_time) and not Round { cutoff }.is_open(cutoff)
}

fn may_set_model(who: Str, role: Role, model: Str, team: Str) -> Bool {
  tx = change_by(who, role, start)
  owned = Model { team: id_of(team, tx) }
  is_allowed_in(tx, state => state.models.put(model, owned))
}

test may_set_model {
  "bo", :team, "gust", "bo"    => true
  "bo", :team, "gust", "ann"   => false
  "bo", :team, "gale", "bo"    => false
  "bo", :analyst, "gust", "bo" => false
}

test "only a model's team changes its forecast, and only before the cutoff" {
  (who, role, now) = (each("ann", "bo"), each(Role.all), each(just_in_time, cutoff))
  key: ForecastKey = ("ida", start, "gale")
  may = who == "ann" and role == :team and now == just_in_time
  expect is_allowed(who, role, now, state => state.forecasts.put(key, forecast_for_hour(24))) == may
  expect is_allowed(who, role, now, state => state.forecasts.remove(key)) == may
}

test "an analyst opens a storm after its last cutoff, and it stays opened" {
  (role, now, storm) = (each(Role.all), each(just_in_time, cutoff), each("ida", "jo"))
  may = (role == :analyst or role == :admin) and now == cutoff and storm == "ida"
  expect is_allowed("ana", role, now, state => state.tracks.put(storm, Track { fixes: [] })) == may
  expect not is_allowed("ana", role, now, is_opened: true, state => state.tracks.remove("ida"))
}

test "nobody judges a storm that their own model entered" {
  (who, role) = (each("ana", "ann"), each(Role.analyst, Role.admin))
  may = who != "ann"
  expect is_allowed(who, role, start, state => {
    state.rounds.put(("ida", each(start, start + 6h)), Round { cutoff: just_in_time })
  }) == may

  corrected = Track {
    fixes: [tracks.Observation { time: start, fix: forecast_for_hour(12).points[0].fix }],
  }

  expect is_allowed(who, role, cutoff, is_opened: each(false, true), state => {
    state.tracks.put("ida", corrected)
  }) == may
}

test "an opened storm's rounds and forecasts never change" {
  expect not is_allowed("ann", :team, start, is_opened: true, state => {
    state.forecasts.put(("ida", start, "gale"), forecast_for_hour(24))
  })

  expect not is_allowed("ana", :analyst, start, is_opened: true, state => {
    state.rounds.put(("ida", start + 6h), Round { cutoff })
  })
}
