// The routes that take and show forecasts.
part proofs/forecasts

import error
import json { Json }
import server/http { Request, Response }
import server/verbs { Verbs }
import ./baseline
import ./cases
import ./globe { Degrees }
import ./paging { Page, Wanted }
import ./roles { Admitted }
import ./scoring { Kilometers, Miss }
import ./state { database, ForecastKey, State }
import ./tracks { Fix, Forecast, Knots, Prediction, Track }
import ./wire { SentForecast }

pub fn add_routes(edit router: http.Router<Text>) {
  router.read("GET /storms/:storm/rounds/:start/forecasts", list)
  router.write("PUT /storms/:storm/rounds/:start/forecasts/:model", enter)
  router.read("GET /storms/:storm/rounds/:start/forecasts/:model", show)
}

pub data ForecastReply is Json { model: Text, points: List<PointReply> }

// The misses are sent only if the observed track can score this point, and `filled_in` only if it's
// true.
pub data PointReply is Json {
  hours: Int,
  lat: Degrees,
  lon: Degrees,
  wind_kt: Knots,
  miss: MissReply? = none,
  baseline_miss: MissReply? = none,
  filled_in: Bool? = none,
}

pub data MissReply {
  track_km: Kilometers,
  along_km: Kilometers?,
  cross_km: Kilometers?,
  wind_kt: Knots,
}

MissReply is Json { writes_null = true }

fn describe(model: Str, forecast: Forecast, start: Moment, observed: Track?) -> ForecastReply {
  claim result.shows(model, forecast, start, observed)

  ForecastReply {
    model,
    points: forecast.points.map(point => describe_point(point, start, observed)),
  }
}

fn describe_point(point: Prediction, start: Moment, observed: Track?) -> PointReply {
  claim result.shows(point, start, observed)

  Fix { position, wind } = point.fix
  unscored = PointReply { hours: point.hours, lat: position.lat, lon: position.lon, wind_kt: wind }
  track = observed else return unscored
  truth = scoring.truth_at(track, start + 1h * point.hours) else return unscored
  continued = baseline.baseline_at(track, start)?.predict(point.hours)
  PointReply {
    ..unscored,
    miss: describe_miss(truth.miss(point.fix)),
    baseline_miss: continued.map(fix => describe_miss(truth.miss(fix))),
    filled_in: if truth.is_filled_in { true } else { none },
  }
}

fn describe_miss(miss: Miss) -> MissReply {
  MissReply {
    track_km: miss.distance,
    along_km: miss.parts?.along,
    cross_km: miss.parts?.cross,
    wind_kt: miss.wind,
  }
}

fn enter(
  member: Admitted,
  request: Request,
  storm: Str,
  start: Moment,
  model: Str,
  sent: SentForecast,
) -> Response {
  forecast = sent.read()
  database.write(request, member.caller, (state, tx) => {
    state.enter_forecast(tx, (storm, start, model), forecast)
    http.json_of(200, describe(model, forecast, start, none))
  })
}

fn show(
  member: Admitted,
  request: Request,
  storm: Str,
  start: Moment,
  model: Str,
) -> ForecastReply {
  database.read(request, state => forecast_reply(state, member.caller, (storm, start, model)))
}

pub fn forecast_reply(
  state: State,
  caller: http.SignedIn<Text>,
  key: ForecastKey,
) -> ForecastReply {
  claim succeeds
    == (state.rounds.row((key.0, key.1)) is not none
      and state.models.row(key.2) is not none
      and state.forecast_for(caller, key) is not none)
  claim if succeeds {
    state.forecast_for(caller, key) is some(forecast)
      and result.shows(key.2, forecast, key.1, state.tracks.row(key.0))
  }

  (storm, start, model) = key
  if not state.rounds.has((storm, start)) or not state.models.has(model) { fail error.not_found() }
  if not state.may_read(caller.id, key) { fail sealed() }
  describe(model, error.found(state.forecast_for(caller, key)), start, state.tracks.get(storm))
}

fn list(
  _: Admitted,
  request: Request,
  storm: Str,
  start: Moment,
  wanted: Wanted,
) -> Page<ForecastReply> {
  database.read(request, state => list_reply(state, storm, start, wanted))
}

pub fn list_reply(state: State, storm: Str, start: Moment, wanted: Wanted) -> Page<ForecastReply> {
  claim succeeds
    == (state.rounds.row((storm, start)) is not none and state.tracks.row(storm) is not none)
  claim if succeeds {
    every item in result.items { item.is_opened_in(state, storm, start) }
  }

  if not state.rounds.has((storm, start)) { fail error.not_found() }
  track = state.tracks.get(storm) else fail sealed()
  page = state.models.all().page(wanted.from, wanted.limit, (model, _) => {
    describe_opened(state, (storm, start, model), track)
  })

  prove every item in page.items {
    any model: Text {
      identical(describe_opened(state, (storm, start, model), track), some(item))
    }
  }

  paging.reply(page)
}

fn describe_opened(state: State, key: ForecastKey, track: Track) -> ForecastReply? {
  claim (result is none) == (state.opened_row(key) is none)
  claim if result is some(item) and state.tracks.row(key.0) == track {
    item.model == key.2 and item.is_opened_in(state, key.0, key.1)
  }

  describe(key.2, try state.opened_forecast(key), key.1, track)
}

fn sealed() -> error.Error {
  error.forbidden("forecasts are sealed until the observed track is posted", code: "sealed")
}
