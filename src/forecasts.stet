// The routes that take and show forecasts.
part proofs/forecasts

import error
import json { Json }
import server/http { Request, Response }
import server/verbs { Verbs }
import ./baseline
import ./cases
import ./globe { Degrees }
import ./paging { Page, Wanted }
import ./roles { Admitted }
import ./scoring { Kilometers, Miss }
import ./state { database, ForecastKey }
import ./tracks { Fix, Forecast, Knots, Prediction, Track }
import ./wire { SentForecast }

pub fn add_routes(edit router: http.Router<Text>) {
  router.read("GET /storms/:storm/rounds/:start/forecasts", list)
  router.write("PUT /storms/:storm/rounds/:start/forecasts/:model", enter)
  router.read("GET /storms/:storm/rounds/:start/forecasts/:model", show)
}

data ForecastReply is Json { model: Text, points: List<PointReply> }

// The misses are left out unless the observed track can score this point.
data PointReply is Json {
  hours: Int,
  lat: Degrees,
  lon: Degrees,
  wind_kt: Knots,
  miss: MissReply? = none,
  baseline_miss: MissReply? = none,
}

data MissReply {
  track_km: Kilometers,
  along_km: Kilometers?,
  cross_km: Kilometers?,
  wind_kt: Knots,
}

MissReply is Json { writes_null = true }

fn describe(model: Str, forecast: Forecast, start: Moment, observed: Track?) -> ForecastReply {
  claim result.shows(model, forecast, start, observed)

  ForecastReply {
    model,
    points: forecast.points.map(point => describe_point(point, start, observed)),
  }
}

fn describe_point(point: Prediction, start: Moment, observed: Track?) -> PointReply {
  claim result.shows(point, start, observed)

  Fix { position, wind } = point.fix
  unscored = PointReply { hours: point.hours, lat: position.lat, lon: position.lon, wind_kt: wind }
  track = observed else return unscored
  truth = scoring.truth_at(track, start + 1h * point.hours) else return unscored
  continued = baseline.baseline_at(track, start)?.predict(point.hours)
  PointReply {
    ..unscored,
    miss: describe_miss(truth.miss(point.fix)),
    baseline_miss: continued.map(fix => describe_miss(truth.miss(fix))),
  }
}

fn describe_miss(miss: Miss) -> MissReply {
  MissReply {
    track_km: miss.distance,
    along_km: miss.parts?.along,
    cross_km: miss.parts?.cross,
    wind_kt: miss.wind,
  }
}

fn enter(
  member: Admitted,
  request: Request,
  storm: Str,
  start: Moment,
  model: Str,
  sent: SentForecast,
) -> Response {
  forecast = sent.read()
  database.write(request, member.caller, (state, tx) => {
    state.enter_forecast(tx, (storm, start, model), forecast)
    http.json_of(200, describe(model, forecast, start, none))
  })
}

fn show(
  member: Admitted,
  request: Request,
  storm: Str,
  start: Moment,
  model: Str,
) -> ForecastReply {
  database.read(request, state => {
    if not state.rounds.has((storm, start)) or not state.models.has(model) {
      fail error.not_found()
    }

    key: ForecastKey = (storm, start, model)
    if not state.may_read(member.caller.id, key) { fail sealed() }
    forecast = error.found(state.forecast_for(member.caller, key))
    describe(model, forecast, start, state.tracks.get(storm))
  })
}

fn list(
  _: Admitted,
  request: Request,
  storm: Str,
  start: Moment,
  wanted: Wanted,
) -> Page<ForecastReply> {
  database.read(request, state => {
    if not state.rounds.has((storm, start)) { fail error.not_found() }
    track = state.tracks.get(storm) else fail sealed()
    paging.reply(state.models.all().page(wanted.from, wanted.limit, (model, _) => {
      describe(model, try state.opened_forecast((storm, start, model)), start, track)
    }))
  })
}

fn sealed() -> error.Error {
  error.forbidden("forecasts are sealed until the observed track is posted", code: "sealed")
}
