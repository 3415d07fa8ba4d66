// The routes that take and show forecasts.
import error
import json { Json }
import server/http { Request, Response }
import server/verbs { Verbs }
import ./paging { Page, Wanted }
import ./roles { Admitted }
import ./state { database, ForecastKey }
import ./tracks { Forecast }
import ./wire { PointReply, SentForecast }

pub fn add_routes(edit router: http.Router<Text>) {
  router.read("GET /storms/:storm/rounds/:start/forecasts", list)
  router.write("PUT /storms/:storm/rounds/:start/forecasts/:model", enter)
  router.read("GET /storms/:storm/rounds/:start/forecasts/:model", show)
}

data ForecastReply is Json { model: Text, points: List<PointReply> }

fn describe(model: Str, forecast: Forecast) -> ForecastReply {
  ForecastReply { model, points: forecast.points.map(wire.describe_point) }
}

fn enter(
  member: Admitted,
  request: Request,
  storm: Str,
  start: Moment,
  model: Str,
  sent: SentForecast,
) -> Response {
  forecast = sent.read()
  database.write(request, member.caller, (state, tx) => {
    state.enter_forecast(tx, (storm, start, model), forecast)
    http.json_of(200, describe(model, forecast))
  })
}

fn show(
  member: Admitted,
  request: Request,
  storm: Str,
  start: Moment,
  model: Str,
) -> ForecastReply {
  database.read(request, state => {
    if not state.rounds.has((storm, start)) or not state.models.has(model) {
      fail error.not_found()
    }

    key: ForecastKey = (storm, start, model)
    if not state.may_read(member.caller.id, key) { fail sealed() }
    describe(model, error.found(state.forecast_for(member.caller, key)))
  })
}

fn list(
  _: Admitted,
  request: Request,
  storm: Str,
  start: Moment,
  wanted: Wanted,
) -> Page<ForecastReply> {
  database.read(request, state => {
    if not state.rounds.has((storm, start)) { fail error.not_found() }
    if not state.tracks.has(storm) { fail sealed() }
    paging.reply(state.models.all().page(wanted.from, wanted.limit, (model, _) => {
      describe(model, try state.opened_forecast((storm, start, model)))
    }))
  })
}

fn sealed() -> error.Error {
  error.forbidden("forecasts are sealed until the observed track is posted", code: "sealed")
}
