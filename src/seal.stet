// The only ways to the table of forecasts, which is private to this module. So other code can't
// read a sealed forecast, or even tell that there is one.
part of state

// Returns the forecast only if it's the caller's own.
pub fn State.forecast_for(self, caller: http.SignedIn<Text>, key: ForecastKey) -> Forecast? {
  claim result == if @models.row(key.2)?.team == caller.id { @forecasts.row(key) } else { none }

  if @is_team_of(caller.id, key.2) { @forecasts.get(key) } else { none }
}

pub fn State.is_team_of(self, member: Str, model: Str) -> Bool {
  @models.get(model) is some(found) and found.team == member
}

// Saves a forecast, in place of any earlier one for the same round and model.
pub fn State.enter_forecast(edit self, tx: Tx, key: ForecastKey, take forecast: Forecast) {
  (storm, start, model) = key
  roles.check_team(tx.role)
  round = error.found(@rounds.get((storm, start)))
  if error.found(@models.get(model)).team != tx.user_id {
    fail error.forbidden("that model is another team's", code: "not_your_model")
  }

  round.check_open(tx.now)
  @forecasts.put(key, forecast)
}
