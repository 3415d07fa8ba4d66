// The only ways to the table of forecasts, which is private to this module. So other code can't
// read a sealed forecast, or even tell that there is one.
part of state

// Returns the forecast only if it's the caller's own, or its storm is opened.
pub fn State.forecast_for(self, caller: http.SignedIn<Text>, key: ForecastKey) -> Forecast? {
  claim result
    == if @models.row(key.2)?.team == caller.id or @tracks.row(key.0) is not none {
      @forecasts.row(key)
    } else {
      none
    }

  if @may_read(caller.id, key) { @forecasts.get(key) } else { none }
}

pub fn State.may_read(self, member: Str, key: ForecastKey) -> Bool {
  (storm, _, model) = key
  @tracks.has(storm) or (@models.get(model) is some(found) and found.team == member)
}

// Returns the forecast only if its storm is opened.
pub fn State.opened_forecast(self, key: ForecastKey) -> Forecast? {
  claim result == if @tracks.row(key.0) is not none { @forecasts.row(key) } else { none }

  if @tracks.has(key.0) { @forecasts.get(key) } else { none }
}

// What `opened_forecast` returns, for other modules' claims.
pub spec fn State.opened_row(self, key: ForecastKey) -> Forecast? {
  if @tracks.row(key.0) is not none { @forecasts.row(key) } else { none }
}

pub spec fn State.has_opened_entry(self, storm: Text, model: Text) -> Bool {
  opaque

  any start: Moment { @opened_row((storm, start, model)) is not none }
}

// Returns the models that forecast this storm, once it's opened.
pub fn State.opened_models(self, storm: Str) -> Set<Text> {
  claim if @tracks.row(storm) is none { result.is_empty() }
  claim every model: Text { result.has(model) == @has_opened_entry(storm, model) }

  if not @tracks.has(storm) { return Set() }
  keys = @forecasts.all().under(storm).keys()
  prove every key in keys {
    @opened_row((storm, key.1, key.2)) is not none and @has_opened_entry(storm, key.2)
  }

  prove every model: Text {
    if @has_opened_entry(storm, model) { keys.any(key => key.2 == model) }
  }

  Set.of(keys.map(((_, _, model)) => model))
}

// This sees through the seal, so only ask it about the caller. It reads no other team's forecasts.
fn State.has_entered(self, member: Str, storm: Str) -> Bool {
  claim result == any key: ForecastKey {
    key.0 == storm
      and @rounds.row((key.0, key.1)) is not none
      and @models.row(key.2)?.team == member
      and @forecasts.row(key) is not none
  }

  own_models = @models.all_with_key(it => it.team, member).keys()
  rounds = @rounds.all().under(storm).keys()
  own_models.any(model => rounds.any(((_, start)) => @forecasts.has((storm, start, model))))
}

// Fails unless the caller may set this storm's cutoffs and post its track.
pub fn State.check_judge(self, tx: Tx, storm: Str) {
  roles.check_analyst(tx)
  if not @storms.has(storm) { fail error.not_found() }
  if @has_entered(tx.user_id, storm) {
    fail error.forbidden("a model of yours has entered that storm", code: "own_forecast")
  }
}

pub fn State.check_not_opened(self, storm: Str) {
  if @tracks.has(storm) {
    fail error.conflict("the storm's observed track has been posted", code: "storm_opened")
  }
}

// Saves a forecast, in place of any earlier one for the same round and model.
pub fn State.enter_forecast(edit self, tx: Tx, key: ForecastKey, take forecast: Forecast) {
  // A team's forecast that comes in time is always taken, and is saved just as it is.
  claim succeeds
    == (tx.members.get(tx.user_id)?.role == Int(Role.team)
      and (old self).models.row(key.2)?.team == tx.user_id
      and (old self).tracks.row(key.0) is none
      and (old self).rounds.row((key.0, key.1)) is some(entered)
      and tx.now < entered.cutoff)
  claim if succeeds {
    @forecasts.row(key) == old forecast and @forecasts.differs_only_at(old @forecasts, key)
  }

  (storm, start, model) = key
  roles.check_team(tx)
  round = error.found(@rounds.get((storm, start)))
  if error.found(@models.get(model)).team != tx.user_id {
    fail error.forbidden("that model is another team's", code: "not_your_model")
  }

  @check_not_opened(storm)
  round.check_open(tx.now)
  @forecasts.put(key, forecast)
}

// The two states are the same, but for any sealed forecasts that aren't this member's own. Those
// may be different, or be in just one of them.
pub spec fn State.differs_only_under_seal(self, other: State, member: Text) -> Bool {
  identical(other, State { ..self, forecasts: other.forecasts }) and every key: ForecastKey {
    if @tracks.row(key.0) is not none or @models.row(key.2)?.team == member {
      @forecasts.row(key) == other.forecasts.row(key)
    }
  }
}
