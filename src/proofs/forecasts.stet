// What each figure beside a forecast has to be.
part of forecasts

spec fn ForecastReply.shows(
  self,
  model: Str,
  forecast: Forecast,
  start: Moment,
  observed: Track?,
) -> Bool {
  opaque

  @model == model
    and @points.size == forecast.points.size
    and every i, point in @points { point.shows(forecast.points[i], start, observed) }
}

// The misses are the same ones that go into the tables.
spec fn PointReply.shows(self, point: Prediction, start: Moment, observed: Track?) -> Bool {
  @hours == point.hours
    and @lat == point.fix.position.lat
    and @lon == point.fix.position.lon
    and @wind_kt == point.fix.wind
    and if observed is some(track) {
      shows_miss(@miss, cases.miss_on(track, start, point.hours, point.fix))
        and shows_miss(
          @baseline_miss,
          if @miss is none { none } else { cases.baseline_miss_on(track, start, point.hours) },
        )
        and @filled_in
          == if track.has_short_gap_at(start + 1h * point.hours) { some(true) } else { none }
    } else {
      @miss is none and @baseline_miss is none and @filled_in is none
    }
}

spec fn shows_miss(shown: MissReply?, miss: Miss?) -> Bool {
  shown?.track_km == miss?.distance
    and shown?.along_km == miss?.parts?.along
    and shown?.cross_km == miss?.parts?.cross
    and shown?.wind_kt == miss?.wind
}

spec fn ForecastReply.is_opened_in(self, state: State, storm: Text, start: Moment) -> Bool {
  opaque

  state.opened_row((storm, start, @model)) is some(forecast)
    and @shows(@model, forecast, start, state.tracks.row(storm))
}
