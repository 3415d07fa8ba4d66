// Times, positions and strengths as clients send and receive them. Models write more places than we
// keep, so a number is read as a float, and rounded.
import error
import json { Json }
import ./globe { Degrees, Position }
import ./tracks { Fix, Forecast, Hours, Knots, Observation, Prediction, Track }

const year_0 = Moment.from_seconds(-62_167_219_200)
const year_10000 = Moment.from_seconds(253_402_300_800)

// Replies are in UTC, where RFC 3339 has no way to write a time outside these years.
pub type SentTime = Moment where year_0 <= it < year_10000, "must be in the years 0 to 9999, in UTC"

pub type SentLatitude = F64 where -90.0 <= it <= 90.0, "must be -90 to 90"

// Both conventions are in use: -180 to 180, and 0 to 360.
pub type SentLongitude = F64 where -180.0 <= it <= 360.0, "must be -180 to 360"
pub type SentWind = F64 where 0.0 <= it <= 500.0, "must be 0 to 500"

fn read_fix(lat: SentLatitude, lon: SentLongitude, wind: SentWind) -> Fix {
  Fix {
    position: Position { lat: rounded<Degrees>(lat), lon: globe.meridian(rounded<Degrees>(lon)) },
    wind: rounded<Knots>(wind),
  }
}

fn rounded<D: Decimal>(number: F64) -> D {
  D.from_float(number, :half_even) else panic("a sent number's type limits its range")
}

pub data SentPoint is Json {
  hours: Hours,
  lat: SentLatitude,
  lon: SentLongitude,
  wind_kt: SentWind,
}

pub type SentPoints = List<SentPoint> where not it.is_empty(), "can't be empty"
pub data SentForecast is Json { points: SentPoints }

pub fn SentForecast.read(self) -> Forecast {
  points = @points.map(sent => {
    Prediction { hours: sent.hours, fix: read_fix(sent.lat, sent.lon, sent.wind_kt) }
  })

  error.check_field("points", Forecast.from_points(points), "has two points for the same hours")
}

pub data SentFix is Json {
  time: SentTime,
  lat: SentLatitude,
  lon: SentLongitude,
  wind_kt: SentWind,
}

pub type SentFixes = List<SentFix> where not it.is_empty(), "can't be empty"
pub data SentTrack is Json { fixes: SentFixes, drop_fixes: Bool = false }

pub fn SentTrack.read(self) -> Track {
  fixes = @fixes.map(sent => {
    Observation { time: sent.time, fix: read_fix(sent.lat, sent.lon, sent.wind_kt) }
  })

  error.check_field("fixes", Track.from_fixes(fixes), "has two fixes for the same time")
}

pub data FixReply is Json { time: Moment, lat: Degrees, lon: Degrees, wind_kt: Knots }
pub data TrackReply is Json { fixes: List<FixReply> }

pub fn describe_track(track: Track) -> TrackReply {
  TrackReply {
    fixes: track.fixes.map(seen => {
      Fix { position, wind } = seen.fix
      FixReply { time: seen.time, lat: position.lat, lon: position.lon, wind_kt: wind }
    }),
  }
}
