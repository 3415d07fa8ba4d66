// Misses at a fix where the track can't tell the storm's direction.
import server/scenarios { Reply }
import ./helpers/scenes { fix, point, post_fixes, round_at, with_server }
import ./helpers/trials { Entry, PastStorm, long_entry, long_storm, play }

with scenarios

fn miss_at(reply: Reply, path: Str) -> Text {
  ["track_km", "along_km", "cross_km"].map(field => reply.json_at("{path}.{field}")).join(", ")
}

test "after a long gap, a slow forecast isn't called left or right" {
  with_server(() => {
    fixes = [fix(0, 10.0, -30.0), fix(120, 10.0, -50.0), fix(126, 11.0, -50.0)]
    points = [point(3, 10.25, -50.0), point(6, 10.5, -50.0)]
    ana = play([PastStorm { fixes, starts: [120] }], [Entry { forecasts: [(120, points)] }])
    shown = ana.get("{round_at("ida", 120)}/forecasts/gale")
    expect miss_at(shown, "points.0.miss") == "27.799, null, null"
    expect miss_at(shown, "points.0.baseline_miss") == "79.210, null, null"
    expect miss_at(shown, "points.1.miss") == "55.597, -55.597, 0.000"

    ranked = ana.get("/tables?hours=3")
    expect ranked.int_at("tables.0.cases") == 1
    expect ranked.int_at("tables.0.cases_with_direction") == 0
  })
}

test "a storm that drifts 10 m in six hours gives a model no habit" {
  with_server(() => {
    drift = each(0.0001, -0.0001)
    fixes = List.filled_by(12, i => fix(6 * i, 20.0, -60.0 + drift * F64(i)))
    starts = List.filled_by(10, i => 6 + 6 * i)
    gale = Entry { forecasts: starts.map(start => (start, [point(6, 20.2, -60.0)])) }
    ranked = play([PastStorm { fixes, starts }], [gale]).get("/tables")
    expect ranked.json_at("tables.0.rows.0.habits") == "[]"
    expect ranked.int_at("tables.0.cases") == 10
    expect ranked.int_at("tables.0.cases_with_direction") == 0
    expect ranked.json_at("tables.0.rows.0.means.track_km") == "22.239"
    for field in ["along_km", "cross_km", "along_bias_km", "cross_bias_km"] {
      expect ranked.json_at("tables.0.rows.0.means.{field}") == "null"
      expect ranked.json_at("tables.0.baseline.{field}") == "null"
    }
  })
}

test "a habit of direction takes ten cases with a direction, and one of wind takes any ten" {
  with_server(() => {
    ana = play([long_storm()], [long_entry(lat: 0.2, wind: 55.0)])
    moving = ana.get("/tables")
    expect moving.int_at("tables.0.cases") == 10
    expect moving.int_at("tables.0.cases_with_direction") == 10
    expect moving.json_at("tables.0.rows.0.habits") == `["veers_left","too_strong"]`

    fixes = long_storm().fixes[..11] + [fix(66, 0.0, 20.0)]
    expect post_fixes(ana, "ida", fixes).status() == 200
    stalled = ana.get("/tables")
    expect stalled.int_at("tables.0.cases") == 10
    expect stalled.int_at("tables.0.cases_with_direction") == 9
    expect stalled.json_at("tables.0.rows.0.habits") == `["too_strong"]`
  })
}

// The storm goes east from (0, 10) to this longitude, in so many hours.
fn miss_after(hours: Int, storm_lon: F64, lat: F64, lon: F64) -> Text {
  var miss = ""
  with_server(() => {
    fixes = [fix(0, 0.0, 9.0), fix(6, 0.0, 10.0), fix(6 + hours, 0.0, storm_lon)]
    gale = Entry { forecasts: [(6, [point(hours, lat, lon)])] }
    ana = play([PastStorm { fixes, starts: [6] }], [gale])
    miss = miss_at(ana.get("{round_at("ida", 6)}/forecasts/gale"), "points.0.miss")
  })

  miss
}

test "a direction comes from a fix that's up to 24 hours earlier" {
  expect miss_after(24, 15.0, 0.0, 14.5) == "55.597, -55.597, 0.000"
  expect miss_after(25, 15.0, 0.0, 14.5) == "55.597, null, null"
}

test "a direction comes from a fix that's 5.004 km away, and not 4.993" {
  expect miss_after(6, 10.045, 0.2, 10.045) == "22.239, 0.000, -22.239"
  expect miss_after(6, 10.0449, 0.2, 10.0449) == "22.239, null, null"
}
