import server/scenarios { Reply, TestClient, hour, wait }
import ./helpers/scenes {
  Trial, add_storm, first_round, fix, open_trial, point, post_fixes, round_at, set_cutoff, submit,
  with_server,
}
import ./helpers/trials { Entry, equator_entry, long_entry, long_storm, play }

with scenarios

const jo_round = round_at("jo", 6)

// Ida and Jo take the same track west along the equator. At 12 hours, gust is closer than gale on
// Ida, and skips Jo, where gale does very badly. Only gale forecasts 24 hours.
fn play_two_storms() -> TestClient {
  Trial { ana, ann, bo } = open_trial()
  add_storm(ana, "jo")
  expect set_cutoff(ana, jo_round, "2027-03-01T10:00:00Z").status() == 200
  gale = [point(12, 0.0, -62.0, 58.0), point(24, 0.0, -66.0), point(36, 0.0, -70.0)]
  expect submit(ann, first_round, "gale", gale).status() == 200
  expect submit(bo, first_round, "gust", [point(12, -1.0, -64.0, 75.0)]).status() == 200
  expect submit(ann, jo_round, "gale", [point(12, 0.0, -54.0)]).status() == 200

  wait(hour)
  expect bo.get("/tables").body == `{"models":[],"tables":[]}`
  fixes = [fix(0, 0.0, -60.0), fix(6, 0.0, -60.0), fix(18, 0.0, -64.0, 60.0), fix(30, 0.0, -66.0)]

  for storm in ["ida", "jo"] { expect post_fixes(ana, storm, fixes).status() == 200 }
  bo
}

test "a table ranks the models on the cases that they share, against the baseline" {
  with_server(() => {
    reply = play_two_storms().get("/tables?model=gale&model=gust")
    expect reply.int_at("tables.0.hours") == 12 and reply.int_at("tables.0.cases") == 1
    expect reply.json_at("tables.0.skipped_by") == `{"gust":1}`
    expect reply.json_at("tables.0.baseline.track_km") == "444.780"

    expect reply.json_at("tables.0.rows.0")
      == `{"model":"gust","rank":1,"wind_rank":2,"track_skill_percent":75.0,`
        + `"wind_skill_percent":-50.0,"habits":[],"means":{"track_km":111.195,"along_km":0.000,`
        + `"cross_km":111.195,"wind_kt":15.0,"along_bias_km":0.000,"cross_bias_km":-111.195,`
        + `"wind_bias_kt":15.0}}`
    expect reply.text_at("tables.0.rows.1.model") == "gale"
    expect reply.json_at("tables.0.rows.1.means.along_bias_km") == "-222.390"
  })
}

test "a table with no cases says why, and ranks nobody" {
  with_server(() => {
    reply = play_two_storms().get("/tables?model=gale&model=gust&hours=36&hours=24")
    expect reply.json_at("tables.0")
      == `{"hours":24,"cases":0,"cases_with_direction":0,"cases_skipped":1,"cases_unobserved":0,`
        + `"skipped_by":{"gust":1},"left_out":{},"baseline":null,"rows":[]}`
    expect reply.int_at("tables.1.cases_unobserved") == 1
  })
}

test "the caller can choose the models and the storms, and a repeat counts once" {
  with_server(() => {
    bo = play_two_storms()
    alone = bo.get("/tables?model=gale&model=gale")
    expect alone.int_at("tables.0.cases") == 2 and alone.int_at("tables.0.rows.size") == 1
    expect alone.json_at("tables.0.rows.0.means.track_km") == "667.170"
    expect alone.json_at("tables.1.rows.0.wind_skill_percent") == "null"

    jo = bo.get("/tables?storm=jo&storm=jo")
    expect jo.json_at("models") == `["gale"]` and jo.int_at("tables.0.cases") == 1
    expect bo.get("/tables?storm=kim").status() == 404
    expect bo.get("/tables?model=breeze").status() == 404
  })
}

test "ten rounds of lagging to the south show that a model runs slow and veers left" {
  with_server(() => {
    Trial { ana, ann, .. } = open_trial()

    // The storm goes two degrees west each day.
    for day in 10..20 {
      round = round_at("ida", 24 * day)
      expect set_cutoff(ana, round, "2027-03-01T10:00:00Z").status() == 200
      expect submit(ann, round, "gale", [point(24, -0.5, F64(-2 * day - 1))]).status() == 200
    }

    wait(hour)
    fixes = List.filled_by(12, i => fix(24 * (9 + i), 0.0, F64(-2 * (9 + i))))
    expect post_fixes(ana, "ida", fixes).status() == 200
    reply = ann.get("/tables")
    expect reply.int_at("tables.0.cases") == 10
    expect reply.json_at("tables.0.rows.0.habits") == `["runs_slow","veers_left"]`
  })
}

// Returns the tables, and the misses beside a forecast. If `east` is 179, Ida crosses the date line
// before the start, and if it's 178, only her baseline does. `after_start` changes two later fixes
// that the score has no use for.
fn scores_of_ida(east: F64, after_start: F64) -> List<Text> {
  var scores = List<Text>()
  with_server(() => {
    Trial { ana, ann, .. } = open_trial()
    expect submit(ann, first_round, "gale", [point(12, 12.0, east + 0.5, 65.0)]).status() == 200
    wait(hour)
    fixes = [
      fix(0, 10.0, east + 0.75),
      fix(6, 10.5, east + 1.25, 55.0),
      fix(9, after_start, east + 1.5, 10.0 * after_start),
      fix(12, 11.0, east + 1.5),
      fix(18, 13.0, east + 1.5, 70.0),
      fix(24, after_start, east),
    ]

    expect post_fixes(ana, "ida", fixes).status() == 200
    (shown, ranked) = (ann.get("{first_round}/forecasts/gale"), ann.get("/tables"))
    expect ranked.json_at("tables.0.baseline.track_km")
      == shown.json_at("points.0.baseline_miss.track_km")
    scores = [ranked.body, shown.json_at("points.0.miss"), shown.json_at("points.0.baseline_miss")]
  })

  scores
}

test "no figure depends on where the date line falls" {
  expect scores_of_ida(each(178.0, 179.0, 358.0), 11.0) == scores_of_ida(-60.0, 11.0)
}

test "no baseline figure depends on other fixes after the start" {
  expect scores_of_ida(-60.0, 20.0) == scores_of_ida(-60.0, 11.0)
}

// Returns one field of each row in the first table.
fn column(reply: Reply, field: Str) -> Text {
  rows = reply.int_at("tables.0.rows.size")
  List.filled_by(rows, i => reply.json_at("tables.0.rows.{i}.{field}")).join(", ")
}

test "tied models share a rank, and come in the order of their ids" {
  with_server(() => {
    entries = [
      equator_entry("zephyr", "ida", lat: 0.1, wind: 55.0, rounds: 1, ranges: [6]),
      equator_entry("gale", "ida", lat: -0.1, wind: 45.0, rounds: 1, ranges: [6]),
      equator_entry("breeze", "ida", lat: 0.2, wind: 50.0, rounds: 1, ranges: [6]),
    ]

    reply = play([long_storm()], entries).get("/tables")
    expect column(reply, "model") == `"gale", "zephyr", "breeze"`
    expect column(reply, "rank") == "1, 1, 3" and column(reply, "wind_rank") == "2, 2, 1"
    expect column(reply, "means.track_km") == "11.119, 11.119, 22.239"
  })
}

test "a mean that's halfway goes to the even digit, and ranks go by the exact totals" {
  with_server(() => {
    entries = [("breeze", 50.0), ("gale", 50.1), ("zephyr", 50.3)].map(((model, wind)) => {
      Entry { model, forecasts: [(6, [point(6, 0.0, 12.0, wind)]), (12, [point(6, 0.0, 13.0)])] }
    })

    reply = play([long_storm()], entries).get("/tables")
    expect column(reply, "model") == `"breeze", "gale", "zephyr"`
    expect column(reply, "means.wind_kt") == "0.0, 0.0, 0.2"
    expect column(reply, "wind_rank") == "1, 2, 3"
  })
}
