import tasks
import server/scenarios { TestClient, anonymous, hour, wait }
import ./helpers/scenes {
  Trial, first_round, fix, open_trial, point, post_fixes, signed_in, submit, time_at, with_server,
}

with scenarios

test "a team can replace its forecast until the cutoff" {
  with_server(() => {
    ann = open_trial().ann
    expect ann.get("{first_round}/forecasts/gale").status() == 404
    for lat in [20.0, 21.0] {
      expect submit(ann, first_round, "gale", [point(12, lat, -60.0)]).status() == 200
    }

    wait(hour)
    late = submit(ann, first_round, "gale", [point(12, 22.0, -60.0)])
    expect late.text_at("error") == "cutoff_passed"
    expect ann.get("{first_round}/forecasts/gale").json_at("points.0.lat") == "21.0000"
  })
}

test "points are sorted and rounded, and a longitude can go up to 360" {
  with_server(() => {
    points = [point(24, 90.0, -180.0, 500.0), point(12, 20.123456, 300.0, 64.26)]
    saved = submit(open_trial().ann, first_round, "gale", points)
    expect saved.json_at("points.0") == `{"hours":12,"lat":20.1235,"lon":-60.0000,"wind_kt":64.3}`
    expect saved.json_at("points.1") == `{"hours":24,"lat":90.0000,"lon":180.0000,"wind_kt":500.0}`
  })
}

test "a forecast that makes no sense is refused" {
  with_server(() => {
    ann = open_trial().ann
    bad: List<(List<Text>, Text)> = [
      ([], "points"),
      ([point(12, 0.0, 0.0), point(24, 0.0, 0.0), point(12, 1.0, 0.0)], "points"),
      ([point(0, 0.0, 0.0)], "points[0].hours"),
      ([point(12, 90.1, 0.0)], "points[0].lat"),
      ([point(12, 0.0, 360.1)], "points[0].lon"),
      ([point(12, 0.0, 0.0, -1.0)], "points[0].wind_kt"),
    ]

    for (points, field) in bad {
      expect submit(ann, first_round, "gale", points).text_at("field") == field
    }
  })
}

test "nobody else can enter a model's forecast, or read it even after the cutoff" {
  with_server(() => {
    Trial { ana, ann, bo } = open_trial()
    points = [point(12, 20.0, -60.0)]
    expect submit(bo, first_round, "gale", points).text_at("error") == "not_your_model"
    expect submit(ana, first_round, "gale", points).text_at("error") == "not_a_team"
    expect submit(ann, first_round, "gale", points).status() == 200

    wait(hour)
    for other in [bo, ana, signed_in("root")] {
      expect other.get("{first_round}/forecasts/gale").text_at("error") == "sealed"
    }
  })
}

// Calls every GET route, including any that's added later, with each of the trial's ids.
fn all_seen_by(client: TestClient) -> List<Text> {
  reads = scenarios.served_routes().filter(((method, _)) => method == "GET")
  ids: List<Text> = ["ida", time_at(6), "gale"]
  reads.flat_map(((_, pattern)) => scenarios.fill_in_path(pattern, ids)).map(path => {
    reply = client.get(path)
    "{path} {reply.status()} {reply.body}"
  })
}

test "nobody else can tell that a sealed forecast exists, even after the cutoff" {
  with_server(() => {
    Trial { ana, ann, bo } = open_trial()
    others = [bo, ana, signed_in("root"), anonymous()]
    (by_owner, by_others) = (all_seen_by(ann), others.map(other => all_seen_by(other)))
    expect submit(ann, first_round, "gale", [point(12, 20.0, -60.0)]).status() == 200

    wait(hour)
    expect all_seen_by(ann) != by_owner
    expect others.map(other => all_seen_by(other)) == by_others
  })
}

test "whatever fails, a forecast that was acknowledged is kept" {
  with_server(() => {
    Trial { ann, bo, .. } = open_trial()
    entrants = [(ann, "gale"), (bo, "gust")]
    replies = simulate(() => tasks.map_index(2, i => {
      submit(entrants[i].0, first_round, entrants[i].1, [point(12, 20.0, -60.0)])
    }))

    for i, (client, model) in entrants {
      if replies[i].end is :status(200) {
        expect client.get("{first_round}/forecasts/{model}").body == replies[i].body
      }
    }
  })
}

test "an opened forecast shows each miss beside the baseline's, and follows a corrected track" {
  with_server(() => {
    Trial { ana, ann, bo } = open_trial()
    points = [point(6, 0.0, 179.5, 60.0), point(9, 0.0, 180.0)]
    expect submit(ann, first_round, "gale", points).status() == 200
    wait(hour)

    // The storm speeds up as it crosses the date line.
    fixes = [fix(0, 0.0, 177.5), fix(6, 0.0, 178.0), fix(12, 0.0, -179.5, 70.0)]
    expect post_fixes(ana, "ida", fixes).status() == 200
    opened = bo.get("{first_round}/forecasts/gale")
    expect opened.json_at("points.0.miss")
      == `{"track_km":111.195,"along_km":-111.195,"cross_km":0.000,"wind_kt":-10.0}`
    expect opened.json_at("points.0.baseline_miss")
      == `{"track_km":222.390,"along_km":-222.390,"cross_km":0.000,"wind_kt":-20.0}`
    expect opened.json_at("points.1") == `{"hours":9,"lat":0.0000,"lon":180.0000,"wind_kt":50.0}`
    expect bo.get("{first_round}/forecasts").json_at("items.0") == opened.body

    one_fix = [fix(12, 0.0, 179.5, 60.0)]
    expect post_fixes(ana, "ida", one_fix, drop_fixes: "true").status() == 200
    corrected = bo.get("{first_round}/forecasts/gale")
    expect corrected.json_at("points.0.miss")
      == `{"track_km":0.000,"along_km":null,"cross_km":null,"wind_kt":0.0}`
    expect not corrected.contains("baseline_miss")
  })
}
