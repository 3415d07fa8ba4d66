import json
import tasks
import time
import server/scenarios { Reply, TestClient, anonymous, hour, kill, move_clock, start, wait }
import ./helpers/scenes {
  Trial, add_model, add_storm, analyst, first_round, fix, fix_dated, join_as, open_trial, point,
  post_fixes, role_change, round_at, set_cutoff, signed_in, submit, team, with_server,
}
import ./helpers/trials { PastStorm, long_storm, play }

with scenarios

const ida = `{"id":"ida","name":"Ida"}`

test "a storm's id stays taken after a crash" {
  with_server(() => {
    root = signed_in("root")
    expect root.post("/storms", ida).status() == 201
    kill()
    start([])
    expect root.post("/storms", ida).text_at("error") == "taken"
  })
}

test "a storm needs an analyst, and an id that can go in a path" {
  with_server(() => {
    expect anonymous().post("/storms", ida).status() == 401
    expect team("ann").post("/storms", ida).status() == 403
    expect signed_in("root").post("/storms", `{"id":"Ida/2","name":"Ida"}`).text_at("field") == "id"
  })
}

test "storms are listed a page at a time" {
  with_server(() => {
    ana = analyst("ana")
    for id in ["jo", "ida"] { add_storm(ana, id) }
    first = ana.get("/storms?limit=1")
    expect first.json_at("items") == `[{"id":"ida","name":"ida","opened":false}]`
    expect ana.get("/storms?from={first.text_at("next")}").text_at("items.0.id") == "jo"
  })
}

test "a storm's id has up to 64 letters, and its name up to 200 bytes" {
  with_server(() => {
    ana = analyst("ana")
    sent: List<(Text, Text, Int)> = [
      ("a".repeat(64), "Ida", 201),
      ("a".repeat(65), "Ida", 400),
      ("ida", "é".repeat(100), 201),
      ("jo", "é".repeat(100) + "a", 400),
    ]

    for (id, name, status) in sent {
      storm = json.object().put("id", id).put("name", name).finish()
      expect ana.post("/storms", storm).status() == status
    }
  })
}

test "rounds are listed by their starts, 50 to a page unless the limit is 1 to 200" {
  with_server(() => {
    ana = analyst("ana")
    add_storm(ana, "ida")
    for i in reverse 0..51 {
      expect set_cutoff(ana, round_at("ida", 6 * i), "2027-03-01T10:00:00Z").status() == 200
    }

    first = ana.get("/storms/ida/rounds")
    expect first.int_at("items.size") == 50
    last = ana.get("/storms/ida/rounds?from={first.text_at("next")}")
    expect last.int_at("items.size") == 1 and last.json_at("next") == "null"
    expect last.text_at("items.0.start") == "2025-09-13T12:00:00.000Z"

    expect ana.get("/storms/ida/rounds?limit=200").int_at("items.size") == 51
    for limit in [0, 201] {
      expect ana.get("/storms/ida/rounds?limit={limit}").status() == 400
    }
  })
}

const morning = "/storms/ida/rounds/2027-03-01T06:00:00Z"

test "a cutoff can move until it has passed" {
  with_server(() => {
    (ana, ann) = (analyst("ana"), team("ann"))
    expect set_cutoff(ana, morning, "2027-03-01T10:00:00Z").status() == 404
    add_storm(ana, "ida")
    expect set_cutoff(ann, morning, "2027-03-01T10:00:00Z").status() == 403
    expect set_cutoff(ana, morning, "2027-03-01T08:00:00Z").text_at("error") == "cutoff_in_past"
    expect set_cutoff(ana, morning, "2207-03-01T10:00:00Z").status() == 200

    // This is the same start, in another time zone.
    same_round = "/storms/ida/rounds/2027-03-01T01:00:00-05:00"
    expect set_cutoff(ana, same_round, "2027-03-01T10:00:00Z").status() == 200

    wait(hour)
    expect set_cutoff(ana, morning, "2027-03-01T12:00:00Z").text_at("error") == "cutoff_passed"
    expect ann.get("/storms/ida/rounds").json_at("items")
      == `[{"start":"2027-03-01T06:00:00.000Z","cutoff":"2027-03-01T10:00:00.000Z"}]`
  })
}

test "an analyst's track opens the forecasts, once the last cutoff has passed" {
  with_server(() => {
    Trial { ana, ann, bo } = open_trial()
    expect set_cutoff(ana, morning, "2027-03-01T11:00:00Z").status() == 200
    expect submit(ann, first_round, "gale", [point(12, 20.0, -60.0)]).status() == 200
    fixes = [fix(18, 21.0, -60.0), fix(6, 20.0, -60.0)]

    wait(hour)
    expect post_fixes(ana, "ida", fixes).text_at("error") == "round_open"
    wait(hour)
    expect post_fixes(bo, "ida", fixes).status() == 403
    expect bo.get("{first_round}/forecasts").text_at("error") == "sealed"
    expect bo.get("/storms/ida/track").status() == 404

    expect post_fixes(ana, "ida", fixes).status() == 200
    expect bo.get("/storms").json_at("items.0.opened") == "true"
    expect bo.get("/storms/ida/track").text_at("fixes.0.time") == "2025-09-01T06:00:00.000Z"
    expect bo.get("{first_round}/forecasts/gale").int_at("points.0.hours") == 12
    expect bo.get("{first_round}/forecasts").int_at("items.size") == 1
  })
}

test "an opened storm takes no forecast or round, even if the clock is set back" {
  with_server(() => {
    Trial { ana, ann, .. } = open_trial()
    wait(hour)
    expect post_fixes(ana, "ida", [fix(18, 21.0, -60.0)]).status() == 200

    move_clock(-30m)
    late = submit(ann, first_round, "gale", [point(12, 21.0, -60.0)])
    expect late.text_at("error") == "storm_opened"
    expect set_cutoff(ana, morning, "2027-03-01T12:00:00Z").text_at("error") == "storm_opened"
    expect post_fixes(ana, "ida", [fix(18, 22.0, -60.0)]).status() == 200
  })
}

test "a track that's posted before any round ends the storm's trial" {
  with_server(() => {
    ana = play([PastStorm { ..long_storm(), starts: [] }], [])
    refused = set_cutoff(ana, first_round, "2027-03-01T12:00:00Z")
    expect refused.status() == 409 and refused.text_at("error") == "storm_opened"
    expect ana.get("/tables").body == `{"models":[],"tables":[]}`
  })
}

test "a team that's made an analyst can't judge a storm that it entered, but can judge others" {
  with_server(() => {
    ana = open_trial().ana
    cy = join_as("cy", "team")
    expect add_model(cy.client, "zephyr").status() == 201
    expect submit(cy.client, first_round, "zephyr", [point(12, 20.0, -60.0)]).status() == 200
    expect role_change(cy.id, each("analyst", "admin")).send().status() == 200

    // Cy tries to shut the rivals out, and to make the forecast come true, before and after Ana.
    fixes = [fix(18, 20.0, -60.0)]
    early = set_cutoff(cy.client, first_round, "2027-03-01T09:10:00Z")
    expect early.status() == 403 and early.text_at("error") == "own_forecast"
    wait(hour)
    expect post_fixes(cy.client, "ida", fixes).text_at("error") == "own_forecast"
    expect post_fixes(ana, "ida", [fix(18, 25.0, -60.0)]).status() == 200
    expect post_fixes(cy.client, "ida", fixes).text_at("error") == "own_forecast"

    // This id is the beginning of Ida's.
    add_storm(cy.client, "id")
    other_round = round_at("id", 6)
    expect set_cutoff(cy.client, other_round, "2027-03-01T11:00:00Z").status() == 200
    wait(hour)
    expect post_fixes(cy.client, "id", fixes).status() == 200
  })
}

test "a track that can't have been observed is refused" {
  with_server(() => {
    ana = analyst("ana")
    add_storm(ana, "ida")
    seen = fix(6, 20.0, -60.0)
    expect post_fixes(ana, "jo", [seen]).status() == 404
    expect post_fixes(ana, "ida", []).text_at("field") == "fixes"
    expect post_fixes(ana, "ida", [seen, seen]).text_at("field") == "fixes"
    expect post_fixes(ana, "ida", [seen.replace("2025", "2028")]).text_at("error")
      == "fix_in_future"
  })
}

test "when a round and a track are sent at the same time, only one is saved" {
  with_server(() => {
    ana = analyst("ana")
    add_storm(ana, "ida")
    statuses = simulate(only: [], () => tasks.map_index(2, i => {
      if i == 0 {
        return set_cutoff(ana, morning, "2027-03-01T12:00:00Z").status()
      }

      post_fixes(ana, "ida", [fix(6, 20.0, -60.0)]).status()
    }))

    expect statuses.sorted() == [200, 409]
  })
}

test "a storm has at most 1,000 rounds, whose cutoffs can still move" {
  with_server(() => {
    ana = open_trial().ana
    for i in 1..1000 {
      round = "/storms/ida/rounds/{Moment.epoch() + 6h * i}"
      expect set_cutoff(ana, round, "2027-03-01T10:00:00Z").status() == 200
    }

    expect set_cutoff(ana, morning, "2027-03-01T10:00:00Z").text_at("error") == "too_many_rounds"
    expect set_cutoff(ana, first_round, "2027-03-01T11:00:00Z").status() == 200
  })
}

test "a time that's outside the years 0 to 9999 in UTC is refused" {
  with_server(() => {
    ana = analyst("ana")
    add_storm(ana, "ida")
    (too_late, too_early) = ("9999-12-31T23:59:59-05:00", "0000-01-01T00:00:00+01:00")
    expect set_cutoff(ana, morning, too_late).status() == 400
    expect set_cutoff(ana, "/storms/ida/rounds/{too_late}", "2027-03-01T10:00:00Z").status() == 404
    seen = fix_dated(too_early, 20.0, -60.0)
    expect post_fixes(ana, "ida", [seen]).text_at("field") == "fixes[0].time"
  })
}

// Returns whether the server took this time. If so, a client has to be able to read it back.
fn takes(reply: Reply, field: Str, sent: Moment) -> Bool {
  if reply.status() is 400 | 404 { return false }
  expect time.parse(reply.text_at(field)) == sent
  true
}

fn check_time(by: TestClient, storm: Str, sent: Moment) {
  (text, rounds) = ("{sent}", "/storms/{storm}/rounds")
  (is_rfc_3339, is_past) = (time.parse(text) is not none, sent < Clock.now())
  add_storm(by, "{storm}-seen")
  seen = fix_dated(text, 20.0, -60.0)
  as_fix = post_fixes(by, "{storm}-seen", [seen])
  expect takes(as_fix, "fixes.0.time", sent) == (is_rfc_3339 and is_past)

  add_storm(by, storm)
  as_cutoff = set_cutoff(by, "{rounds}/2027-03-01T06:00:00Z", text)
  expect takes(as_cutoff, "cutoff", sent) == (is_rfc_3339 and not is_past)
  as_start = set_cutoff(by, "{rounds}/{text}", "2027-03-01T10:00:00Z")
  expect takes(as_start, "start", sent) == is_rfc_3339
}

test "a time is taken just when it can come back unchanged in RFC 3339" (drawn: Moment) {
  first = time.parse("0000-01-01T00:00:00Z") else panic("it's RFC 3339")
  last = time.parse("9999-12-31T23:59:59.999999Z") else panic("it's RFC 3339")
  with_server(() => {
    root = signed_in("root")
    for i, sent in [drawn, first - 1us, first, last, last + 1us] { check_time(root, "s{i}", sent) }
  })
}
