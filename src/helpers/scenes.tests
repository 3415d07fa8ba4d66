// Steps for the tests that run the real server, on a simulated network, disk and clock. That clock
// starts just after 09:00 UTC on 2027-03-01. Storms are in the past, and their hours count from
// 2025-09-01T00:00:00Z.
import json
import time
import server/scenarios { Call, Reply, TestClient, anonymous, as_user }
import ../main

pub fn with_server(scene: fn()) {
  scenarios.run(main.main, settings: ["ADMIN_NAME=root", "ADMIN_PASSWORD=root password"], scene)
}

pub fn send_login(path: Str, name: Str, password: Str) -> Reply {
  anonymous().post(path, json.object().put("name", name).put("password", password).finish())
}

pub fn signed_in(name: Str) -> TestClient {
  as_user(name).with_login(send_login("/login", name, "{name} password"))
}

pub data Person { id: Text, client: TestClient }

pub fn role_change(id: Str, role: Str) -> Call {
  signed_in("root")
    .new_request("PUT", "/members/{id}/role", json.object().put("role", role).finish())
}

pub fn join_as(name: Str, role: Str) -> Person {
  joined = send_login("/join", name, "{name} password")
  id = joined.text_at("id")
  expect role_change(id, role).send().status() == 200
  Person { id, client: as_user(name).with_login(joined) }
}

pub fn team(name: Str) -> TestClient { join_as(name, "team").client }

pub fn analyst(name: Str) -> TestClient { join_as(name, "analyst").client }

pub fn add_storm(by: TestClient, id: Str) {
  expect by.post("/storms", json.object().put("id", id).put("name", id).finish()).status() == 201
}

// `round` is a round's path.
pub fn set_cutoff(by: TestClient, round: Str, cutoff: Str) -> Reply {
  by.put(round, json.object().put("cutoff", cutoff).finish())
}

pub fn add_model(by: TestClient, id: Str) -> Reply {
  by.post("/models", json.object().put("id", id).finish())
}

const hour_zero = time.parse("2025-09-01T00:00:00Z") else panic("it's RFC 3339")

pub fn time_at(hour: Int) -> Text { "{hour_zero + 1h * hour}" }

// Returns the path of the round that starts at this hour.
pub fn round_at(storm: Str, hour: Int) -> Text { "/storms/{storm}/rounds/{time_at(hour)}" }

pub const first_round = round_at("ida", 6)

pub data Trial { ana: TestClient, ann: TestClient, bo: TestClient }

// Ana opens `first_round` of a past storm, until 10:00. Ann's model is gale, and Bo's is gust.
pub fn open_trial() -> Trial {
  (ana, ann, bo) = (analyst("ana"), team("ann"), team("bo"))
  add_storm(ana, "ida")
  expect set_cutoff(ana, first_round, "2027-03-01T10:00:00Z").status() == 200
  expect add_model(ann, "gale").status() == 201 and add_model(bo, "gust").status() == 201
  Trial { ana, ann, bo }
}

pub fn point(hours: Int, lat: F64, lon: F64, wind: F64 = 50.0) -> Text {
  "\{\"hours\":{hours},\"lat\":{lat},\"lon\":{lon},\"wind_kt\":{wind}}"
}

pub fn submit(by: TestClient, round: Str, model: Str, points: [Text]) -> Reply {
  by.put("{round}/forecasts/{model}", "\{\"points\":[{points.join(",")}]}")
}

pub fn fix(hour: Int, lat: F64, lon: F64, wind: F64 = 50.0) -> Text {
  fix_dated(time_at(hour), lat, lon, wind)
}

// Sends the time just as it's written, for one that isn't a whole hour or may be refused.
pub fn fix_dated(written: Str, lat: F64, lon: F64, wind: F64 = 50.0) -> Text {
  "\{\"time\":\"{written}\",\"lat\":{lat},\"lon\":{lon},\"wind_kt\":{wind}}"
}

// `drop_fixes` is that field's JSON.
pub fn post_fixes(by: TestClient, storm: Str, fixes: [Text], drop_fixes: Str? = none) -> Reply {
  more = if drop_fixes is some(value) { ",\"drop_fixes\":{value}" } else { "" }
  by.put("/storms/{storm}/track", "\{\"fixes\":[{fixes.join(",")}]{more}}")
}
