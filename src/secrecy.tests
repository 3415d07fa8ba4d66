// Plays the same requests on servers that differ only in Ann's sealed forecasts, and compares all
// that everyone else is sent. This covers what secrecy.stet can't: the routes themselves, pages of
// a list, and writes. The library's two_worlds takes minutes on paths with three parameters.
import server/scenarios { Reply, TestClient, anonymous, hour, wait }
import ./helpers/scenes {
  Trial, add_model, add_storm, first_round, fix, open_trial, point, post_fixes, round_at,
  set_cutoff, signed_in, submit, time_at, with_server,
}

with scenarios

const start = time_at(6)

// Ida is sealed. The opened storm's id is the beginning of hers, so their rows are side by side.
const opened_round = round_at("id", 6)

// Ann's models. Only gale has entered the opened storm, and the others come around Bo's in a list.
const secret_models: List<Text> = ["gale", "gloom", "zephyr"]

fn observed() -> List<Text> {
  [fix(0, 19.0, -60.0), fix(6, 20.0, -60.0), fix(18, 22.0, -61.0)]
}

fn set_up() -> Trial {
  trial = open_trial()
  for model in secret_models[1..] { expect add_model(trial.ann, model).status() == 201 }
  add_storm(trial.ana, "id")
  expect set_cutoff(trial.ana, opened_round, "2027-03-01T09:10:00Z").status() == 200
  expect submit(trial.ann, opened_round, "gale", [point(12, 21.0, -60.0)]).status() == 200
  expect submit(trial.bo, opened_round, "gust", [point(12, 23.0, -60.0)]).status() == 200
  wait(10m)
  expect post_fixes(trial.ana, "id", observed()).status() == 200
  trial
}

// Calls every GET route, including any that's added later, and follows each list to its end.
fn read_everything(client: TestClient) -> List<(Text, Reply)> {
  var paths = List<Text>()
  for (method, pattern) in scenarios.served_routes() {
    // Members' ids are random, so they differ between servers. forecasts.tests covers that list.
    if method != "GET" or pattern == "/members" { continue }
    for storm in ["ida", "id"] {
      for model in secret_models {
        path = pattern.replace(":storm", storm).replace(":start", start).replace(":model", model)
        _ = paths.push_unique(path)
      }
    }
  }

  for storms in ["", "&storm=ida", "&storm=id", "&storm=ida&storm=id"] {
    for models in ["", "&model=gale", "&model=gloom", "&model=gust&model=zephyr"] {
      for hours in ["", "&hours=24"] { paths.push("/tables?{storms}{models}{hours}") }
    }

    for model in secret_models {
      paths.push("/head-to-head?model=gust&against={model}{storms}")
    }
  }

  var seen = List<(Text, Reply)>()
  for path in paths {
    reply = client.get(path)
    seen.push((path, reply))
    var next: Text? = if reply.body.contains(`"next":`) { some("") } else { none }
    while next is some(from) {
      page = client.get("{path}?limit=1&from={from}")
      seen.push(("{path} from {from}", page))
      next = if page.json_at("next") == "null" { none } else { page.text_at("next") }
    }
  }

  seen
}

// Tries each write that could meet one of Ann's forecasts, short of opening the storm.
fn try_writes(client: TestClient) -> List<(Text, Reply)> {
  var seen = List<(Text, Reply)>()
  for model in secret_models + ["gust"] {
    seen.push(("add {model}", add_model(client, model)))
    for round in [first_round, opened_round] {
      seen.push(("enter {round} {model}", submit(client, round, model, [point(12, 20.0, -60.0)])))
    }
  }

  later_round = round_at("ida", 12)
  future = observed().map(sent => sent.replace("2025", "2028"))
  seen + [
    ("add ida", client.post("/storms", `{"id":"ida","name":"Ida"}`)),
    ("move the cutoff", set_cutoff(client, first_round, "2027-03-01T09:50:00Z")),
    ("add a round", set_cutoff(client, later_round, "2027-03-01T09:50:00Z")),
    ("post a bad track", post_fixes(client, "ida", future)),
    ("correct a track", post_fixes(client, "id", observed())),
  ]
}

data World { by_ann: List<Text>, by_others: List<Text> }

fn transcribe(client: TestClient, seen: [(Text, Reply)]) -> List<Text> {
  seen.map(((asked, reply)) => "{client.name}: {asked}: {reply.status()} {reply.body}")
}

// Ann enters these points for each of her models, unless there are none.
fn world_with(secret: [Text]) -> World {
  var world = World { by_ann: [], by_others: [] }
  with_server(() => {
    Trial { ana, ann, bo } = set_up()
    if not secret.is_empty() {
      for model in secret_models {
        expect submit(ann, first_round, model, secret).status() == 200
      }
    }

    others = [bo, ana, signed_in("root"), anonymous()]
    for pause in [0s, hour] {  // Before the cutoff, and after it.
      wait(pause)
      for other in others {
        world.by_others += transcribe(other, try_writes(other) + read_everything(other))
      }
    }

    world.by_ann = transcribe(ann, read_everything(ann))
  })

  world
}

test "nobody else can tell whether Ann entered a sealed storm, by any read or write" {
  without = world_with([])
  entered = world_with([point(12, 20.0, -60.0), point(24, 30.0, -70.0, 120.0)])
  expect entered.by_ann != without.by_ann
  expect entered.by_others.size == without.by_others.size
  for i, line in entered.by_others { expect line == without.by_others[i] }
}

test "the pages of an opened round have each of its forecasts, and no other model" {
  with_server(() => {
    Trial { ann, bo, .. } = set_up()
    expect submit(ann, first_round, "gloom", [point(12, 20.0, -60.0)]).status() == 200
    first = bo.get("{opened_round}/forecasts?limit=1")
    second = bo.get("{opened_round}/forecasts?limit=1&from={first.text_at("next")}")
    expect first.text_at("items.0.model") == "gale" and second.text_at("items.0.model") == "gust"
    expect second.json_at("next") == "null"
    expect bo.get("/tables").json_at("models") == `["gale","gust"]`
  })
}
