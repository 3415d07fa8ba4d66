import server/scenarios { anonymous, hour, kill, start, wait }
import ./scenes { add_storm, analyst, set_cutoff, signed_in, team, with_server }

with scenarios

const ida = `{"id":"ida","name":"Ida"}`

test "a storm's id stays taken after a crash" {
  with_server(() => {
    root = signed_in("root")
    expect root.post("/storms", ida).status() == 201
    kill()
    start([])
    expect root.post("/storms", ida).text_at("error") == "taken"
  })
}

test "a storm needs an analyst, and an id that can go in a path" {
  with_server(() => {
    expect anonymous().post("/storms", ida).status() == 401
    expect team("ann").post("/storms", ida).status() == 403
    expect signed_in("root").post("/storms", `{"id":"Ida/2","name":"Ida"}`).text_at("field") == "id"
  })
}

test "storms are listed a page at a time" {
  with_server(() => {
    ana = analyst("ana")
    for id in ["jo", "ida"] { add_storm(ana, id) }
    first = ana.get("/storms?limit=1")
    expect first.json_at("items") == `[{"id":"ida","name":"ida"}]`
    expect ana.get("/storms?from={first.text_at("next")}").text_at("items.0.id") == "jo"
  })
}

const morning = "/storms/ida/rounds/2027-03-01T06:00:00Z"

test "a cutoff can move until it has passed" {
  with_server(() => {
    (ana, ann) = (analyst("ana"), team("ann"))
    expect set_cutoff(ana, morning, "2027-03-01T10:00:00Z").status() == 404
    add_storm(ana, "ida")
    expect set_cutoff(ann, morning, "2027-03-01T10:00:00Z").status() == 403
    expect set_cutoff(ana, morning, "2027-03-01T08:00:00Z").text_at("error") == "cutoff_in_past"
    expect set_cutoff(ana, morning, "2207-03-01T10:00:00Z").status() == 200

    // This is the same start, in another time zone.
    same_round = "/storms/ida/rounds/2027-03-01T01:00:00-05:00"
    expect set_cutoff(ana, same_round, "2027-03-01T10:00:00Z").status() == 200

    wait(hour)
    expect set_cutoff(ana, morning, "2027-03-01T12:00:00Z").text_at("error") == "cutoff_passed"
    expect ann.get("/storms/ida/rounds").json_at("items")
      == `[{"start":"2027-03-01T06:00:00.000Z","cutoff":"2027-03-01T10:00:00.000Z"}]`
  })
}
