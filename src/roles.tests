// A caller's role changes while the body of their request is still on its way.
import tasks
import server/scenarios { Reply, TestClient, wait }
import ./scenes {
  add_model, add_storm, analyst, join_as, point, role_change, set_cutoff, submit, with_server,
}

with scenarios

const round = "/storms/ida/rounds/2025-09-01T06:00:00Z"

// `meanwhile` runs after the request's headers are sent, and some four seconds before its body
// ends.
fn held_back(client: TestClient, send: fn(TestClient) -> Reply, meanwhile: fn()) -> Reply {
  (reply, _) = tasks.all(
    () => send(client.with_slow_body(4.1s)),
    () => {
      wait(100ms)
      meanwhile()
    },
  )

  reply
}

test "a team that's promoted can't extend a cutoff, and then finish a forecast that it held back" {
  with_server(() => {
    (ana, ann, role) = (analyst("ana"), join_as("ann", "team"), each("analyst", "admin"))
    add_storm(ana, "ida")
    expect add_model(ann.client, "gale").status() == 201
    expect set_cutoff(ana, round, "{Clock.now() + 2s}").status() == 200

    reply = held_back(
      ann.client,
      slow => submit(slow, round, "gale", [point(6, 0.0, 12.0)]),
      () => {
        expect role_change(ann.id, role).send().status() == 200
        expect set_cutoff(ann.client, round, "{Clock.now() + 8s}").status() == 200
      },
    )

    expect reply.status() == 403 and reply.text_at("error") == "not_a_team"
    expect ann.client.get("{round}/forecasts/gale").status() == 404
  })
}

test "a team that's promoted can't finish registering a model" {
  with_server(() => {
    (ann, role) = (join_as("ann", "team"), each("analyst", "admin"))
    reply = held_back(
      ann.client,
      slow => add_model(slow, "gust"),
      () => { expect role_change(ann.id, role).send().status() == 200 },
    )

    expect reply.status() == 403 and reply.text_at("error") == "not_a_team"
    expect ann.client.get("/models").json_at("items") == "[]"
  })
}
