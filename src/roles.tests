// A caller's role changes while the body of their request is still on its way.
import tasks
import server/scenarios { Reply, TestClient, stored_rows, wait }
import ./helpers/scenes {
  add_model, add_storm, analyst, first_round, join_as, point, role_change, set_cutoff, submit,
  with_server,
}

with scenarios

// `meanwhile` runs after the request's headers are sent, and some four seconds before its body
// ends.
fn held_back(client: TestClient, send: fn(TestClient) -> Reply, meanwhile: fn()) -> Reply {
  (reply, _) = tasks.all(
    () => send(client.with_slow_body(4.1s)),
    () => {
      wait(100ms)
      meanwhile()
    },
  )

  reply
}

test "a team that's promoted can't extend a cutoff, and then finish a forecast that it held back" {
  with_server(() => {
    (ana, ann, role) = (analyst("ana"), join_as("ann", "team"), each("analyst", "admin"))
    add_storm(ana, "ida")
    expect add_model(ann.client, "gale").status() == 201
    expect set_cutoff(ana, first_round, "{Clock.now() + 2s}").status() == 200

    reply = held_back(
      ann.client,
      slow => submit(slow, first_round, "gale", [point(6, 0.0, 12.0)]),
      () => {
        expect role_change(ann.id, role).send().status() == 200
        expect set_cutoff(ann.client, first_round, "{Clock.now() + 8s}").status() == 200
      },
    )

    expect reply.status() == 403 and reply.text_at("error") == "not_a_team"
    expect ann.client.get("{first_round}/forecasts/gale").status() == 404
  })
}

test "a team that's promoted can't finish registering a model" {
  with_server(() => {
    (ann, role) = (join_as("ann", "team"), each("analyst", "admin"))
    reply = held_back(
      ann.client,
      slow => add_model(slow, "gust"),
      () => { expect role_change(ann.id, role).send().status() == 200 },
    )

    expect reply.status() == 403 and reply.text_at("error") == "not_a_team"
    expect ann.client.get("/models").json_at("items") == "[]"
  })
}

test "a held forecast or model is saved just if its sender is a team by then" {
  with_server(() => {
    (ana, ann) = (analyst("ana"), join_as("ann", "team"))
    add_storm(ana, "ida")
    expect add_model(ann.client, "gale").status() == 201
    expect set_cutoff(ana, first_round, "{Clock.now() + 1h}").status() == 200

    (is_forecast, role) = (each(true, false), each(Role.all))
    reply = held_back(
      ann.client,
      slow => {
        if not is_forecast { return add_model(slow, "gust") }
        submit(slow, first_round, "gale", [point(6, 0.0, 12.0)])
      },
      () => { expect role_change(ann.id, role.name).send().status() == 200 },
    )

    // The disk shows what a member who's waiting again can't read back.
    added = stored_rows("forecasts").size + stored_rows("models").size - 1
    expect added == if role == :team { 1 } else { 0 }
    expect reply.status() == match role {
      :team => if is_forecast { 200 } else { 201 }
      :analyst | :admin => 403
      :waiting => 503  // The library has a demoted caller send a slow request again.
    }
  })
}
