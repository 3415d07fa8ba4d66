import tasks
import server/scenarios
import ./helpers/scenes { add_model, analyst, team, with_server }

with scenarios

test "a team registers a model, and an analyst can't" {
  with_server(() => {
    ana = analyst("ana")
    expect add_model(team("ann"), "gale").status() == 201
    expect add_model(ana, "gust").text_at("error") == "not_a_team"
    expect ana.get("/models").json_at("items") == `[{"id":"gale","team":"ann"}]`
  })
}

test "when two teams register one id at the same time, only one gets it" {
  with_server(() => {
    teams = [team("ann"), team("bo")]
    statuses =
      simulate(only: [], () => tasks.map_index(2, i => add_model(teams[i], "gale").status()))
    expect statuses.sorted() == [201, 409]
  })
}

test "a team has at most 100 models" {
  with_server(() => {
    ann = team("ann")
    for i in 0..100 { expect add_model(ann, "gale-{i}").status() == 201 }
    expect add_model(ann, "gale").text_at("error") == "too_many_models"
    expect add_model(team("bo"), "gale").status() == 201
  })
}
