import server/scenarios { anonymous, kill, start }
import ./scenes { signed_in, team, with_server }

with scenarios

const ida = `{"id":"ida","name":"Ida"}`

test "a storm's id stays taken after a crash" {
  with_server(() => {
    root = signed_in("root")
    expect root.post("/storms", ida).status() == 201
    kill()
    start([])
    expect root.post("/storms", ida).text_at("error") == "taken"
  })
}

test "a storm needs an analyst, and an id that can go in a path" {
  with_server(() => {
    expect anonymous().post("/storms", ida).status() == 401
    expect team("ann").post("/storms", ida).status() == 403
    expect signed_in("root").post("/storms", `{"id":"Ida/2","name":"Ida"}`).text_at("field") == "id"
  })
}
