import server/scenarios { as_user }
import ./helpers/scenes { join_as, signed_in, role_change, send_login, team, with_server }

with scenarios

test "a new member waits until an admin gives them a role, which can be taken back" {
  with_server(() => {
    joined = send_login("/join", "ann", "ann password")
    expect joined.text_at("role") == "waiting"
    (id, ann) = (joined.text_at("id"), as_user("ann").with_login(joined))
    expect ann.post("/storms", `{"id":"ida","name":"Ida"}`).status() == 403

    expect role_change(id, "analyst").send().text_at("role") == "analyst"
    expect signed_in("root").get("/members").text_at("items.1.role") == "analyst"
    expect ann.post("/storms", `{"id":"ida","name":"Ida"}`).status() == 201

    expect role_change(id, "waiting").send().status() == 200
    expect ann.post("/storms", `{"id":"jo","name":"Jo"}`).status() == 403
  })
}

test "only an admin lists members or sets a role" {
  with_server(() => {
    ann = join_as("ann", each("waiting", "team", "analyst"))
    expect ann.client.get("/members").status() == 403
    expect ann.client.put("/members/{ann.id}/role", `{"role":"admin"}`).status() == 403
  })
}

test "a new password replaces the old one, and ends the old sessions" {
  with_server(() => {
    ann = team("ann")
    change = `{"password":"ann password","new_password":"a better password"}`
    expect ann.post("/password", change).status() == 200
    expect ann.post("/logout", "").status() == 401
    expect send_login("/login", "ann", "ann password").status() == 401
    expect send_login("/login", "ann", "a better password").text_at("role") == "team"
  })
}

test "logging out ends only the token that was used" {
  with_server(() => {
    (first, second) = (team("ann"), signed_in("ann"))
    expect first.post("/logout", "").status() == 204
    expect first.get("/models").status() == 401 and second.get("/models").status() == 200
  })
}
