// Query parameters that /tables and /head-to-head don't take.
import server/scenarios { Reply, anonymous }
import ./helpers/scenes { join_as, with_server }
import ./helpers/trials { long_entry, long_storm, play }

with scenarios

const duel = "/head-to-head?model=gale&against=breeze"

fn expect_refused(reply: Reply, name: Str) {
  expect reply.status() == 400 and reply.text_at("message").contains(name)
}

test "a misspelled filter is refused by name, even if a storm is unknown or a model is missing" {
  with_server(() => {
    ana = play([long_storm("ida"), long_storm("joe")], [long_entry("ida"), long_entry("joe")])
    expect ana.get("/tables?storm=ida").int_at("tables.0.cases") == 10
    expect ana.get("/tables").int_at("tables.0.cases") == 20

    expect_refused(ana.get("/tables?storms=ida"), "storms")
    expect_refused(ana.get("/tables?storm[]=ida"), "storm[]")
    expect_refused(ana.get("/tables?Storm=ida"), "Storm")
    expect_refused(ana.get("/tables?against=gale"), "against")
    expect_refused(ana.get("/tables?storm=nope&hour=6"), "hour")
    expect_refused(ana.get("{duel}&storms=ida"), "storms")
    expect_refused(ana.get("{duel}&storm=nope&hour=6"), "hour")
    expect_refused(ana.get("/head-to-head?modle=gale&against=breeze"), "modle")
  })
}

test "only the first unknown parameter is named, ahead of any other fault" {
  with_server(() => {
    reply = play([], []).get("{each("/tables", "/head-to-head")}?hours=0&zone=1&basin=2")
    expect reply.status() == 400 and reply.text_at("field") == "zone"
    expect not reply.contains("basin")
  })
}

test "a 401 or a 403 comes first, and other routes still ignore what they don't take" {
  with_server(() => {
    (ana, wes) = (play([long_storm()], [long_entry()]), join_as("wes", "waiting").client)
    for path in ["/tables?storms=ida", "{duel}&storms=ida"] {
      expect anonymous().get(path).status() == 401 and wes.get(path).status() == 403
    }

    for path in ["/models", "/storms", "/storms/ida/rounds", "/storms/ida/track"] {
      expect ana.get("{path}?storms=ida").status() == 200
    }
  })
}

// No filter can take "nope", so a 200 would mean that the parameter was ignored.
test "no parameter is ignored, whatever its name, place or escapes" (drawn: List<Text>) {
  with_server(() => {
    ana = play([], [])
    for name in drawn + ["storm", "model", "against", "hours", "storm ", "storm=", "a&storm"] {
      all_escaped = name.bytes.map(byte => "%{byte.hex(2)}").join("")
      for spelled in [name.percent_encode(), all_escaped] {
        for (path, ids) in [
          ("/tables?{spelled}=nope&hours=6", Set.of(["storm", "model"])),
          ("{duel}&{spelled}=nope", Set.of(["storm"])),
        ] {
          reply = ana.get(path)
          if ids.has(name) { expect reply.status() == 404 } else { expect_refused(reply, name) }
        }
      }
    }
  })
}
