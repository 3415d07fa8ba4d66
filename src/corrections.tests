// Corrections of a track that was already posted.
import server/scenarios
import ./replay { play, seen_at, steady_storm }
import ./scenes { post_fixes, with_server }

with scenarios

test "a correction with only the fix that changed is refused, and the whole track is taken" {
  with_server(() => {
    ana = play([steady_storm()])
    (posted, changed) = (ana.get("/storms/ida/track"), seen_at(12, 0.0, 12.1))
    refused = post_fixes(ana, "ida", [changed])
    expect refused.status() == 409 and refused.text_at("error") == "fewer_fixes"
    for part in ["has 12 fixes", "has only 1", "replaces the whole track", "drop_fixes"] {
      expect refused.text_at("message").contains(part)
    }

    expect posted.int_at("fixes.size") == 12 and ana.get("/storms/ida/track").body == posted.body
    expect ana.get("/tables").int_at("tables.0.cases") == 10

    var fixes = steady_storm().fixes
    fixes[2] = changed
    expect post_fixes(ana, "ida", fixes).status() == 200
    expect ana.get("/storms/ida/track").json_at("fixes.2.lon") == "12.1000"
  })
}
