// Corrections of a track that was already posted.
import tasks
import server/scenarios { anonymous }
import ./helpers/scenes { add_storm, analyst, fix, post_fixes, signed_in, with_server }
import ./helpers/trials { long_entry, long_storm, play }

with scenarios

test "a correction with only the fix that changed is refused, and the whole track is taken" {
  with_server(() => {
    ana = play([long_storm()], [long_entry()])
    (posted, changed) = (ana.get("/storms/ida/track"), fix(12, 0.0, 12.1))
    refused = post_fixes(ana, "ida", [changed])
    expect refused.status() == 409 and refused.text_at("error") == "fewer_fixes"
    for part in ["has 12 fixes", "has only 1", "replaces the whole track", "drop_fixes"] {
      expect refused.text_at("message").contains(part)
    }

    expect posted.int_at("fixes.size") == 12 and ana.get("/storms/ida/track").body == posted.body
    expect ana.get("/tables").int_at("tables.0.cases") == 10

    var fixes = long_storm().fixes
    fixes[2] = changed
    expect post_fixes(ana, "ida", fixes).status() == 200
    expect ana.get("/storms/ida/track").json_at("fixes.2.lon") == "12.1000"
  })
}

test "fixes are dropped only with drop_fixes, which has no other effect" {
  with_server(() => {
    ana = play([long_storm()], [long_entry()])
    eleven = copy long_storm().fixes[..11]
    expect post_fixes(ana, "ida", eleven).status() == 409
    expect post_fixes(ana, "ida", eleven, drop_fixes: "false").status() == 409
    for unfit in [`"yes"`, `"true"`, "1", "null"] {
      expect post_fixes(ana, "ida", eleven, drop_fixes: unfit).status() == 400
    }

    dropped = post_fixes(ana, "ida", eleven, drop_fixes: "true")
    expect dropped.status() == 200
    ranked = ana.get("/tables")
    expect ranked.int_at("tables.0.cases") == 9 and ranked.int_at("tables.0.cases_unobserved") == 1
    again = post_fixes(ana, "ida", eleven)
    expect again.status() == 200 and again.body == dropped.body

    add_storm(ana, "joe")
    expect post_fixes(ana, "joe", eleven, drop_fixes: "true").status() == 200
  })
}

test "every other refusal comes before fewer_fixes, and drop_fixes lifts none of them" {
  with_server(() => {
    (ana, seen) = (play([long_storm()], [long_entry()]), fix(12, 0.0, 12.1))
    drop_fixes = each<Str?>(none, "true")
    future = post_fixes(ana, "ida", [seen.replace("2025", "2028")], drop_fixes)
    expect future.status() == 400 and future.text_at("error") == "fix_in_future"
    expect post_fixes(ana, "ida", [], drop_fixes).status() == 400
    expect post_fixes(ana, "ida", [seen, seen], drop_fixes).status() == 400
    expect post_fixes(anonymous(), "ida", [seen], drop_fixes).status() == 401
    expect post_fixes(signed_in("bo"), "ida", [seen], drop_fixes).status() == 403
  })
}

test "of several tracks that are sent at the same time, the longest is kept" {
  with_server(() => {
    ana = analyst("ana")
    add_storm(ana, "ida")
    (fixes, sizes) = (long_storm().fixes, [11, 12, 1])
    _ = simulate(only: [], () => tasks.map_index(3, i => post_fixes(ana, "ida", fixes[..sizes[i]])))
    expect ana.get("/storms/ida/track").int_at("fixes.size") == 12
  })
}
