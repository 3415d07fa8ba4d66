// Forecasts for times in the gaps of a track. Ida goes east along the equator, in September 2025.
import server/scenarios { Reply, TestClient }
import ./helpers/scenes { first_round, fix, fix_dated, point, post_fixes, round_at, with_server }
import ./helpers/trials { Entry, PastStorm, play }

with scenarios

const ida = PastStorm {
  fixes: [
    fix(0, 0.0, 10.0),
    fix(6, 0.0, 11.0),
    fix(12, 0.0, 12.0, 60.0),
    fix(24, 0.0, 15.0, 75.0),
    fix(42, 0.0, 18.0, 45.0),
  ],
  starts: [6, 12, 18],
}

const gale_points: List<Text> = [
  point(3, 0.5, 11.5, 50.0),
  point(6, 0.0, 12.2, 60.0),
  point(7, 0.0, 12.25, 60.0),
  point(12, 0.0, 14.0, 70.0),
  point(24, 0.0, 16.0, 65.0),
  point(39, 0.0, 18.5, 40.0),
]

const gale = Entry { forecasts: [(6, gale_points)] }

// Returns the misses of gale's point at this range, and its `filled_in`.
fn scores(client: TestClient, hours: Int, round: Str = first_round) -> Text {
  reply = client.get("{round}/forecasts/gale")
  paths = List.filled_by(reply.int_at("points.size"), i => "points.{i}")
  at = paths.first_where(path => reply.int_at("{path}.hours") == hours)
    else panic("it was forecast")
  shown =
    ["miss", "baseline_miss", "filled_in"].filter(name => reply.json_at(at).contains("\"{name}\":"))
  shown.map(name => "{name} {figures(reply, "{at}.{name}")}").join(", ")
}

fn figures(reply: Reply, at: Str) -> Text {
  if at.ends_with("filled_in") { return reply.json_at(at) }
  fields = ["track_km", "along_km", "cross_km", "wind_kt"]
  "({fields.map(field => reply.json_at("{at}.{field}")).join(", ")})"
}

fn counts(client: TestClient, hours: Int) -> Text {
  reply = client.get("/tables?hours={hours}")
  "{reply.int_at("tables.0.cases")} scored, {reply.int_at("tables.0.cases_unobserved")} unobserved"
}

const filled_in = ", filled_in true"

const at_3 =
  "miss (55.597, 0.000, -55.597, -5.0), baseline_miss (0.000, 0.000, 0.000, -5.0)" + filled_in

const at_6 = "miss (22.239, 22.239, 0.000, 0.0), baseline_miss (0.000, 0.000, 0.000, -10.0)"

test "a time in a gap of up to 12 hours is scored, and the track shows only what was posted" {
  with_server(() => {
    ana = play([ida], [gale])
    expect scores(ana, 3) == at_3
    expect scores(ana, 12)
      == "miss (55.597, 55.597, 0.000, 2.5), baseline_miss (55.597, -55.597, 0.000, -17.5)"
        + filled_in
    for hours in [3, 12] { expect counts(ana, hours) == "1 scored, 0 unobserved" }
    expect ana.get("/storms/ida/track").int_at("fixes.size") == 5
  })
}

test "a round's list marks the filled-in points too, and no other reply has the field" {
  with_server(() => {
    ana = play([ida], [gale, Entry { ..gale, model: "breeze" }])
    listed = ana.get("{first_round}/forecasts")
    expect listed.json_at("items.1") == ana.get("{first_round}/forecasts/gale").body
    expect listed.body.count(`"filled_in":true`) == 6
    for path in ["/tables", "/head-to-head?model=gale&against=breeze", "/storms/ida/track"] {
      reply = ana.get(path)
      expect reply.status() == 200 and not reply.contains("filled_in")
    }
  })
}

test "a rise of 1.25 kt is rounded to 1.2" {
  with_server(() => {
    expect scores(play([ida], [gale]), 7)
      == "miss (0.000, 0.000, 0.000, -1.2), baseline_miss (9.263, -9.263, 0.000, -11.2)" + filled_in
  })
}

test "a posted fix is used as it is, and a long gap or a time after the last fix isn't scored" {
  with_server(() => {
    ana = play([ida], [gale])
    expect scores(ana, 6) == at_6
    for hours in [24, 39] {
      expect scores(ana, hours) == "" and counts(ana, hours) == "0 scored, 1 unobserved"
    }
  })
}

test "a correction that makes a gap a second too long takes its cases away" {
  with_server(() => {
    ana = play([ida], [gale])
    var fixes = copy ida.fixes
    fixes[3] = fix_dated("2025-09-02T00:00:01Z", 0.0, 15.0, 75.0)
    expect post_fixes(ana, "ida", fixes).status() == 200
    for hours in [7, 12] {
      expect scores(ana, hours) == "" and counts(ana, hours) == "0 scored, 1 unobserved"
    }

    expect scores(ana, 3) == at_3 and scores(ana, 6) == at_6
  })
}

test "a fix that's added in a gap replaces the filled-in one, and moves those beside it" {
  with_server(() => {
    ana = play([ida], [gale])
    expect post_fixes(ana, "ida", ida.fixes + [fix(18, 0.0, 14.0, 70.0)]).status() == 200
    expect scores(ana, 12)
      == "miss (0.000, 0.000, 0.000, 0.0), baseline_miss (111.195, -111.195, 0.000, -20.0)"
    expect scores(ana, 7)
      == "miss (9.263, -9.263, 0.000, -1.7), baseline_miss (18.525, -18.525, 0.000, -11.7)"
        + filled_in
  })
}

test "a filled-in case counts toward who's left out, and in a head-to-head" {
  with_server(() => {
    breeze = Entry { model: "breeze", forecasts: [(6, [point(3, 0.2, 11.5, 55.0)])] }
    later = Entry { model: "gale", forecasts: [(12, [point(3, 0.1, 12.75, 65.0)])] }
    ana = play([ida], [gale, breeze, later])
    ranked = ana.get("/tables?hours=3")
    expect ranked.int_at("tables.0.cases") == 2
    expect ranked.json_at("tables.0.left_out") == `{"breeze":["ida"]}`
    expect ranked.text_at("tables.0.rows.0.model") == "gale"
    expect ranked.json_at("tables.0.rows.0.means.track_km") == "33.358"

    duel = ana.get("/head-to-head?model=gale&against=breeze&hours=3")
    expect duel.int_at("ranges.0.cases") == 1 and duel.int_at("ranges.0.cases_skipped") == 1
    expect duel.json_at("ranges.0.fell_short") == `{"breeze":["ida"]}`
    expect duel.json_at("ranges.0.track_km.difference") == "33.358"
    expect duel.json_at("ranges.0.wind_kt.difference") == "5.0"
  })
}

test "after a turn, the direction is from the last posted fix that's at least six hours earlier" {
  with_server(() => {
    fixes = [fix(0, 10.0, -50.0), fix(6, 10.0, -51.0), fix(12, 11.0, -51.0)]

    ana = play([PastStorm { ..ida, fixes }], [Entry { forecasts: [(6, [point(3, 11.0, -51.0)])] }])
    expect scores(ana, 3).starts_with("miss (55.597, 25.107, 49.605, 0.0), ")
  })
}

// A filled-in start would tell the baseline where the storm was at midnight.
test "a round that starts in a gap has misses, but no baseline and no case" {
  with_server(() => {
    round = round_at("ida", 18)
    points = [point(3, 0.0, 14.25, 70.0), point(6, 0.0, 15.0, 70.0)]
    ana = play([ida], [Entry { forecasts: [(18, points)] }])
    expect scores(ana, 3, round) == "miss (0.000, 0.000, 0.000, -1.2)" + filled_in
    expect scores(ana, 6, round) == "miss (0.000, 0.000, 0.000, -5.0)"
    for hours in [3, 6] { expect counts(ana, hours) == "0 scored, 1 unobserved" }
  })
}
