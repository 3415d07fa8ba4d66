// Gale against breeze, in a trial of six storms along the equator.
import server/scenarios { Reply, anonymous }
import ./helpers/scenes { join_as, with_server }
import ./helpers/trials { Entry, PastStorm, equator_entry, equator_storm, play }

with scenarios

const storms: List<PastStorm> =
  ["ida", "joy", "kay", "lee", "may", "ned"].map(id => equator_storm(id))

const breeze: List<Entry> =
  storms.map(storm => equator_entry("breeze", storm.id, lat: 0.5, wind: 55.0))

const gale: List<Entry> = [
  equator_entry("gale", "ida", lat: 0.1, wind: 50.0),
  equator_entry("gale", "joy", lat: 0.2, wind: 45.0),
  equator_entry("gale", "kay", lat: 0.2, wind: 60.0),
  equator_entry("gale", "lee", lat: 0.3, wind: 38.0),
  equator_entry("gale", "may", lat: 0.2, wind: 52.0),
  equator_entry("gale", "ned", lat: 0.4, wind: 55.0),
]

const gale_first = "/head-to-head?model=gale&against=breeze"

fn counts(reply: Reply, range: Int) -> Text {
  at = "ranges.{range}"
  "{reply.int_at("{at}.hours")} hours: {reply.int_at("{at}.cases")} cases, "
    + "{reply.int_at("{at}.cases_skipped")} skipped, "
    + "{reply.int_at("{at}.cases_unobserved")} unobserved"
}

// Returns the list of a storm's first three rounds, which were each lost by this much.
fn first_three(storm: Str, difference: Str) -> Text {
  listed = ["06", "12", "18"].map(hour => {
    "\{\"storm\":\"{storm}\",\"start\":\"2025-09-01T{hour}:00:00.000Z\",\"difference\":{difference}}"
  })

  "[{listed.join(",")}]"
}

// Returns a lead's fields as JSON, apart from `worst`.
fn lead(reply: Reply, range: Int, measure: Str = "track_km") -> Text {
  fields = ["difference", "won", "lost", "tied", "margin", "better"]
  fields.map(field => "{field} {reply.json_at("ranges.{range}.{measure}.{field}")}").join(", ")
}

test "gale is better on the track, and the wind is too close to call" {
  with_server(() => {
    reply = play(storms, gale + breeze).get(gale_first)
    expect reply.text_at("model") == "gale" and reply.text_at("against") == "breeze"
    expect reply.int_at("ranges.size") == 2
    expect counts(reply, 0) == "12 hours: 24 cases, 0 skipped, 0 unobserved"
    expect reply.json_at("ranges.0.fell_short") == `{}`
    expect reply.int_at("ranges.0.storms.size") == 6
    expect reply.json_at("ranges.0.storms.0")
      == `{"storm":"ida","cases":4,"track_km":-44.478,"wind_kt":-5.0}`
    expect reply.json_at("ranges.0.track_km")
      == `{"difference":-29.652,"won":24,"lost":0,"tied":0,"worst":[],"margin":12.054,"better":"gale"}`
    expect lead(reply, 0, "wind_kt")
      == `difference 0.7, won 8, lost 8, tied 8, margin 4.8, better null`
    expect reply.json_at("ranges.0.wind_kt.worst") == first_three("lee", "7.0")

    expect counts(reply, 1) == "24 hours: 18 cases, 0 skipped, 6 unobserved"
    expect lead(reply, 1)
      == `difference -29.652, won 18, lost 0, tied 0, margin 12.054, better "gale"`
    expect lead(reply, 1, "wind_kt")
      == `difference 0.7, won 6, lost 6, tied 6, margin 4.8, better null`
  })
}

test "naming breeze first negates the differences" {
  with_server(() => {
    reply = play(storms, gale + breeze).get("/head-to-head?model=breeze&against=gale&hours=12")
    expect reply.int_at("ranges.size") == 1
    expect lead(reply, 0)
      == `difference 29.652, won 0, lost 24, tied 0, margin 12.054, better "gale"`
    expect reply.json_at("ranges.0.track_km.worst") == first_three("ida", "44.478")
  })
}

test "one bad storm makes a lead in twenty cases too uncertain" {
  with_server(() => {
    bad = equator_entry("gale", "ned", lat: 1.5, wind: 55.0)
    reply = play(storms, gale[..5] + [bad] + breeze).get(gale_first)
    expect lead(reply, 0) == `difference -9.266, won 20, lost 4, tied 0, margin 62.379, better null`
    expect reply.json_at("ranges.0.track_km.worst") == first_three("ned", "111.195")
  })
}

test "a model that skips a storm isn't called better, unless that storm isn't chosen" {
  with_server(() => {
    ana = play(storms, gale[..5] + breeze)
    reply = ana.get(gale_first)
    expect counts(reply, 0) == "12 hours: 20 cases, 4 skipped, 0 unobserved"
    expect reply.int_at("ranges.0.storms.size") == 5
    expect reply.json_at("ranges.0.fell_short") == `{"gale":["ned"]}`
    expect lead(reply, 0) == `difference -33.358, won 20, lost 0, tied 0, margin 9.761, better null`

    four_storms = "{gale_first}&storm=ida&storm=joy&storm=kay&storm=lee"
    five = ana.get("{four_storms}&storm=may")
    expect five.json_at("ranges.0.fell_short") == `{}`
    expect lead(five, 0)
      == `difference -33.358, won 20, lost 0, tied 0, margin 9.761, better "gale"`

    four = ana.get(four_storms)
    expect counts(four, 0) == "12 hours: 16 cases, 0 skipped, 0 unobserved"
    expect lead(four, 0) == `difference -33.358, won 16, lost 0, tied 0, margin null, better null`
  })
}

test "a model can be called better when it's the rival that fell short" {
  with_server(() => {
    reply = play(storms, gale + breeze[..5]).get(gale_first)
    expect reply.json_at("ranges.0.fell_short") == `{"breeze":["ned"]}`
    expect lead(reply, 0)
      == `difference -33.358, won 20, lost 0, tied 0, margin 9.761, better "gale"`
  })
}

test "exactly half of a storm falls short, and its shared cases still count" {
  with_server(() => {
    half = equator_entry("gale", "ida", lat: 0.1, rounds: 2)
    reply = play(storms, [half] + gale[1..] + breeze).get(gale_first)
    expect counts(reply, 0) == "12 hours: 22 cases, 2 skipped, 0 unobserved"
    expect reply.json_at("ranges.0.fell_short") == `{"gale":["ida"]}`
    expect lead(reply, 0)
      == `difference -28.304, won 22, lost 0, tied 0, margin 11.150, better null`

    expect counts(reply, 1) == "24 hours: 17 cases, 1 skipped, 6 unobserved"
    expect reply.json_at("ranges.1.fell_short") == `{}`
    expect lead(reply, 1)
      == `difference -28.780, won 17, lost 0, tied 0, margin 11.411, better "gale"`
  })
}

test "a lead that's only as large as its margin has no winner" {
  wanted = Wanted { model: "gale", against: "breeze" }
  expect verdict(wanted, each(-48, 0, 48), 48, Map()) is none
  expect verdict(wanted, 0, 0, Map()) is none
  expect verdict(wanted, -49, 48, Map()) == "gale" and verdict(wanted, 49, 48, Map()) == "breeze"
}

test "a sealed storm and a third model change nothing" {
  var plain = ""
  with_server(() => plain = play(storms, gale + breeze).get(gale_first).body)
  with_server(() => {
    others = [equator_entry("gale", "ora", lat: 3.0), equator_entry("guest", "pia", lat: 0.5)]

    ora = PastStorm { ..equator_storm("ora"), is_sealed: true }
    ana = play(storms + [equator_storm("pia"), ora], gale + breeze + others)
    expect ana.get(gale_first).body == plain
    expect ana.get("{gale_first}&storm=ora").json_at("ranges") == "[]"

    reply = ana.get("/head-to-head?model=gale&against=guest")
    expect counts(reply, 0) == "12 hours: 0 cases, 28 skipped, 0 unobserved"
    expect reply.json_at("ranges.0.storms") == "[]"
    expect reply.json_at("ranges.0.fell_short")
      == `{"gale":["pia"],"guest":["ida","joy","kay","lee","may","ned"]}`
    for measure in ["track_km", "wind_kt"] {
      expect reply.json_at("ranges.0.{measure}")
        == `{"difference":null,"won":0,"lost":0,"tied":0,"worst":[],"margin":null,"better":null}`
    }
  })
}

test "a head-to-head needs two different models that exist, and a caller who's admitted" {
  with_server(() => {
    ana = play(storms, gale + breeze)
    for query in [
      "model=gale",
      "against=breeze",
      "model=gale&against=gale",
      "model=nobody&against=nobody",
      "model=gale&against=breeze&model=breeze",
      "model=gale&against=breeze&model=gale",
      "model=gale&against=breeze&against=breeze",
      "model=gale&against=breeze&hours=0",
    ] {
      expect (query, ana.get("/head-to-head?{query}").status()) == (query, 400)
    }

    for query in [
      "model=gale&against=nobody",
      "model=nobody&against=breeze",
      "model=gale&against=breeze&storm=nowhere",
    ] {
      expect (query, ana.get("/head-to-head?{query}").status()) == (query, 404)
    }

    expect anonymous().get(gale_first).status() == 401
    expect join_as("wes", "waiting").client.get(gale_first).status() == 403
    expect scenes.signed_in("bo").get(gale_first).status() == 200
  })
}
