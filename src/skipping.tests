// What skipping does to the tables, in a trial of two storms along the equator.
import server/scenarios { Reply }
import ./helpers/scenes { with_server }
import ./helpers/trials { Entry, PastStorm, equator_entry, equator_storm, play }

with scenarios

const storms: List<PastStorm> = [equator_storm("ida"), equator_storm("joy")]

const breeze_ida = equator_entry("breeze", "ida", lat: 0.3)
const breeze_joy = equator_entry("breeze", "joy", lat: 0.3)
const gale_ida = equator_entry("gale", "ida", lat: 1.0)
const gale_joy = equator_entry("gale", "joy", lat: 0.1)
const everything: List<Entry> = [breeze_ida, breeze_joy, gale_ida, gale_joy]

// Returns a table's four counts, and each row's rank, model and mean track error.
fn summary(reply: Reply, table: Int) -> Text {
  at = "tables.{table}"
  rows = List.filled_by(reply.int_at("{at}.rows.size"), i => {
    row = "{at}.rows.{i}"
    "{reply.int_at("{row}.rank")} {reply.text_at("{row}.model")} "
      + reply.json_at("{row}.means.track_km")
  })

  "{reply.int_at("{at}.cases")} cases, {reply.int_at("{at}.cases_with_direction")} with direction, "
    + "{reply.int_at("{at}.cases_skipped")} skipped, "
    + "{reply.int_at("{at}.cases_unobserved")} unobserved: {rows.join(", ")}"
}

fn left_out(reply: Reply) -> List<Text> {
  List.filled_by(reply.int_at("tables.size"), table => reply.json_at("tables.{table}.left_out"))
}

const both_at_12 =
  "8 cases, 8 with direction, 0 skipped, 0 unobserved: 1 breeze 33.358, 2 gale 61.157"

const both_at_24 =
  "6 cases, 6 with direction, 0 skipped, 2 unobserved: 1 breeze 33.358, 2 gale 61.157"

const breeze_at_12 = "8 cases, 8 with direction, 0 skipped, 0 unobserved: 1 breeze 33.358"

test "breeze beats gale when both enter everything" {
  with_server(() => {
    reply = play(storms, everything).get("/tables")
    expect summary(reply, 0) == both_at_12 and summary(reply, 1) == both_at_24
    expect left_out(reply) == [`{}`, `{}`]
  })
}

test "a model that skips its bad storm has no rank, and its rival keeps every case" {
  with_server(() => {
    ana = play(storms, [breeze_ida, breeze_joy, gale_joy])
    reply = ana.get("/tables")
    expect summary(reply, 0) == breeze_at_12
    expect left_out(reply) == [`{"gale":["ida"]}`, `{"gale":["ida"]}`]
    expect reply.json_at("tables.0.skipped_by") == `{}`
    expect reply.json_at("models") == `["breeze","gale"]`

    named = ana.get("/tables?model=gale&model=breeze")
    expect summary(named, 0)
      == "4 cases, 4 with direction, 4 skipped, 0 unobserved: 1 gale 11.119, 2 breeze 33.358"
    expect left_out(named) == [`{}`, `{}`]
  })
}

test "a second model that enters only the good storm changes nobody's rank" {
  with_server(() => {
    ana = play(storms, everything + [equator_entry("gale2", "joy", lat: 0.5)])
    reply = ana.get("/tables")
    expect summary(reply, 0) == both_at_12 and summary(reply, 1) == both_at_24
    expect left_out(reply) == [`{"gale2":["ida"]}`, `{"gale2":["ida"]}`]

    joy = ana.get("/tables?storm=joy")
    expect summary(joy, 0)
      == "4 cases, 4 with direction, 0 skipped, 0 unobserved: "
        + "1 gale 11.119, 2 breeze 33.358, 3 gale2 55.597"
    expect left_out(joy) == [`{}`, `{}`]
  })
}

test "a model that skips under half of a storm is compared, and those cases count for nobody" {
  with_server(() => {
    partial = equator_entry("gale", "ida", lat: 1.0, rounds: 3)
    reply = play(storms, [breeze_ida, breeze_joy, partial, gale_joy]).get("/tables")
    expect summary(reply, 0)
      == "7 cases, 7 with direction, 1 skipped, 0 unobserved: 1 breeze 33.358, 2 gale 54.009"
    expect reply.json_at("tables.0.skipped_by") == `{"gale":1}`
    expect left_out(reply) == [`{}`, `{}`]
  })
}

test "exactly half is too few, and a round that can't be scored isn't held against a model" {
  with_server(() => {
    partial = equator_entry("gale", "ida", lat: 1.0, rounds: 2)
    reply = play(storms, [breeze_ida, breeze_joy, partial, gale_joy]).get("/tables")
    expect summary(reply, 0) == breeze_at_12
    expect summary(reply, 1)
      == "5 cases, 5 with direction, 1 skipped, 2 unobserved: 1 breeze 33.358, 2 gale 51.149"
    expect left_out(reply) == [`{"gale":["ida"]}`, `{}`]
  })
}

test "a model of short range is ranked there, and doesn't empty the longer tables" {
  with_server(() => {
    short = ["joy", "ida"].map(storm => equator_entry("short", storm, lat: 0.2, ranges: [12]))
    ana = play(storms, everything + short)
    reply = ana.get("/tables")
    expect summary(reply, 0)
      == "8 cases, 8 with direction, 0 skipped, 0 unobserved: "
        + "1 short 22.239, 2 breeze 33.358, 3 gale 61.157"
    expect summary(reply, 1) == both_at_24
    expect left_out(reply) == [`{}`, `{"short":["ida","joy"]}`]

    // Its storms are in order and come once, however they're asked for.
    filtered = ana.get("/tables?storm=joy&storm=ida&storm=joy&hours=24")
    expect filtered.json_at("tables") == "[{reply.json_at("tables.1")}]"
  })
}

test "a table that leaves every model out is still listed" {
  with_server(() => {
    reply = play(storms, [breeze_ida, gale_joy]).get("/tables")
    rest = `"cases":0,"cases_with_direction":0,"cases_skipped":0,"cases_unobserved":0,`
      + `"skipped_by":{},"left_out":{"breeze":["joy"],"gale":["ida"]},"baseline":null,"rows":[]`
    expect reply.json_at("tables") == "[\{\"hours\":12,{rest}},\{\"hours\":24,{rest}}]"
  })
}

test "a storm that only a guest entered leaves the others out, and naming them gets them back" {
  with_server(() => {
    guest = equator_entry("guest", "kay", lat: 0.5)
    ana = play(storms + [equator_storm("kay")], everything + [guest])
    expect left_out(ana.get("/tables?hours=12"))
      == [`{"breeze":["kay"],"gale":["kay"],"guest":["ida","joy"]}`]
    expect summary(ana.get("/tables?model=breeze&model=gale"), 0) == both_at_12
    expect summary(ana.get("/tables?storm=ida&storm=joy"), 0) == both_at_12
  })
}

test "a sealed storm, or one that nobody entered, leaves nobody out" {
  var plain = ""
  with_server(() => plain = play(storms, everything).get("/tables").body)
  with_server(() => {
    kay = PastStorm { ..equator_storm("kay"), is_sealed: true }
    entries = everything + [Entry { ..gale_joy, storm: "kay" }]
    ana = play(storms + [equator_storm("lee"), kay], entries)
    expect ana.get("/tables").body == plain
  })
}
