// The routes for storms, their rounds and their observed tracks.
import error
import json { Json }
import server/http { Created, Request, Response }
import server/verbs { Verbs }
import ./paging { Page, Wanted }
import ./roles { Admitted, Analyst }
import ./state { database, Round, Slug, State, Storm, StormName }
import ./wire { SentTime, SentTrack, TrackReply }

const max_rounds_per_storm = 1000

pub fn add_routes(edit router: http.Router<Text>) {
  router.read("GET /storms", list)
  router.write("POST /storms", create)
  router.read("GET /storms/:storm/rounds", list_rounds)
  router.write("PUT /storms/:storm/rounds/:start", set_round)
  router.read("GET /storms/:storm/track", show_track)
  router.write("PUT /storms/:storm/track", post_track)
}

data StormReply is Json { id: Text, name: Text, opened: Bool }

fn list(_: Admitted, request: Request, wanted: Wanted) -> Page<StormReply> {
  database.read(request, state => {
    paging.reply(state.storms.all().page(wanted.from, wanted.limit, (id, storm) => {
      StormReply { id, name: storm.name, opened: state.tracks.has(id) }
    }))
  })
}

data NewStorm is Json { id: Slug, name: StormName }

fn create(analyst: Analyst, request: Request, new: NewStorm) -> Response {
  database.write(request, analyst.caller, (state, tx) => {
    roles.check_analyst(tx)
    if state.storms.has(new.id) { fail error.conflict("a storm has that id", code: "taken") }
    state.storms.insert(new.id, Storm { name: new.name })
    Created(StormReply { id: new.id, name: new.name, opened: false }).respond()
  })
}

data RoundReply is Json { start: Moment, cutoff: Moment }

fn list_rounds(_: Admitted, request: Request, storm: Str, wanted: Wanted) -> Page<RoundReply> {
  database.read(request, state => {
    if not state.storms.has(storm) { fail error.not_found() }
    rounds = state.rounds.all().under(storm)
    paging.reply(rounds.page(wanted.from, wanted.limit, ((_, start), round) => {
      RoundReply { start, cutoff: round.cutoff }
    }))
  })
}

data NewRound is Json { cutoff: SentTime }

// Adds a round, or moves a cutoff that hasn't passed.
fn set_round(
  analyst: Analyst,
  request: Request,
  storm: Str,
  start: SentTime,
  new: NewRound,
) -> Response {
  database.write(request, analyst.caller, (state, tx) => {
    state.check_judge(tx, storm)
    state.check_not_opened(storm)
    if state.rounds.get((storm, start)) is some(round) {
      round.check_open(tx.now)
    } else if state.rounds.count_under(storm) >= max_rounds_per_storm {
      fail error.conflict("a storm has at most 1,000 rounds", code: "too_many_rounds")
    }

    error.check(tx.now < new.cutoff, "a cutoff has to be in the future", code: "cutoff_in_past")
    state.rounds.put((storm, start), Round { cutoff: new.cutoff })
    http.json_of(200, RoundReply { start, cutoff: new.cutoff })
  })
}

fn show_track(_: Admitted, request: Request, storm: Str) -> TrackReply {
  database.read(request, state => wire.describe_track(error.found(state.tracks.get(storm))))
}

// Opens the storm's forecasts for good, or corrects a track that was already posted.
fn post_track(analyst: Analyst, request: Request, storm: Str, sent: SentTrack) -> Response {
  claim before State.put_track(_, _, _, drop_fixes) { drop_fixes == sent.drop_fixes }

  track = sent.read()
  database.write(request, analyst.caller, (state, tx) => {
    state.check_judge(tx, storm)
    rounds = state.rounds.all().under(storm).values()
    if not state.tracks.has(storm) and rounds.any(round => round.is_open(tx.now)) {
      fail error.conflict("a round's cutoff hasn't passed yet", code: "round_open")
    }

    has_happened = track.fixes.all(seen => seen.time <= tx.now)
    error.check(has_happened, "an observed fix can't be in the future", code: "fix_in_future")
    state.put_track(storm, track, sent.drop_fixes)
    http.json_of(200, wire.describe_track(track))
  })
}
