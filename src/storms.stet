// The routes for storms and their rounds.
import error
import json { Json }
import server/http { Created, Request, Response }
import server/verbs { Verbs }
import ./paging { Page, Wanted }
import ./roles { Admitted, Analyst }
import ./state { database, Round, Slug, Storm, StormName }

const max_rounds_per_storm = 1000

pub fn add_routes(edit router: http.Router<Text>) {
  router.read("GET /storms", list)
  router.write("POST /storms", create)
  router.read("GET /storms/:storm/rounds", list_rounds)
  router.write("PUT /storms/:storm/rounds/:start", set_round)
}

data StormReply is Json { id: Text, name: Text }

fn list(_: Admitted, request: Request, wanted: Wanted) -> Page<StormReply> {
  database.read(request, state => {
    paging.reply(state.storms.all()
      .page(wanted.from, wanted.limit, (id, storm) => { StormReply { id, name: storm.name } }))
  })
}

data NewStorm is Json { id: Slug, name: StormName }

fn create(analyst: Analyst, request: Request, new: NewStorm) -> Response {
  database.write(request, analyst.caller, (state, _) => {
    if state.storms.has(new.id) { fail error.conflict("a storm has that id", code: "taken") }
    state.storms.insert(new.id, Storm { name: new.name })
    Created(StormReply { id: new.id, name: new.name }).respond()
  })
}

data RoundReply is Json { start: Moment, cutoff: Moment }

fn list_rounds(_: Admitted, request: Request, storm: Str, wanted: Wanted) -> Page<RoundReply> {
  database.read(request, state => {
    if not state.storms.has(storm) { fail error.not_found() }
    rounds = state.rounds.all().under(storm)
    paging.reply(rounds.page(wanted.from, wanted.limit, ((_, start), round) => {
      RoundReply { start, cutoff: round.cutoff }
    }))
  })
}

data NewRound is Json { cutoff: Moment }

// Adds a round, or moves a cutoff that hasn't passed.
fn set_round(
  analyst: Analyst,
  request: Request,
  storm: Str,
  start: Moment,
  new: NewRound,
) -> Response {
  database.write(request, analyst.caller, (state, tx) => {
    if not state.storms.has(storm) { fail error.not_found() }
    if state.rounds.get((storm, start)) is some(round) {
      round.check_open(tx.now)
    } else if state.rounds.count_under(storm) >= max_rounds_per_storm {
      fail error.conflict("a storm has at most 1,000 rounds", code: "too_many_rounds")
    }

    error.check(tx.now < new.cutoff, "a cutoff has to be in the future", code: "cutoff_in_past")
    state.rounds.put((storm, start), Round { cutoff: new.cutoff })
    http.json_of(200, RoundReply { start, cutoff: new.cutoff })
  })
}
