// The route that compares two models case by case, and says whether a lead is more than chance.
import error
import json { Json }
import server/http { Request }
import server/verbs { Verbs }
import ./choice { Selection }
import ./ranges { Range }
import ./roles { Admitted }
import ./standings
import ./state { database, State }
import ./tracks { Hours }

pub fn add_routes(edit router: http.Router<Text>) { router.read("GET /head-to-head", show) }

pub data Wanted is http.Query {
  model: Text,
  against: Text,
  storm: List<Text> = [],
  hours: List<Hours> = [],
}

// What the table that names both models is asked for.
pub fn Wanted.selection(self) -> Selection {
  Selection { storms: @storm, models: [@model, @against], hours: @hours }
}

pub data HeadToHead is Json { model: Text, against: Text, ranges: List<RangeReply> }

pub data RangeReply { hours: Int, cases: Int, cases_skipped: Int, cases_unobserved: Int }

fn show(_: Admitted, request: Request, wanted: Wanted) -> HeadToHead {
  database.read(request, state => reply(state, wanted))
}

pub fn reply(state: State, wanted: Wanted) -> HeadToHead {
  if wanted.model == wanted.against { fail error.bad_request("model and against must differ") }
  selection = wanted.selection()
  choice.check_known(state, selection)
  found = standings.compile(state, selection)
  HeadToHead {
    model: wanted.model,
    against: wanted.against,
    ranges: found.ranges.map(range => describe(range)),
  }
}

fn describe(range: Range) -> RangeReply {
  RangeReply {
    hours: range.hours,
    cases: range.comparison.cases,
    cases_skipped: range.comparison.cases_skipped,
    cases_unobserved: range.cases_unobserved,
  }
}
