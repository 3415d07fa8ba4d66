// The route that compares two models case by case, and says whether a lead is more than chance.
import error
import json { Json }
import server/http { Request }
import server/verbs { Verbs }
import ./choice { Selection, chosen_rounds, chosen_storms }
import ./duels { Duel, StormTotals }
import ./ranges { Range }
import ./roles { Admitted }
import ./scorecard { Difference, Scorecard }
import ./scoring { Kilometers }
import ./standings
import ./state { database, State }
import ./tally
import ./tracks { Hours, Knots }

pub fn add_routes(edit router: http.Router<Text>) { router.read("GET /head-to-head", show) }

pub data Wanted is http.Query {
  model: Text,
  against: Text,
  storm: List<Text> = [],
  hours: List<Hours> = [],
}

// What the table that names both models is asked for.
pub fn Wanted.selection(self) -> Selection {
  Selection { storms: @storm, models: [@model, @against], hours: @hours }
}

pub data HeadToHead is Json { model: Text, against: Text, ranges: List<RangeReply> }

pub data RangeReply {
  hours: Int,
  cases: Int,
  cases_skipped: Int,
  cases_unobserved: Int,
  storms: List<StormReply>,
  fell_short: Map<Text, List<Text>>,
  track_km: Lead<Kilometers>,
  wind_kt: Lead<Knots>,
}

// One storm's mean differences.
pub data StormReply { storm: Text, cases: Int, track_km: Kilometers, wind_kt: Knots }

pub data Lead<D: Decimal> {
  difference: D?,
  won: Int,
  lost: Int,
  tied: Int,
  worst: List<Difference<D>>,
}

pub Lead<D: Decimal + Json> is Json { writes_null = true }

fn show(_: Admitted, request: Request, wanted: Wanted) -> HeadToHead {
  database.read(request, state => reply(state, wanted))
}

pub fn reply(state: State, wanted: Wanted) -> HeadToHead {
  if wanted.model == wanted.against { fail error.bad_request("model and against must differ") }
  selection = wanted.selection()
  choice.check_known(state, selection)
  found = standings.compile(state, selection)
  rounds = chosen_rounds(state, selection)
  storms = chosen_storms(state, selection)
  turnout = standings.turnout_of(state, found.models, wanted.hours, rounds, storms)
  by_hours = duels.duels_of(state, wanted.model, wanted.against, wanted.hours, rounds)
  HeadToHead {
    model: wanted.model,
    against: wanted.against,
    ranges: found.ranges.map(range => {
      fell_short = turnout.lineup_at(range.hours).shortfalls(found.models)
      describe(range, by_hours.get(range.hours) else Duel(), fell_short)
    }),
  }
}

fn describe(range: Range, duel: Duel, take fell_short: Map<Text, List<Text>>) -> RangeReply {
  storms = duel.storms()
  RangeReply {
    hours: range.hours,
    cases: range.comparison.cases,
    cases_skipped: range.comparison.cases_skipped,
    cases_unobserved: range.cases_unobserved,
    storms: storms.map(totals => describe_storm(totals)),
    fell_short,
    track_km: lead_of(duel.track),
    wind_kt: lead_of(duel.wind),
  }
}

fn describe_storm(totals: StormTotals) -> StormReply {
  StormReply {
    storm: totals.storm,
    cases: totals.cases,
    track_km: totals.track.div(totals.cases, :half_even),
    wind_kt: totals.wind.div(totals.cases, :half_even),
  }
}

fn lead_of<D: Decimal>(card: Scorecard<D>) -> Lead<D> {
  Lead {
    difference: tally.mean(card.total, card.won + card.lost + card.tied),
    won: card.won,
    lost: card.lost,
    tied: card.tied,
    worst: card.worst,
  }
}
