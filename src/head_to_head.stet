// The route that compares two models case by case, and says whether a lead is more than chance.
part proofs/head_to_head, proofs/outsiders, proofs/swapping, proofs/verdicts

import error
import json { Json }
import server/http { Request }
import server/verbs { Verbs }
import ./cases
import ./choice { Selection, chosen_rounds, chosen_storms, is_chosen_range }
import ./differences { Pair, SharedCase, count_in, total_in, total_of }
import ./duels { Duel, StormTotals }
import ./lineups { Turnout }
import ./margins { Evidence, square }
import ./proofs/rounding { a_mean_has_one_value, is_rounded }
import ./queries
import ./ranges { Range }
import ./roles { Admitted }
import ./scorecard { Difference, Scorecard }
import ./scoring { Kilometers }
import ./standings { Standings }
import ./state { database, RoundKey, State }
import ./tables
import ./tally
import ./tracks { Hours, Knots }

pub fn add_routes(edit router: http.Router<Text>) { router.read("GET /head-to-head", show) }

pub data Wanted is http.Query {
  model: Text,
  against: Text,
  storm: List<Text> = [],
  hours: List<Hours> = [],
}

// What the table that names both models is asked for.
pub fn Wanted.selection(self) -> Selection {
  Selection { storms: @storm, models: [@model, @against], hours: @hours }
}

pub data HeadToHead is Json { model: Text, against: Text, ranges: List<RangeReply> }

pub data RangeReply {
  hours: Int,
  cases: Int,
  cases_skipped: Int,
  cases_unobserved: Int,
  storms: List<StormReply>,
  fell_short: Map<Text, List<Text>>,
  track_km: Lead<Kilometers>,
  wind_kt: Lead<Knots>,
}

// One storm's mean differences.
pub data StormReply { storm: Text, cases: Int, track_km: Kilometers, wind_kt: Knots }

pub data Lead<D: Decimal> {
  difference: D?,
  won: Int,
  lost: Int,
  tied: Int,
  worst: List<Difference<D>>,
  margin: D?,
  better: Text?,
}

pub Lead<D: Decimal + Json> is Json { writes_null = true }

fn show(_: Admitted, request: Request, query: http.Later<Wanted>) -> HeadToHead {
  wanted = queries.read_strictly(request, query)
  database.read(request, state => reply(state, wanted))
}

pub fn reply(state: State, wanted: Wanted) -> HeadToHead {
  claim succeeds
    == (wanted.model != wanted.against
      and wanted.storm.all(id => state.storms.row(id) is not none)
      and state.models.row(wanted.model) is not none
      and state.models.row(wanted.against) is not none)
  claim if succeeds { result.shows(sources_of(state, wanted)) }

  if wanted.model == wanted.against { fail error.bad_request("model and against must differ") }
  choice.check_known(state, wanted.selection())
  sources = sources_of(state, wanted)
  HeadToHead {
    model: wanted.model,
    against: wanted.against,
    ranges: sources.named.ranges.map(range => {
      fell_short = sources.turnout.lineup_at(range.hours).shortfalls(sources.named.models)
      describe(wanted, range, sources.by_hours.get(range.hours) else Duel(), fell_short)
    }),
  }
}

// All that a head-to-head is made from. `named` is what the table that names both models shows.
type Sources {
  state: ProofOnly<State>,
  wanted: Wanted,
  rounds: List<RoundKey>,
  named: Standings,
  turnout: Turnout,
  by_hours: Map<Hours, Duel>,
}
  claim @named.models.strictly_sorted((a, b) => a < b)
  claim @wanted.pair_in(@state).is_just(@named.models)
  claim @rounds.all_distinct(round => round) and @rounds.all(round => @turnout.storms.has(round.0))
  claim standings.are_ranges_of(@named.ranges, @state, @named.models, @wanted.hours, @rounds, [])
  claim lineups.is_turnout(@turnout, @state, @named.models, @wanted.hours, @rounds)
  claim duels.are_duels_of(@by_hours, @wanted.pair_in(@state), @wanted.hours, @rounds)

fn sources_of(state: State, wanted: Wanted) -> Sources {
  claim identical(result.state, state) and result.wanted == wanted
  claim result.rounds == chosen_rounds(state, wanted.selection())
  claim result.turnout.storms == chosen_storms(state, wanted.selection())
  claim identical(result.named, standings.compile(state, wanted.selection()))

  selection = wanted.selection()
  named = standings.compile(state, selection)
  rounds = chosen_rounds(state, selection)
  storms = chosen_storms(state, selection)
  Sources {
    state: proof_only(state),
    wanted,
    turnout: lineups.turnout_of(state, named.models, wanted.hours, rounds, storms),
    by_hours: duels.duels_of(state, wanted.model, wanted.against, wanted.hours, rounds),
    named,
    rounds,
  }
}

fn describe(
  wanted: Wanted,
  range: Range,
  duel: Duel,
  take fell_short: Map<Text, List<Text>>,
) -> RangeReply {
  claim result.has_counts_of(range) and identical(result.fell_short, old fell_short)
  claim result.has_figures_of(wanted, duel.track.added, duel.wind.added)

  storms = duel.storms()
  by_track = storms.map(totals => Evidence { cases: totals.cases, total: totals.track.units })
  by_wind = storms.map(totals => Evidence { cases: totals.cases, total: totals.wind.units })
  track_km = lead_of(wanted, duel.track, by_track, fell_short)
  wind_kt = lead_of(wanted, duel.wind, by_wind, fell_short)
  listed = storms.map(totals => describe_storm(totals))
  proof the_evidence_is_the_storms(by_track, listed, duel.track.added)
  proof the_evidence_is_the_storms(by_wind, listed, duel.wind.added)
  RangeReply {
    hours: range.hours,
    cases: range.comparison.cases,
    cases_skipped: range.comparison.cases_skipped,
    cases_unobserved: range.cases_unobserved,
    storms: listed,
    fell_short,
    track_km,
    wind_kt,
  }
}

fn describe_storm(totals: StormTotals) -> StormReply {
  claim result.storm == totals.storm and result.cases == totals.cases
  claim is_rounded(result.track_km.units, totals.track.units, totals.cases)
  claim is_rounded(result.wind_kt.units, totals.wind.units, totals.cases)

  StormReply {
    storm: totals.storm,
    cases: totals.cases,
    track_km: totals.track.div(totals.cases, :half_even),
    wind_kt: totals.wind.div(totals.cases, :half_even),
  }
}

fn lead_of<D: Decimal>(
  wanted: Wanted,
  card: Scorecard<D>,
  storms: [Evidence],
  fell_short: Map<Text, List<Text>>,
) -> Lead<D> {
  claim result.counts(card.added)
  claim margins.is_margin(
    result.margin?.units,
    storms.size,
    storms.sum(storm => storm.cases),
    margins.spread_of(storms),
  )
  claim result.has_verdict(wanted, fell_short)

  difference = tally.mean(card.total, card.won + card.lost + card.tied)
  margin = margins.margin_of(storms)
  Lead {
    difference,
    won: card.won,
    lost: card.lost,
    tied: card.tied,
    worst: card.worst,
    margin: margin.map(units => D.units(units)),
    better: verdict(wanted, difference?.units, margin, fell_short),
  }
}

// This takes the figures as they're shown, so that a reader can check it.
fn verdict(
  wanted: Wanted,
  difference: Int?,
  margin: Int?,
  fell_short: Map<Text, List<Text>>,
) -> Text? {
  lead = try difference
  if lead.abs() <= try margin { return none }
  ahead = if lead < 0 { wanted.model } else { wanted.against }
  if fell_short.has(ahead) { none } else { ahead }
}
