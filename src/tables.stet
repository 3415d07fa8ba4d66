// The route for the tables, which rank the models at each forecast range.
part proofs/tables

import json { Json }
import server/http { Request }
import server/verbs { Verbs }
import ./cases
import ./choice { Selection, chosen_rounds, required_storms }
import ./comparison { Comparison }
import ./habits { Habit }
import ./lineups
import ./proofs/rounding { is_rounded }
import ./queries
import ./ranges { Range }
import ./roles { Admitted }
import ./scoring { Kilometers, Miss }
import ./standings
import ./state { database, RoundKey, State }
import ./tally { Tally }
import ./tracks { Hours, Knots }

pub fn add_routes(edit router: http.Router<Text>) { router.read("GET /tables", show) }

pub data TablesReply is Json { models: List<Text>, tables: List<Table> }

// With no cases, there's no baseline and there are no rows.
pub data Table {
  hours: Int,
  cases: Int,
  cases_with_direction: Int,
  cases_skipped: Int,
  cases_unobserved: Int,
  skipped_by: Map<Text, Int>,
  left_out: Map<Text, List<Text>>,
  baseline: Means?,
  rows: List<Row>,
}

pub type Percent = Decimal(1)  // Its unit is a thousandth.

pub data Row {
  model: Text,
  rank: Int,
  wind_rank: Int,
  track_skill_percent: Percent?,
  wind_skill_percent: Percent?,
  habits: List<Habit>,
  means: Means,
}

pub data Means {
  track_km: Kilometers?,
  along_km: Kilometers?,
  cross_km: Kilometers?,
  wind_kt: Knots?,
  along_bias_km: Kilometers?,
  cross_bias_km: Kilometers?,
  wind_bias_kt: Knots?,
}

Table is Json { writes_null = true }
Row is Json { writes_null = true }
Means is Json { writes_null = true }

fn show(_: Admitted, request: Request, query: http.Later<Selection>) -> TablesReply {
  selection = queries.read_strictly(request, query)
  database.read(request, state => reply(state, selection))
}

pub fn reply(state: State, selection: Selection) -> TablesReply {
  claim succeeds
    == (selection.storms.all(id => state.storms.row(id) is not none)
      and selection.models.all(id => state.models.row(id) is not none))
  claim if succeeds { result.shows(standings.compile(state, selection)) }

  // However the tables are made, a model can't get a rank in them by sitting a storm out.
  claim if succeeds and selection.models.is_empty() {
    result.ranks_no_skipper(state, chosen_rounds(state, selection))
  }

  choice.check_known(state, selection)
  found = standings.compile(state, selection)
  spec compiled = found
  shown = TablesReply {
    models: found.models,
    tables: found.ranges.map(range => table_for(range, found.models)),
  }

  proof no_skipper_has_a_row(
    shown,
    compiled,
    state,
    selection.hours,
    chosen_rounds(state, selection),
    required_storms(state, selection),
  )
  shown
}

fn table_for(range: Range, all_models: [Text]) -> Table {
  proved require range.lineup.is_from(all_models) and all_models.all_distinct(id => id)
  claim result.cases == range.comparison.cases
  claim result.shows(range, all_models)

  models = range.lineup.models
  prove models.all_distinct(id => id)
  compared = range.comparison
  var skipped_by = Map<Text, Int>()
  for i, entrant in compared.entrants {
    invariant names_skippers(skipped_by, compared.entrants[..i], models[..i])

    if entrant.skipped > 0 { skipped_by[models[i]] = entrant.skipped }
  }

  Table {
    hours: range.hours,
    cases: compared.cases,
    cases_with_direction: compared.cases_with_direction,
    cases_skipped: compared.cases_skipped,
    cases_unobserved: range.cases_unobserved,
    skipped_by,
    left_out: range.lineup.shortfalls(all_models),
    baseline: if compared.cases > 0 { means_of(compared.baseline) } else { none },
    rows: if compared.cases > 0 { rows_for(compared, models) } else { [] },
  }
}

// Every model has the same cases, so their totals are in the same order as their exact means.
fn rows_for(compared: Comparison, models: [Text]) -> List<Row> {
  proved require compared.entrants.size == models.size
  claim are_rows_of(result, compared, models)

  tallies = compared.entrants.map(entrant => entrant.tally)
  ranks = comparison.ranks(tallies.map(totals => totals.distance.units))
  wind_ranks = comparison.ranks(tallies.map(totals => totals.wind.absolute.units))
  rows = List.filled_by(tallies.size, i => Row {
    model: models[i],
    rank: ranks[i],
    wind_rank: wind_ranks[i],
    track_skill_percent: skill(tallies[i].distance.units, compared.baseline.distance.units),
    wind_skill_percent: skill(
      tallies[i].wind.absolute.units,
      compared.baseline.wind.absolute.units,
    ),
    habits: habits.shown_by(tallies[i]),
    means: means_of(tallies[i]),
  })

  rows.sorted_by(row => row.rank)
}

// The share of the baseline's error that a model avoids. It's none if the baseline was perfect.
fn skill(total: Int, baseline_total: Int) -> Percent? {
  claim is_skill(result, total, baseline_total)

  if baseline_total > 0 {
    Percent.units(1000 * (baseline_total - total)).div(baseline_total, :half_even)
  } else {
    none
  }
}

fn means_of(totals: Tally) -> Means {
  claim result.are_of(totals.misses)

  Means {
    track_km: tally.mean(totals.distance, totals.cases),
    along_km: totals.along.mean_size(),
    cross_km: totals.cross.mean_size(),
    wind_kt: totals.wind.mean_size(),
    along_bias_km: totals.along.bias(),
    cross_bias_km: totals.cross.bias(),
    wind_bias_kt: totals.wind.bias(),
  }
}
