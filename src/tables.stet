// The route for the tables, which rank the models at each forecast range.
import error
import json { Json }
import server/http { Request }
import server/verbs { Verbs }
import ./choice { Selection }
import ./comparison { Comparison }
import ./habits { Habit }
import ./ranges { Range }
import ./roles { Admitted }
import ./scoring { Kilometers }
import ./standings
import ./state { database }
import ./tally { Tally }
import ./tracks { Hours, Knots }

pub fn add_routes(edit router: http.Router<Text>) { router.read("GET /tables", show) }

data Wanted is http.Query {
  storm: List<Text> = [],
  model: List<Text> = [],
  hours: List<Hours> = [],
}

data TablesReply is Json { models: List<Text>, tables: List<Table> }

// With no cases, there's no baseline and there are no rows.
data Table {
  hours: Int,
  cases: Int,
  cases_with_direction: Int,
  cases_skipped: Int,
  cases_unobserved: Int,
  skipped_by: Map<Text, Int>,
  baseline: Means?,
  rows: List<Row>,
}

type Percent = Decimal(1)

data Row {
  model: Text,
  rank: Int,
  wind_rank: Int,
  track_skill_percent: Percent?,
  wind_skill_percent: Percent?,
  habits: List<Habit>,
  means: Means,
}

data Means {
  track_km: Kilometers?,
  along_km: Kilometers?,
  cross_km: Kilometers?,
  wind_kt: Knots?,
  along_bias_km: Kilometers?,
  cross_bias_km: Kilometers?,
  wind_bias_kt: Knots?,
}

Table is Json { writes_null = true }
Row is Json { writes_null = true }
Means is Json { writes_null = true }

fn show(_: Admitted, request: Request, wanted: Wanted) -> TablesReply {
  database.read(request, state => {
    if not wanted.storm.all(id => state.storms.has(id)) { fail error.not_found("no such storm") }
    if not wanted.model.all(id => state.models.has(id)) { fail error.not_found("no such model") }
    selection = Selection { storms: wanted.storm, models: wanted.model, hours: wanted.hours }
    found = standings.compile(state, selection)
    TablesReply {
      models: found.models,
      tables: found.ranges.map(range => table_for(range, found.models)),
    }
  })
}

fn table_for(range: Range, models: [Text]) -> Table {
  claim result.cases == range.comparison.cases

  compared = range.comparison
  var skipped_by = Map<Text, Int>()
  for i, entrant in compared.entrants {
    if entrant.skipped > 0 { skipped_by[models[i]] = entrant.skipped }
  }

  Table {
    hours: range.hours,
    cases: compared.cases,
    cases_with_direction: compared.cases_with_direction,
    cases_skipped: compared.cases_skipped,
    cases_unobserved: range.cases_unobserved,
    skipped_by,
    baseline: if compared.cases > 0 { means_of(compared.baseline) } else { none },
    rows: if compared.cases > 0 { rows_for(compared, models) } else { [] },
  }
}

// Every model has the same cases, so their totals are in the same order as their exact means.
fn rows_for(compared: Comparison, models: [Text]) -> List<Row> {
  tallies = compared.entrants.map(entrant => entrant.tally)
  ranks = comparison.ranks(tallies.map(totals => totals.distance.units))
  wind_ranks = comparison.ranks(tallies.map(totals => totals.wind.absolute.units))
  rows = List.filled_by(tallies.size, i => Row {
    model: models[i],
    rank: ranks[i],
    wind_rank: wind_ranks[i],
    track_skill_percent: skill(tallies[i].distance.units, compared.baseline.distance.units),
    wind_skill_percent: skill(
      tallies[i].wind.absolute.units,
      compared.baseline.wind.absolute.units,
    ),
    habits: habits.shown_by(tallies[i]),
    means: means_of(tallies[i]),
  })

  rows.sorted_by(row => row.rank)
}

// The share of the baseline's error that a model avoids. It's none if the baseline was perfect.
fn skill(total: Int, baseline_total: Int) -> Percent? {
  if baseline_total == 0 { return none }
  Percent.from_ratio(100 * (baseline_total - total), baseline_total, :half_even)
    else panic("no store holds enough cases to overflow this")
}

fn means_of(totals: Tally) -> Means {
  Means {
    track_km: tally.mean(totals.distance, totals.cases),
    along_km: totals.along.mean_size(),
    cross_km: totals.cross.mean_size(),
    wind_kt: totals.wind.mean_size(),
    along_bias_km: totals.along.bias(),
    cross_bias_km: totals.cross.bias(),
    wind_bias_kt: totals.wind.bias(),
  }
}
