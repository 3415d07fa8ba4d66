// Checks which models the default tables compare against a plain count, on drawn seasons.
import ./choice { Selection }
import ./globe { Latitude }
import ./helpers/fixtures { fix_at }
import ./helpers/seasons { aheads, has_fix_or_short_gap, stored_season }
import ./state { State }
import ./tables { Table }

// There are three storms and three models. Time goes in steps of six hours, and a storm's rounds
// start at steps 1 to 4. A forecast is for one or two steps ahead.
type Few = Int where 0 <= it <= 2
type Ahead = Int where 1 <= it <= 2
type Step = Int where 0 <= it <= 6

const few: List<Int> = [0, 1, 2]
const starts: List<Int> = [1, 2, 3, 4]

// Some rounds of a storm that weren't forecast. A model or a range that's none means all of them.
data Skip { storm: Few, model: Few?, ahead: Ahead?, is_entered: [Bool; 4] }
type Skips = List<Skip> where it.size <= 8
type Gaps = List<(Few, Step)> where it.size <= 4

// Every model forecasts every case, and every step is observed, apart from these. `named` has the
// storms in the query.
data Season { skips: Skips, unobserved: Gaps, sealed: Few?, named: List<Few> }

fn Season.has_forecast(self, storm: Int, model: Int, start: Int, ahead: Int) -> Bool {
  not @skips.any(skip => {
    skip.storm == storm
      and (skip.model else model) == model
      and (skip.ahead else ahead) == ahead
      and not skip.is_entered[start - 1]
  })
}

fn Season.observed_steps(self, storm: Int) -> List<Int> {
  List.filled_by(7, step => step).filter(step => not @unobserved.any(gap => gap == (storm, step)))
}

fn Season.stored(self) -> State {
  stored_season(
    storms: few.size,
    models: few.size,
    starts: starts,
    sealed: @sealed,
    predicted: (storm, model, start, ahead) => {
      if not @has_forecast(storm, model, start, ahead) { return none }

      // Each forecast has a miss of its own, so a table shows which ones went into it.
      fix_at(Latitude.units(10_000 * model + 1000 * storm + 100 * start), 0)
    },
    observed: storm => @observed_steps(storm).map(step => (step, fix_at(0, 0))),
  )
}

fn Season.chosen_storms(self) -> List<Int> {
  few.filter(storm => @sealed != storm and (@named.is_empty() or @named.any(it => it == storm)))
}

fn Season.has_entered(self, model: Int, ahead: Int) -> Bool {
  @chosen_storms().any(storm => starts.any(start => @has_forecast(storm, model, start, ahead)))
}

fn Season.short_storms(self, model: Int, ahead: Int) -> List<Int> {
  @chosen_storms().filter(storm => {
    seen = @observed_steps(storm)
    scorable = starts.filter(start => {
      seen.has(start)
        and has_fix_or_short_gap(seen, start + ahead)
        and seen.any(step => step < start)
        and few.any(anyone => @has_forecast(storm, anyone, start, ahead))
    })

    entered = scorable.count(start => @has_forecast(storm, model, start, ahead))
    not scorable.is_empty() and entered <= scorable.size - entered
  })
}

test "a default table is that of just the models that forecast most of every storm" (
  season: Season,
) {
  stored = season.stored()
  storms = season.named.map(storm => "s{storm}")
  reply = tables.reply(stored, Selection { storms })
  models = few.filter(model => aheads.any(ahead => season.has_entered(model, ahead)))
  forecast = aheads.filter(ahead => models.any(model => season.has_entered(model, ahead)))
  expect reply.models == models.map(model => "m{model}")
  expect reply.tables.map(table => table.hours) == forecast.map(ahead => 6 * ahead)

  for i, ahead in forecast {
    table = reply.tables[i]
    compared = models.filter(model => season.short_storms(model, ahead).is_empty())
    left_out = models.filter(model => not compared.has(model))
    expect table.left_out == Map.of(left_out, model => {
      ("m{model}", season.short_storms(model, ahead).map(storm => "s{storm}"))
    })

    if compared.is_empty() {
      expect table.cases == 0 and table.cases_with_direction == 0
      expect table.cases_skipped == 0 and table.cases_unobserved == 0
      expect table.skipped_by.is_empty() and table.baseline is none and table.rows.is_empty()
    } else {
      named = Selection { storms, models: compared.map(model => "m{model}"), hours: [6 * ahead] }
      expect tables.reply(stored, named).tables == [Table { ..table, left_out: Map() }]
    }
  }
}
