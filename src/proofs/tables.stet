// What each figure in a table has to be.
part of tables

pub spec fn TablesReply.shows(self, found: standings.Standings) -> Bool {
  @models == found.models
    and @tables.size == found.ranges.size
    and every k, table in @tables { table.shows(found.ranges[k], found.models) }
}

// Each model that has a row forecast more than half of every storm's scorable cases.
spec fn TablesReply.ranks_no_skipper(self, state: State, rounds: [RoundKey]) -> Bool {
  every table in @tables {
    Hours.of(table.hours) is some(hours) and every row in table.rows {
      every storm: Text {
        not cases.falls_short(
          state,
          row.model,
          hours,
          cases.scorable_in(state, @models, hours, rounds, storm),
        )
      }
    }
  }
}

proof fn no_skipper_has_a_row(
  shown: TablesReply,
  found: standings.Standings,
  state: State,
  chosen_hours: [Hours],
  rounds: [RoundKey],
  storms: [Text],
) {
  require shown.shows(found)
  require standings.are_ranges_of(found.ranges, state, found.models, chosen_hours, rounds, storms)

  claim if rounds.all(round => storms.has(round.0)) { shown.ranks_no_skipper(state, rounds) }

  prove every k, table in shown.tables {
    table.hours == found.ranges[k].hours
      and every row in table.rows { found.ranges[k].lineup.models.has(row.model) }
  }

  prove every range in found.ranges {
    every model in range.lineup.models {
      every storm: Text {
        if rounds.all(round => storms.has(round.0)) {
          not cases.falls_short(
            state,
            model,
            range.hours,
            cases.scorable_in(state, found.models, range.hours, rounds, storm),
          )
        }
      }
    }
  } by {
    if storms.has(storm) {
      standings.no_skipper_is_compared(state, found.models, rounds, storms, range, model, storm)
    }
  }
}

pub spec fn Table.shows(self, range: Range, all_models: [Text]) -> Bool {
  opaque

  models = range.lineup.models
  compared = range.comparison
  @hours == range.hours
    and @cases == compared.baseline.misses.size
    and @cases_with_direction == tally.along_meters(compared.baseline.misses).size
    and @cases_skipped == compared.cases_skipped
    and @cases_unobserved == range.cases_unobserved
    and names_skippers(@skipped_by, compared.entrants, models)
    and lineups.names_shortfalls(@left_out, range.lineup.short_in, all_models)
    and if @cases == 0 {
      @baseline is none and @rows.is_empty()
    } else {
      @baseline is some(means)
        and means.are_of(compared.baseline.misses)
        and are_rows_of(@rows, compared, models)
    }
}

spec fn names_skippers(
  skipped_by: Map<Text, Int>,
  entrants: [comparison.Entrant],
  models: [Text],
) -> Bool {
  entrants.size == models.size
    and (every model, _ in skipped_by { models.has(model) })
    and every i, entrant in entrants {
      skipped_by.get(models[i]) == if entrant.skipped > 0 { some(entrant.skipped) } else { none }
    }
}

// Each model has a row, no other has, and the best come first.
spec fn are_rows_of(rows: [Row], compared: Comparison, models: [Text]) -> Bool {
  rows.size == models.size
    and compared.entrants.size == models.size
    and (every row in rows { models.has(row.model) })
    and (every i, model in models {
      rows.any(row => row.model == model and row.shows(compared.entrants[i].tally, compared))
    })
    and every i in 1..rows.size { rows[i - 1].rank <= rows[i].rank }
}

spec fn Row.shows(self, own: Tally, compared: Comparison) -> Bool {
  opaque

  @means.are_of(own.misses)
    and @rank
      == 1 + compared.entrants.count(other => other.tally.distance.units < own.distance.units)
    and @wind_rank
      == 1 + compared.entrants.count(
        other => other.tally.wind.absolute.units < own.wind.absolute.units
      )
    and is_skill(@track_skill_percent, own.distance.units, compared.baseline.distance.units)
    and is_skill(
      @wind_skill_percent, own.wind.absolute.units, compared.baseline.wind.absolute.units,
    )
    and every habit: Habit { @habits.has(habit) == habits.has_habit(own.misses, habit) }
}

spec fn Means.are_of(self, misses: [Miss]) -> Bool {
  opaque

  (along, cross, wind) =
    (tally.along_meters(misses), tally.cross_meters(misses), tally.wind_tenths(misses))
  is_rounded(@track_km?.units, misses.sum(miss => miss.distance.units), misses.size)
    and is_rounded(@along_km?.units, along.sum(error => error.abs()), along.size)
    and is_rounded(@cross_km?.units, cross.sum(error => error.abs()), cross.size)
    and is_rounded(@wind_kt?.units, wind.sum(error => error.abs()), wind.size)
    and is_rounded(@along_bias_km?.units, along.sum(), along.size)
    and is_rounded(@cross_bias_km?.units, cross.sum(), cross.size)
    and is_rounded(@wind_bias_kt?.units, wind.sum(), wind.size)
}

spec fn is_skill(shown: Percent?, total: Int, baseline_total: Int) -> Bool {
  is_rounded(shown?.units, 1000 * (baseline_total - total), baseline_total)
}
