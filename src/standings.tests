// Checks the search for cases against a plain one, which is written from the spec's words.
import ./globe { Degrees, Position }
import ./helpers/seasons { has_fix_or_short_gap, stored_season }

// There are few of each, so that forecasts often share a case. Time goes in steps of six hours.
type Few = Int where 0 <= it <= 1
type Step = Int where 0 <= it <= 5

// Every model forecasts every case, and every step is observed, apart from these.
data Skip { storm: Few, round: Few, model: Few, range: Few }
data Season { skips: List<Skip>, unobserved: [Step?; 2], sealed: Few?, places: [Fix; 7] }

fn range_hours(range: Int) -> Hours { 6 * (1 + range) }

fn Season.has_forecast(self, storm: Int, round: Int, model: Int, range: Int) -> Bool {
  not @skips.has(Skip { storm, round, model, range })
}

fn Season.predicted(self, storm: Int, round: Int, model: Int, range: Int) -> Fix {
  @places[(storm + 2 * round + 3 * model + 5 * range) % 7]
}

fn Season.observed(self, storm: Int, step: Int) -> Fix { @places[storm + step] }

fn Season.observed_steps(self) -> List<Int> {
  [0, 1, 2, 3, 4].filter(step => @unobserved.all(missing => missing != step))
}

// Rounds a half to the even number.
fn half_of(change: Int) -> Int {
  down = change.floor_div(2)
  if change % 2 != 0 and down % 2 != 0 { down + 1 } else { down }
}

// A step with no fix is halfway between the two beside it.
fn Season.position(self, storm: Int, step: Int) -> Position {
  if @observed_steps().has(step) { return @observed(storm, step).position }
  (from, to) = (@observed(storm, step - 1).position, @observed(storm, step + 1).position)
  var east = to.lon.units - from.lon.units
  if east > 1_800_000 { east -= 3_600_000 }
  if east <= -1_800_000 { east += 3_600_000 }
  Position {
    lat: Degrees.units(from.lat.units + half_of(to.lat.units - from.lat.units)),
    lon: globe.meridian(Degrees.units(from.lon.units + half_of(east))),
  }
}

fn Season.stored(self) -> State {
  stored_season(
    storms: 2,
    models: 2,
    starts: [1, 2],
    sealed: @sealed,
    predicted: (storm, model, start, ahead) => {
      (round, range) = (start - 1, ahead - 1)
      if not @has_forecast(storm, round, model, range) { return none }
      @predicted(storm, round, model, range)
    },
    observed: storm => @observed_steps().map(step => (step, @observed(storm, step))),
  )
}

const all_rounds: List<(Int, Int)> = [(0, 0), (0, 1), (1, 0), (1, 1)]

fn Season.can_score(self, round: Int, range: Int) -> Bool {
  (start, seen) = (round + 1, @observed_steps())
  has_motion = seen.any(step => step < start)
  has_motion and seen.has(start) and has_fix_or_short_gap(seen, start + range + 1)
}

// The storms and rounds that both models forecast at this range, and that the track can score.
fn Season.shared_cases(self, range: Int) -> List<(Int, Int)> {
  all_rounds.filter(((storm, round)) => {
    @sealed != storm
      and @can_score(round, range)
      and [0, 1].all(model => @has_forecast(storm, round, model, range))
  })
}

test "each table has exactly the cases that both models forecast" (season: Season) {
  found = compile(season.stored(), Selection { models: ["m1", "m0"] })
  for range in 0..2 {
    cases = season.shared_cases(range)
    listed = found.ranges.first_where(it => it.hours == range_hours(range))
    expect (listed?.comparison.cases else 0) == cases.size
    compared = listed?.comparison else continue

    for model in 0..2 {
      meters = cases.sum(((storm, round)) => {
        observed = season.position(storm, round + range + 2)
        observed.course_to(season.predicted(storm, round, model, range).position).meters
      })

      total = F64(compared.entrants[model].tally.distance) * 1000.0
      expect total.is_near(meters, 0.501 * F64(cases.size))  // Each miss is rounded to a meter.
    }
  }
}

test "each case that isn't scored is counted once, with its reason" (season: Season) {
  found = compile(season.stored(), Selection { models: ["m1", "m0"], storms: ["s1", "s0", "s1"] })
  for range in 0..2 {
    var unobserved = 0, skipped = 0, skipped_by = [0, 0]
    for (storm, round) in all_rounds {
      absent = [0, 1].filter(model => not season.has_forecast(storm, round, model, range))
      if season.sealed == storm or absent.size == 2 { continue }
      if not season.can_score(round, range) {
        unobserved += 1
      } else if absent.first() is some(model) {
        skipped += 1
        skipped_by[model] += 1
      }
    }

    listed = found.ranges.first_where(it => it.hours == range_hours(range))
    expect (listed is none) == (unobserved + skipped + season.shared_cases(range).size == 0)
    counted = listed else continue
    expect counted.cases_unobserved == unobserved and counted.comparison.cases_skipped == skipped
    expect counted.comparison.entrants.map(entrant => entrant.skipped) == skipped_by
  }
}
