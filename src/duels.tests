// Checks head-to-heads against a plain calculation from README.md's words, on drawn seasons.
import ./choice { Selection }
import ./globe { Latitude }
import ./head_to_head { Lead, RangeReply, Wanted }
import ./helpers/fixtures { at_hour, fix_at }
import ./helpers/seasons { has_fix_or_short_gap, stored_season }
import ./tables
import ./tracks { Fix }

// There are seven storms, which stand still, and three models. Time goes in steps of six hours, and
// a storm's rounds start at steps 1 to 4. A forecast is for one or two steps ahead.
type StormNumber = Int where 0 <= it <= 6
type Few = Int where 0 <= it <= 2
type Ahead = Int where 1 <= it <= 2
type Step = Int where 0 <= it <= 6
type Off = Int where -3 <= it <= 3

const starts: List<Int> = [1, 2, 3, 4]

// Some rounds of a storm that a model didn't forecast. A range that's none means both.
data Skip { storm: StormNumber, model: Few, ahead: Ahead?, is_entered: [Bool; 4] }
type Skips = List<Skip> where it.size <= 5
type Gaps = List<(StormNumber, Step)> where it.size <= 4

// Every model forecasts every case, and every step is observed, apart from these. Each error is one
// of `noise`, plus its model's bias. `unnamed` is a storm that `storm=` doesn't name.
data Season {
  skips: Skips,
  unobserved: Gaps,
  sealed: StormNumber?,
  unnamed: StormNumber?,
  noise: [Off; 11],
  biases: [Off; 3],
}

fn observed() -> Fix { fix_at(0, 0) }

fn Season.predicted(self, storm: Int, model: Int, start: Int, ahead: Int) -> Fix? {
  is_skipped = @skips.any(skip => {
    (skip.storm, skip.model) == (storm, model)
      and (skip.ahead else ahead) == ahead
      and not skip.is_entered[start - 1]
  })

  if is_skipped { return none }
  off = @biases[model] + @noise[(4 * storm + 5 * model + start + 7 * ahead) % 11]
  fix_at(Latitude.units(1000 * off), 0, Knots.units(500 + 7 * (off + @biases[model])))
}

fn Season.observed_steps(self, storm: Int) -> List<Int> {
  List.filled_by(7, step => step).filter(step => not @unobserved.any(gap => gap == (storm, step)))
}

// Without `has_others`, there's no third model and no sealed forecast.
fn Season.stored(self, has_others: Bool = true) -> State {
  stored_season(
    storms: 7,
    models: if has_others { 3 } else { 2 },
    starts: starts,
    sealed: @sealed,
    predicted: (storm, model, start, ahead) => {
      if @sealed == storm and not has_others { return none }
      @predicted(storm, model, start, ahead)
    },
    observed: storm => @observed_steps(storm).map(step => (step, observed())),
  )
}

fn Season.query(self, model: Int, against: Int) -> Wanted {
  named = [6, 5, 4, 3, 2, 1, 0].filter(storm => @unnamed is not none and @unnamed != storm)
  Wanted { model: "m{model}", against: "m{against}", storm: named.map(storm => "s{storm}") }
}

// A scorable case. `own` and `rival` are the sizes of the track and wind misses, if it was
// forecast.
data Plain { storm: Text, start: Moment, own: [Int; 2]?, rival: [Int; 2]? }

fn sizes(fix: Fix) -> [Int; 2] {
  meters = observed().position.course_to(fix.position).meters.round().to_int() else panic("finite")
  [meters, (fix.wind.units - 500).abs()]
}

fn Season.scorable(self, model: Int, against: Int, ahead: Int) -> List<Plain> {
  var found = List<Plain>()
  for storm in 0..7 {
    if @sealed == storm or @unnamed == storm { continue }
    seen = @observed_steps(storm)
    for start in starts {
      can_score = seen.has(start)
        and has_fix_or_short_gap(seen, start + ahead)
        and seen.any(step => step < start)
      own = @predicted(storm, model, start, ahead).map(fix => sizes(fix))
      rival = @predicted(storm, against, start, ahead).map(fix => sizes(fix))
      if can_score and (own is not none or rival is not none) {
        found.push(Plain { storm: "s{storm}", start: at_hour(6 * start), own, rival })
      }
    }
  }

  found
}

fn short_storms(scorable: [Plain], has_forecast: fn(Plain) -> Bool) -> List<Text> {
  scorable
    .chunks_by(case => case.storm[..])
    .filter(storm => storm.count(has_forecast) <= storm.count(case => not has_forecast(case)))
    .map(storm => storm[0].storm)
}

data Shared { storm: Text, start: Moment, difference: Int }

fn shared_cases(scorable: [Plain], measure: Int) -> List<Shared> {
  scorable.filter_map(case => {
    difference = (try case.own)[measure] - (try case.rival)[measure]
    some(Shared { storm: case.storm, start: case.start, difference })
  })
}

// A float holds a half exactly, so it shows a tie.
fn mean_of(cases: [Shared]) -> Int? {
  if cases.is_empty() { return none }
  exact = F64(cases.sum(case => case.difference)) / F64(cases.size)
  (if exact - exact.floor() == 0.5 { 2.0 * (exact / 2.0).round() } else { exact.round() }).to_int()
}

fn margin_of(cases: [Shared]) -> F64? {
  storms = cases.chunks_by(case => case.storm[..])
  if storms.size < 5 { return none }
  (g, n) = (F64(storms.size), F64(cases.size))
  d = F64(cases.sum(case => case.difference)) / n
  squares = storms.sum(storm => (F64(storm.sum(it => it.difference)) - F64(storm.size) * d).powi(2))
  [2.776, 2.571, 2.447][storms.size - 5] * (g / (g - 1.0) * squares).sqrt() / n
}

fn check_lead<D: Decimal>(lead: Lead<D>, cases: [Shared], wanted: Wanted, range: RangeReply) {
  expect lead.difference?.units == mean_of(cases)
  expect lead.won == cases.count(case => case.difference < 0)
  expect lead.lost == cases.count(case => case.difference > 0)
  expect lead.tied == cases.count(case => case.difference == 0)

  losses = cases.filter(case => case.difference > 0).sorted_by(case => -case.difference)
  expect lead.worst.map(loss => (loss.storm, loss.start, loss.difference.units))
    == losses.first_items(3).map(loss => (loss.storm, loss.start, loss.difference))

  var better: Text? = none
  expect (lead.margin is none) == (margin_of(cases) is none)
  if lead.margin is some(shown)
      and margin_of(cases) is some(exact)
      and mean_of(cases) is some(mean) {
    expect F64(shown.units).is_near(exact, 0.500_001)
    if mean < -shown.units and not range.fell_short.has(wanted.model) { better = wanted.model }
    if mean > shown.units and not range.fell_short.has(wanted.against) { better = wanted.against }
  }

  expect lead.better == better
}

test "a head-to-head agrees with a plain calculation" (season: Season, model: Few, offset: Ahead) {
  against = (model + offset) % 3
  wanted = season.query(model, against)
  ranges = head_to_head.reply(season.stored(), wanted).ranges
  expect ranges.map(range => range.hours) == [6, 12]
  for range in ranges {
    scorable = season.scorable(model, against, range.hours / 6)
    short = [
      (wanted.model, short_storms(scorable, case => case.own is not none)),
      (wanted.against, short_storms(scorable, case => case.rival is not none)),
    ]

    expect range.fell_short == Map.of_pairs(short.filter(((_, storms)) => not storms.is_empty()))
    (track, wind) = (shared_cases(scorable, 0), shared_cases(scorable, 1))
    check_lead(range.track_km, track, wanted, range)
    check_lead(range.wind_kt, wind, wanted, range)

    storms = track.chunks_by(case => case.storm[..])
    expect range.storms.map(it => (it.storm, it.cases, some(it.track_km.units)))
      == storms.map(cases => (cases[0].storm, cases.size, mean_of(cases)))
    expect range.storms.map(it => some(it.wind_kt.units))
      == wind.chunks_by(case => case.storm[..]).map(cases => mean_of(cases))
  }
}

test "a head-to-head has the ranges and counts of the table that names both models" (
  season: Season,
) {
  (stored, wanted) = (season.stored(), season.query(2, 0))
  ranges = head_to_head.reply(stored, wanted).ranges
  named = tables.reply(stored, Selection { storms: wanted.storm, models: ["m2", "m0"] })
  expect ranges.map(it => (it.hours, it.cases, it.cases_skipped, it.cases_unobserved))
    == named.tables.map(it => (it.hours, it.cases, it.cases_skipped, it.cases_unobserved))
  expect ranges.all(range => range.storms.sum(storm => storm.cases) == range.cases)
}

test "the margins and verdicts are the same whichever model is named first" (season: Season) {
  stored = season.stored()
  [one, other] = [season.query(0, 1), season.query(1, 0)].map(wanted => {
    head_to_head.reply(stored, wanted).ranges.map(range => {
      (range.track_km.margin, range.track_km.better, range.wind_kt.margin, range.wind_kt.better)
    })
  }) else panic("there are two queries")

  expect one == other
}

test "a head-to-head is the same without the third model and the sealed forecasts" (
  season: Season,
) {
  wanted = season.query(1, 0)
  expect head_to_head.reply(season.stored(), wanted)
    == head_to_head.reply(season.stored(has_others: false), wanted)
}
