// The running totals of one model's misses.
import ./scoring { Kilometers, Miss }
import ./tracks { Knots }

// The totals of one kind of error that has a sign. Opposite errors cancel in `signed`, which gives
// the bias, and add up in `absolute`. `above` and `below` count the clear errors of each sign.
pub data Errors<D: Decimal> {
  count: Int = 0,
  signed: D = D.units(0),
  absolute: D = D.units(0),
  above: Int = 0,
  below: Int = 0,
}

// An observed track is only given to about a tenth of a degree and 5 kt. An error that's smaller
// than these is no evidence of a habit.
const clear_distance: Kilometers = 10
const clear_wind: Knots = 2.5

fn Errors.plus<D: Decimal>(self, error: D, clear: D) -> Errors<D> {
  Errors {
    count: @count + 1,
    signed: @signed + error,
    absolute: @absolute + error.abs(),
    above: @above + if error >= clear { 1 } else { 0 },
    below: @below + if error <= -clear { 1 } else { 0 },
  }
}

pub fn Errors.bias<D: Decimal>(self) -> D? { mean(@signed, @count) }

pub fn Errors.mean_size<D: Decimal>(self) -> D? { mean(@absolute, @count) }

pub fn mean<D: Decimal>(total: D, count: Int) -> D? {
  if count > 0 { total.div(count, :half_even) } else { none }
}

// Only proofs keep `misses`, which are the ones that have been added.
pub type Tally {
  pub readonly cases: Int = 0,
  pub readonly distance: Kilometers = 0,
  pub readonly along: Errors<Kilometers> = Errors {},
  pub readonly cross: Errors<Kilometers> = Errors {},
  pub readonly wind: Errors<Knots> = Errors {},
  pub readonly misses: ProofOnly<List<Miss>> = proof_only([]),
}
  // Each total comes from every miss, and from just its own kind of error.
  claim @cases == @misses.size and @distance.units == @misses.sum(miss => miss.distance.units)
  claim adds_up(@along, along_meters(@misses), 10_000)
  claim adds_up(@cross, cross_meters(@misses), 10_000)
  claim adds_up(@wind, wind_tenths(@misses), 25)

pub spec fn along_meters(misses: [Miss]) -> [Int] {
  misses.flat_map(miss => if miss.parts is some(parts) { [parts.along.units] } else { [] })
}

pub spec fn cross_meters(misses: [Miss]) -> [Int] {
  misses.flat_map(miss => if miss.parts is some(parts) { [parts.cross.units] } else { [] })
}

pub spec fn wind_tenths(misses: [Miss]) -> [Int] { misses.map(miss => miss.wind.units) }

spec fn adds_up<D: Decimal>(totals: Errors<D>, errors: [Int], clear: Int) -> Bool {
  totals.count == errors.size
    and totals.signed.units == errors.sum()
    and totals.absolute.units == errors.sum(error => error.abs())
    and totals.above == errors.count(error => error >= clear)
    and totals.below == errors.count(error => error <= -clear)
}

pub fn Tally.new() -> Tally { Tally {} }

pub fn Tally.plus(self, miss: Miss) -> Tally {
  claim result.cases == @cases + 1 and result.distance == @distance + miss.distance
  claim result.misses == @misses + [miss]

  Tally {
    cases: @cases + 1,
    distance: @distance + miss.distance,
    along: if miss.parts is some(parts) {
      @along.plus(parts.along, clear_distance)
    } else {
      @along
    },
    cross: if miss.parts is some(parts) {
      @cross.plus(parts.cross, clear_distance)
    } else {
      @cross
    },
    wind: @wind.plus(miss.wind, clear_wind),
    misses: proof_only(@misses + [miss]),
  }
}
