// The running totals of one model's misses.
import ./scoring { Kilometers, Miss }
import ./tracks { Knots }

// The totals of one kind of error that has a sign. Opposite errors cancel in `signed`, which gives
// the bias, and add up in `absolute`. `above` and `below` count the clear errors of each sign.
pub data Errors<D: Decimal> {
  count: Int = 0,
  signed: D = D.units(0),
  absolute: D = D.units(0),
  above: Int = 0,
  below: Int = 0,
}

// An observed track is only given to about a tenth of a degree and 5 kt. An error that's smaller
// than these is no evidence of a habit.
const clear_distance: Kilometers = 10
const clear_wind: Knots = 2.5

fn Errors.plus<D: Decimal>(self, error: D, clear: D) -> Errors<D> {
  Errors {
    count: @count + 1,
    signed: @signed + error,
    absolute: @absolute + error.abs(),
    above: @above + if error >= clear { 1 } else { 0 },
    below: @below + if error <= -clear { 1 } else { 0 },
  }
}

pub fn Errors.bias<D: Decimal>(self) -> D? { mean(@signed, @count) }

pub fn Errors.mean_size<D: Decimal>(self) -> D? { mean(@absolute, @count) }

pub fn mean<D: Decimal>(total: D, count: Int) -> D? {
  if count > 0 { total.div(count, :half_even) } else { none }
}

pub data Tally {
  cases: Int = 0,
  distance: Kilometers = 0,
  along: Errors<Kilometers> = Errors {},
  cross: Errors<Kilometers> = Errors {},
  wind: Errors<Knots> = Errors {},
}

pub fn Tally.plus(self, miss: Miss) -> Tally {
  claim result.cases == @cases + 1 and result.distance == @distance + miss.distance

  Tally {
    cases: @cases + 1,
    distance: @distance + miss.distance,
    along: if miss.parts is some(parts) {
      @along.plus(parts.along, clear_distance)
    } else {
      @along
    },
    cross: if miss.parts is some(parts) {
      @cross.plus(parts.cross, clear_distance)
    } else {
      @cross
    },
    wind: @wind.plus(miss.wind, clear_wind),
  }
}
