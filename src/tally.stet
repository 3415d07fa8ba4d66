// The running totals of one model's misses.
import ./scoring { Kilometers, Miss }
import ./tracks { Knots }

// The totals of one kind of error that has a sign. Opposite errors cancel in `signed`, which gives
// the bias, and add up in `absolute`.
pub data Errors<D: Decimal> { count: Int = 0, signed: D = D.units(0), absolute: D = D.units(0) }

fn Errors.plus<D: Decimal>(self, error: D) -> Errors<D> {
  Errors { count: @count + 1, signed: @signed + error, absolute: @absolute + error.abs() }
}

pub fn Errors.bias<D: Decimal>(self) -> D? { mean(@signed, @count) }

pub fn Errors.mean_size<D: Decimal>(self) -> D? { mean(@absolute, @count) }

pub fn mean<D: Decimal>(total: D, count: Int) -> D? {
  if count > 0 { total.div(count, :half_even) } else { none }
}

pub data Tally {
  cases: Int = 0,
  distance: Kilometers = 0,
  along: Errors<Kilometers> = Errors {},
  cross: Errors<Kilometers> = Errors {},
  wind: Errors<Knots> = Errors {},
}

pub fn Tally.plus(self, miss: Miss) -> Tally {
  claim result.cases == @cases + 1 and result.distance == @distance + miss.distance

  Tally {
    cases: @cases + 1,
    distance: @distance + miss.distance,
    along: if miss.parts is some(parts) { @along.plus(parts.along) } else { @along },
    cross: if miss.parts is some(parts) { @cross.plus(parts.cross) } else { @cross },
    wind: @wind.plus(miss.wind),
  }
}
