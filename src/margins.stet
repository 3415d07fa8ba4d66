// How far chance could move a mean difference, at 95%. One storm's rounds tend to go wrong
// together, so each storm is one piece of evidence.
part proofs/margins

import big { Integer }

// One storm's number of cases, and the total of their differences, in meters or tenths of a knot.
pub data Evidence { cases: Int, total: Int }

const fewest_storms = 5

// Student's two-sided 95% values in thousandths, for 4 to 30 degrees of freedom.
const t_values: List<Int> = [
  2776, 2571, 2447, 2365, 2306, 2262, 2228, 2201, 2179, 2160, 2145, 2131, 2120, 2110, 2101, 2093,
  2086, 2080, 2074, 2069, 2064, 2060, 2056, 2052, 2048, 2045, 2042,
]

fn t_thousandths(degrees: Int) -> Int {
  require degrees >= 4

  t_values[min(degrees, 30) - 4]
}

// Returns t × √(G/(G−1) × Σ(D − c×d)²) / n, in the totals' unit. A verdict can hang on its last
// digit, and it can be exactly halfway, so this uses no floats.
pub fn margin_of(storms: [Evidence]) -> Int? {
  claim is_margin(result, storms.size, storms.sum(storm => storm.cases), spread_of(storms))

  if storms.size < fewest_storms { return none }
  cases = storms.sum(storm => storm.cases)
  total = storms.sum(storm => storm.total)

  // Each D − c×d is multiplied by n, to make it whole.
  var squares = Integer.from_int(0)
  for at, storm in storms {
    invariant squares.value()
      == storms[..at].sum(done => square(done.total * cases - done.cases * total))

    squares = squares.add(squared(product(storm.total, cases).sub(product(storm.cases, total))))
  }

  t = t_thousandths(storms.size - 1)
  rounded_root(
    squares.mul_int(t * t).mul_int(storms.size),
    squared(product(cases, cases)).mul_int(1_000_000).mul_int(storms.size - 1),
  )
}

fn product(a: Int, b: Int) -> Integer { Integer.from_int(a).mul_int(b) }

fn squared(number: Integer) -> Integer { number.mul(number) }

// Returns √(dividend / divisor) to the nearest whole number, or the even one if it's halfway.
fn rounded_root(dividend: Integer, divisor: Integer) -> Int {
  claim if divisor.value() >= 0 { is_rounded_root(result, dividend.value(), divisor.value()) }

  division = dividend.mul_int(4).div_rem_floor(divisor) else panic("each storm has a case")
  quadrupled = division.quotient.to_int() else panic("no miss is larger than the Earth")
  doubled = quadrupled.isqrt()
  below = doubled / 2
  if doubled % 2 == 0 { return below }
  is_halfway = doubled * doubled == quadrupled and division.remainder.is_zero()
  if is_halfway and below % 2 == 0 { below } else { below + 1 }
}
