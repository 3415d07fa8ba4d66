// What a rounded mean or skill has to be, in a table or a head-to-head.

// `shown` is the quotient to the nearest whole number, or the even one if it's halfway. It's none
// if there's nothing to divide by.
pub spec fn is_rounded(shown: Int?, dividend: Int, divisor: Int) -> Bool {
  opaque

  quotient = shown else return divisor <= 0
  off = 2 * (quotient * divisor - dividend).abs()
  divisor > 0 and (off < divisor or (off == divisor and quotient % 2 == 0))
}

pub proof fn a_mean_has_one_value(one: Int?, other: Int?, total: Int, count: Int) {
  require is_rounded(one, total, count) and is_rounded(other, total, count)

  claim one == other
}
