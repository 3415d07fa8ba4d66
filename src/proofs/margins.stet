// What a margin has to be. Its formula is squared and multiplied out, to leave only whole numbers.
part of margins

pub spec fn square(number: Int) -> Int { number * number }

// n² × Σ(D − c×d)²
pub spec fn spread_of(storms: [Evidence]) -> Int {
  cases = storms.sum(storm => storm.cases)
  total = storms.sum(storm => storm.total)
  storms.sum(storm => square(storm.total * cases - storm.cases * total))
}

pub spec fn is_margin(shown: Int?, storms: Int, cases: Int, spread: Int) -> Bool {
  if shown is some(margin) {
    storms >= 5
      and is_rounded_root(
        margin,
        spread * square(t_values[min(storms - 1, 30) - 4]) * storms,
        square(cases * cases) * 1_000_000 * (storms - 1),
      )
  } else {
    storms < 5
  }
}

// `root` is within a half of √(dividend / divisor), and is even if it's exactly a half away.
spec fn is_rounded_root(root: Int, dividend: Int, divisor: Int) -> Bool {
  opaque

  (low, high) = (square(2 * root - 1) * divisor, square(2 * root + 1) * divisor)
  divisor > 0
    and root >= 0
    and if root % 2 == 0 {
      (root == 0 or low <= 4 * dividend) and 4 * dividend <= high
    } else {
      low < 4 * dividend < high
    }
}

pub proof fn a_margin_has_one_value(one: Int?, other: Int?, storms: Int, cases: Int, spread: Int) {
  require is_margin(one, storms, cases, spread) and is_margin(other, storms, cases, spread)

  claim one == other

  if one is some(a) and other is some(b) {
    dividend = spread * square(t_values[min(storms - 1, 30) - 4]) * storms
    divisor = square(cases * cases) * 1_000_000 * (storms - 1)
    no_larger_root(a, b, dividend, divisor)
    no_larger_root(b, a, dividend, divisor)
  }
}

proof fn no_larger_root(root: Int, other: Int, dividend: Int, divisor: Int) {
  require is_rounded_root(root, dividend, divisor) and is_rounded_root(other, dividend, divisor)

  claim other <= root
}
