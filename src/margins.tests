import math { pi }

fn evidence(storms: [(Int, Int)]) -> List<Evidence> {
  storms.map(((cases, total)) => Evidence { cases, total })
}

test "there's no margin with fewer than five storms, and it's 0 if they all agree" {
  count = each(0..=6)
  expect margin_of(List.filled_by(count, i => Evidence { cases: i + 1, total: -7 * (i + 1) }))
    == if count < 5 { none } else { some(0) }
}

test "a storm weighs as much as its cases" {
  expect margin_of(evidence([(1, 10), (2, -50), (3, 40), (10, 300), (4, 0)])) == 28
}

// With five other storms at 0, the margin is 2.571 / 6 of this storm's difference.
fn with_one_outlier(total: Int) -> Int? {
  margin_of(evidence([(1, total)] + List.filled(5, (1, 0))))
}

test with_one_outlier {
  999   => 428
  1000  => 428  // 428.5
  1001  => 429
  3000  => 1286  // 1285.5
  -3000 => 1286
}

test "a million cases that each differ by half of the Earth don't overflow" {
  storms = List.filled_by(1000, i => (1000, 20_015_087 * if i % 2 == 0 { 1000 } else { -1000 }))
  expect margin_of(evidence(storms)) == 1_293_095
}

// Returns the chance that Student's t is within `limit` of 0. With t = √degrees × tan(angle), the
// density goes as cos(angle) to the power of degrees − 1.
fn chance_within(limit: F64, degrees: Int) -> F64 {
  area_to((limit / F64(degrees).sqrt()).atan(), degrees) / area_to(pi / 2.0, degrees)
}

fn area_to(angle: F64, degrees: Int) -> F64 {
  step = angle / 2000.0
  List.filled_by(2000, i => ((F64(i) + 0.5) * step).cos().powi(degrees - 1)).sum() * step
}

test "each t is Student's 95% value to three decimals, and stays at 2.042 from 30 on" {
  for degrees in 4..=30 {
    t = F64(t_thousandths(degrees)) / 1000.0
    expect chance_within(t - 0.0005, degrees) < 0.95 < chance_within(t + 0.0005, degrees)
  }

  expect [30, 31, 1000].all(degrees => t_thousandths(degrees) == 2042)
}
