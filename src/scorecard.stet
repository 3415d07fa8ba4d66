// How one model has done against another by one measure, which is track or wind. A case's
// difference is the size of the model's miss minus the size of its rival's, so negative is a win.

pub data Difference<D: Decimal> { storm: Text, start: Moment, difference: D }

// The larger comes first, then the earlier storm id, and then the earlier start.
fn Difference.is_worse_than<D: Decimal>(self, other: Difference<D>) -> Bool {
  if @difference != other.difference { return @difference > other.difference }
  if @storm != other.storm { @storm < other.storm } else { @start < other.start }
}

const worst_listed = 3

pub type Scorecard<D: Decimal> {
  pub readonly total: D = D.units(0),
  pub readonly won: Int = 0,
  pub readonly lost: Int = 0,
  pub readonly tied: Int = 0,
  pub readonly worst: List<Difference<D>> = [],
}

pub fn Scorecard.new<D: Decimal>() -> Scorecard<D> { Scorecard {} }

pub fn Scorecard.add<D: Decimal>(edit self, take case: Difference<D>) {
  @total += case.difference
  if case.difference.units < 0 {
    @won += 1
  } else if case.difference.units == 0 {
    @tied += 1
  } else {
    @lost += 1
    @worst.insert(@worst.find_where(loss => case.is_worse_than(loss)) else @worst.size, case)
    @worst.truncate(worst_listed)
  }
}
