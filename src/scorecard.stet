// How one model has done against another by one measure, which is track or wind. A case's
// difference is the size of the model's miss minus the size of its rival's, so negative is a win.
import ./differences { SharedCase }

pub data Difference<D: Decimal> { storm: Text, start: Moment, difference: D }

pub spec fn Difference.as_case<D: Decimal>(self) -> SharedCase {
  SharedCase { round: (@storm, @start), difference: @difference.units }
}

// The larger comes first, then the earlier storm id, and then the earlier start.
fn Difference.is_worse_than<D: Decimal>(self, other: Difference<D>) -> Bool {
  if @difference != other.difference { return @difference > other.difference }
  if @storm != other.storm { @storm < other.storm } else { @start < other.start }
}

const worst_listed = 3

// Only proofs keep `added`.
pub type Scorecard<D: Decimal> {
  pub readonly total: D = D.units(0),
  pub readonly won: Int = 0,
  pub readonly lost: Int = 0,
  pub readonly tied: Int = 0,
  pub readonly worst: List<Difference<D>> = [],
  pub readonly added: ProofOnly<List<SharedCase>> = proof_only([]),
}
  claim @total.units == differences.total_of(@added)
  claim @won == @added.count(case => case.difference < 0)
  claim @lost == @added.count(case => case.difference > 0)
  claim @tied == @added.count(case => case.difference == 0)
  claim @won + @lost + @tied == @added.size
  claim if @added.all_distinct(case => case.round) {
    differences.are_worst_of(@worst.map(loss => loss.as_case()), @added)
  }

pub fn Scorecard.new<D: Decimal>() -> Scorecard<D> {
  claim result.added.is_empty()

  Scorecard {}
}

pub fn Scorecard.add<D: Decimal>(edit self, take case: Difference<D>) {
  claim @added == old @added + [(old case).as_case()]

  @added = proof_only(@added + [case.as_case()])
  @total += case.difference
  if case.difference.units < 0 {
    @won += 1
  } else if case.difference.units == 0 {
    @tied += 1
  } else {
    @lost += 1
    @worst.insert(@worst.find_where(loss => case.is_worse_than(loss)) else @worst.size, case)
    @worst.truncate(worst_listed)
  }
}
