// Sorts the cases at one forecast range into those that are scored, skipped and unobserved.
import ./cases { Case }
import ./comparison { Comparison }
import ./lineups { Lineup }
import ./round_cases { Yardstick }
import ./scoring
import ./tracks { Fix, Hours }

// `cases_unobserved` counts the cases for which the track gives no fix to score, or no baseline.
// Only proofs keep `added`.
pub type Range {
  pub readonly hours: Hours,
  pub readonly lineup: Lineup,
  pub readonly comparison: Comparison,
  pub readonly cases_unobserved: Int = 0,
  pub readonly added: ProofOnly<List<Case>> = proof_only([]),
}
  claim @comparison.entrants.size == @lineup.models.size

  // Each case is counted once, and each model's totals are of its own misses in the scored ones.
  claim @comparison.cases == cases.those(@added, :scored).size
  claim @comparison.cases_skipped == cases.those(@added, :skipped).size
  claim @cases_unobserved == cases.those(@added, :unobserved).size
  claim cases.are_baseline_misses(@comparison.baseline.misses, cases.those(@added, :scored))
  claim every i, entrant in @comparison.entrants {
    cases.are_misses_of(entrant.tally.misses, cases.those(@added, :scored), i)
  }
  claim every i, entrant in @comparison.entrants {
    entrant.skipped == cases.count_skipped_by(@added, i)
  }

pub fn Range.new(hours: Hours, take lineup: Lineup) -> Range {
  claim result.hours == hours and result.lineup == old lineup
  claim result.added.is_empty()

  Range { hours, comparison: Comparison(lineup.models.size), lineup }
}

pub fn Range.add(edit self, yardstick: Yardstick?, predicted: [Fix?], case: ProofOnly<Case>) {
  proved require predicted.size == @comparison.entrants.size
  proved require case.hours == @hours and case.predicted == predicted
  proved require round_cases.is_yardstick(yardstick, case.track, case.start, @hours)
  claim @hours == old @hours and @lineup == old @lineup
  claim @added == old @added + [case]

  spec added = @added + [case]
  spec scored = cases.those(@added, :scored)
  if yardstick is some(found) {
    truth = scoring.truth_of(found.sighting)
    continued = found.baseline.predict(@hours)
    @comparison.add(truth, continued, predicted)
    prove case.outcome() == if predicted.any(fix => fix is none) { :skipped } else { :scored }
    prove if case.outcome() == :scored {
      cases.are_baseline_misses(@comparison.baseline.misses, scored + [case])
    } by {
      prove cases.baseline_miss_on(case.track, case.start, @hours) == truth.miss(continued)
    }

    // Each model's new miss is that of its own prediction, in this same case.
    prove every i, entrant in @comparison.entrants {
      if case.outcome() == :scored {
        cases.are_misses_of(entrant.tally.misses, scored + [case], i)
      }
    } by {
      if predicted[i] is some(fix) {
        prove cases.miss_on(case.track, case.start, @hours, fix) == truth.miss(fix)
      }
    }
  } else {
    @cases_unobserved += 1
    prove case.outcome() == :unobserved
  }

  prove every i, entrant in @comparison.entrants {
    cases.are_misses_of(entrant.tally.misses, cases.those(added, :scored), i)
  }

  prove every i, entrant in @comparison.entrants {
    entrant.skipped == cases.count_skipped_by(added, i)
  }

  @added = proof_only(added)
}

// Nothing but its cases goes into a range's figures.
pub proof fn cases_decide_a_range(one: Range, other: Range) {
  require one.hours == other.hours and one.added == other.added
  require one.comparison.entrants.size == other.comparison.entrants.size

  claim identical(one.comparison, other.comparison)
  claim one.cases_unobserved == other.cases_unobserved

  prove one.comparison.baseline.misses == other.comparison.baseline.misses
  prove every i, entrant in one.comparison.entrants {
    identical(entrant, other.comparison.entrants[i])
  } by {
    prove entrant.tally.misses == other.comparison.entrants[i].tally.misses
  }
}
