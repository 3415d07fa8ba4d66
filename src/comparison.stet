// Compares some models and the baseline at one forecast range. A case is one round of one storm.
import ./scoring { Truth }
import ./tally { Tally }
import ./tracks { Fix }

// `skipped` counts the cases that weren't scored because this model didn't forecast them.
pub data Entrant { tally: Tally = Tally(), skipped: Int = 0 }

pub type Comparison {
  pub readonly cases: Int = 0,
  pub readonly cases_with_direction: Int = 0,
  pub readonly cases_skipped: Int = 0,
  pub readonly baseline: Tally = Tally(),
  pub readonly entrants: List<Entrant>,
}
  // Every figure comes from exactly as many cases as the comparison states.
  claim has_counts(@baseline, @cases, @cases_with_direction)
  claim every entrant in @entrants { has_counts(entrant.tally, @cases, @cases_with_direction) }

spec fn has_counts(tally: Tally, cases: Int, with_direction: Int) -> Bool {
  tally.cases == cases
    and tally.wind.count == cases
    and tally.along.count == with_direction
    and tally.cross.count == with_direction
}

pub fn Comparison.new(model_count: Size) -> Comparison {
  claim result.cases == 0 and result.entrants.size == model_count
  claim result.cases_skipped == 0 and result.baseline.misses.is_empty()
  claim every entrant in result.entrants {
    entrant.skipped == 0 and entrant.tally.misses.is_empty()
  }

  Comparison { entrants: List.filled(model_count, Entrant {}) }
}

// Scores one case for every model, or for none. `predicted` is in the order of the entrants.
pub fn Comparison.add(edit self, truth: Truth, continued: Fix, predicted: [Fix?]) {
  require predicted.size == @entrants.size

  claim @entrants.size == (old @entrants).size
  claim if predicted.all(fix => fix is not none) {
    @cases == old @cases + 1
      and @baseline == (old @baseline).plus(truth.miss(continued))
      and every i in 0..predicted.size {
        if predicted[i] is some(fix) {
          @entrants[i].tally == (old @entrants)[i].tally.plus(truth.miss(fix))
        }
      }
  }

  // The same, in terms of the misses that each tally remembers.
  claim if predicted.all(fix => fix is not none) {
    truth.miss(continued) returns _
      and @baseline.misses == (old @baseline).misses + [truth.miss(continued)]
      and every i in 0..predicted.size {
        predicted[i] is some(fix)
          and truth.miss(fix) returns _
          and @entrants[i].tally.misses == (old @entrants)[i].tally.misses + [truth.miss(fix)]
      }
  }

  // However hard it was, and however the others did, a skipped case moves nobody's figures.
  claim if predicted.any(fix => fix is none) {
    @cases == old @cases
      and @baseline == old @baseline
      and every i in 0..predicted.size { @entrants[i].tally == (old @entrants)[i].tally }
  }

  // It's counted as skipped once, and against just the models that didn't forecast it.
  claim @cases_skipped == old @cases_skipped + if predicted.any(fix => fix is none) { 1 } else { 0 }
  claim every i in 0..predicted.size {
    @entrants[i].skipped == (old @entrants)[i].skipped + if predicted[i] is none { 1 } else { 0 }
  }

  is_shared = predicted.all(fix => fix is not none)
  for i, edit entrant in @entrants {
    if predicted[i] is some(fix) {
      if is_shared { entrant.tally = entrant.tally.plus(truth.miss(fix)) }
    } else {
      entrant.skipped += 1
    }
  }

  if not is_shared {
    @cases_skipped += 1
    return
  }

  @baseline = @baseline.plus(truth.miss(continued))
  @cases += 1
  if truth.heading is not none { @cases_with_direction += 1 }
}

// Returns each total's place, with the smallest first. Equal totals share a place, as in 1, 1, 3.
pub fn ranks(totals: [Int]) -> List<Int> {
  claim result.size == totals.size
  claim every i in 0..totals.size { result[i] == 1 + totals.count(other => other < totals[i]) }
  claim every i in 0..totals.size {
    every j in 0..totals.size { (result[i] < result[j]) == (totals[i] < totals[j]) }
  }

  totals.map(total => 1 + totals.count(other => other < total))
}
