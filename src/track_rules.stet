// Proves the rules for gaps, direction, the date line and hindsight, of every miss on any track.
// Nothing calls this code. Its lemmas look inside the modules that they're about, so they're in
// proofs/tracks.stet, and at the ends of baseline.stet and globe.stet.
import ./baseline
import ./cases { baseline_miss_on, can_score, miss_on }
import ./globe { Longitude }
import ./scoring { Truth }
import ./tracks { Fix, Hours, Observation, Track }

// At a posted fix, a miss comes from that fix and one earlier posted fix, as if no gap were ever
// filled in. `predicted` may be a model's or the baseline's.
pub proof fn filling_in_changes_no_posted_miss(
  track: Track,
  start: Moment,
  hours: Hours,
  predicted: Fix,
  posted: Observation,
  earlier: Observation?,
) {
  require track.fixes.has(posted) and posted.time == start + 1h * hours
  require track.is_start_of_motion(earlier, posted.time)

  claim if Truth(posted, earlier).miss(predicted) returns miss {
    miss_on(track, start, hours, predicted) == miss
  }
}

// No model is scored against a guess at where a storm was before it was seen, after it was last
// seen, or while it went unseen for over 12 hours.
pub proof fn nothing_is_scored_far_from_a_fix(
  track: Track,
  start: Moment,
  hours: Hours,
  predicted: Fix,
) {
  claim if can_score(track, start, hours) or miss_on(track, start, hours, predicted) is not none {
    track.fixes.any(before => track.fixes.any(after => {
      before.time <= start + 1h * hours <= after.time and after.time - before.time <= 12h
    }))
  }
}

// A miss is split along and across the track just when the fix that the direction is measured from
// is at most 24 hours earlier, and at least 5 km away. `predicted` may be a model's or the
// baseline's.
pub proof fn no_miss_is_split_by_an_old_or_close_fix(
  track: Track,
  start: Moment,
  hours: Hours,
  predicted: Fix,
  earlier: Observation?,
) {
  require track.is_start_of_motion(earlier, start + 1h * hours)

  claim if miss_on(track, start, hours, predicted) is some(miss) {
    (miss.parts is not none)
      == (earlier is some(from)
        and start + 1h * hours - from.time <= 24h
        and track.estimate_at(start + 1h * hours) is some(here)
        and here.now.fix.position.course_to(from.fix.position).meters >= 5000.0)
  }
}

// Moving a whole track and a forecast east together changes no part of the forecast's miss.
pub proof fn no_miss_depends_on_the_date_line(
  track: Track,
  moved: Track,
  east: Longitude,
  start: Moment,
  hours: Hours,
  predicted: Fix,
) {
  require tracks.is_moved_east(track, moved, east)

  claim miss_on(moved, start, hours, predicted.moved_east(east))
    == miss_on(track, start, hours, predicted)

  tracks.an_estimate_moves_with_its_track(track, moved, east, start + 1h * hours)
  if track.estimate_at(start + 1h * hours) is some(sighting) {
    globe.the_date_line_changes_nothing(sighting.now.fix.position, predicted.position, east)
    if sighting.earlier is some(earlier) {
      globe.the_date_line_changes_nothing(sighting.now.fix.position, earlier.fix.position, east)
    }

    // The storm's direction is the same in both.
    prove identical(
      scoring.truth_at(moved, start + 1h * hours)?.heading,
      scoring.truth_of(sighting).heading,
    )
  }
}

// Nor does it change the baseline's.
pub proof fn no_baseline_miss_depends_on_the_date_line(
  track: Track,
  moved: Track,
  east: Longitude,
  start: Moment,
  hours: Hours,
) {
  require tracks.is_moved_east(track, moved, east)

  claim if baseline_miss_on(track, start, hours) returns miss
      and baseline_miss_on(moved, start, hours) returns other {
    other == miss
  }

  tracks.a_sighting_moves_with_its_track(track, moved, east, start)
  if baseline.baseline_at(track, start) is some(recent)
      and baseline.baseline_at(moved, start) is some(other) {
    baseline.the_baseline_ignores_the_date_line(recent, other, east, hours)
    no_miss_depends_on_the_date_line(track, moved, east, start, hours, recent.predict(hours))
  }
}

// Wherever the baseline's miss is shown, it's the miss of a forecast that could have been made at
// the start. `known` may stop there, or go on in any way at all.
pub proof fn no_baseline_miss_has_hindsight(
  track: Track,
  known: Track,
  start: Moment,
  hours: Hours,
) {
  require tracks.agree_until(track, known, start)

  claim if baseline_miss_on(track, start, hours) returns miss {
    miss
      == if baseline.baseline_at(known, start) is some(recent) {
        miss_on(track, start, hours, recent.predict(hours))
      } else {
        none
      }
  }

  baseline.the_baseline_has_no_hindsight(track, known, start)
}
