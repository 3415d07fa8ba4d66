// The forecast that a model has to beat: the storm keeps its recent speed along the same great
// circle, and keeps its strength.
import ./globe { Course, Longitude }
import ./tracks { Fix, Hours, Observation, Track }

pub data Baseline { now: Observation, earlier: Observation } where earlier.time < now.time

// Returns none if the track doesn't show how the storm was moving at `start`.
pub fn baseline_at(track: Track, start: Moment) -> Baseline? {
  claim (result is not none)
    == (track.fixes.any(seen => seen.time == start)
      and track.fixes.any(seen => start - seen.time >= 6h))

  // It starts from the fix at `start`, and the last one that's at least six hours before.
  claim if result is some(found) { track.fixes.has(found.now) and found.now.time == start }
  claim if result?.earlier is some(earlier) {
    track.fixes.has(earlier)
      and start - earlier.time >= 6h
      and every seen in track.fixes { seen.time <= earlier.time or start - seen.time < 6h }
  }

  sighting = try track.sighting_at(start)
  Baseline { now: sighting.now, earlier: try sighting.earlier }
}

pub fn Baseline.predict(self, hours: Hours) -> Fix {
  claim result.wind == @now.fix.wind

  Fix { position: @now.fix.position.follow(@course(hours)), wind: @now.fix.wind }
}

fn Baseline.course(self, hours: Hours) -> Course {
  recent = @now.fix.position.course_to(@earlier.fix.position).reversed()
  scale = (1h * hours).float_seconds() / (@now.time - @earlier.time).float_seconds()
  Course { ..recent, meters: recent.meters * scale }
}

// Two tracks that only differ after the start have the same baseline.
pub proof fn the_baseline_has_no_hindsight(a: Track, b: Track, start: Moment) {
  require tracks.agree_until(a, b, start)

  claim baseline_at(a, start) == baseline_at(b, start)

  tracks.a_sighting_has_no_hindsight(a, b, start)
}

// The baseline of a storm that's further east is just that much further east, even if the date line
// then cuts its recent motion or the path that continues it.
pub proof fn the_baseline_ignores_the_date_line(
  recent: Baseline,
  moved: Baseline,
  east: Longitude,
  hours: Hours,
) {
  require moved.now == recent.now.moved_east(east)
    and moved.earlier == recent.earlier.moved_east(east)

  claim if recent.predict(hours) returns fix and moved.predict(hours) returns other {
    other == fix.moved_east(east)
  }

  here = recent.now.fix.position
  globe.the_date_line_changes_nothing(here, recent.earlier.fix.position, east)
  globe.following_ignores_the_date_line(here, recent.course(hours), east)
}
