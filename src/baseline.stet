// The forecast that a model has to beat: the storm keeps its recent speed along the same great
// circle, and keeps its strength.
import ./globe { Course }
import ./tracks { Fix, Hours, Observation, Track }

pub data Baseline { now: Observation, earlier: Observation } where earlier.time < now.time

// Returns none if the track doesn't show how the storm was moving at `start`.
pub fn baseline_at(track: Track, start: Moment) -> Baseline? {
  claim (result is not none)
    == (track.fixes.any(seen => seen.time == start)
      and track.fixes.any(seen => start - seen.time >= 6h))

  sighting = try track.sighting_at(start)
  Baseline { now: sighting.now, earlier: try sighting.earlier }
}

pub fn Baseline.predict(self, hours: Hours) -> Fix {
  Fix { position, wind } = @now.fix
  recent = position.course_to(@earlier.fix.position).reversed()
  scale = (1h * hours).float_seconds() / (@now.time - @earlier.time).float_seconds()
  Fix { position: position.follow(Course { ..recent, meters: recent.meters * scale }), wind }
}

// Two tracks that only differ after the start have the same baseline.
pub proof fn the_baseline_has_no_hindsight(a: Track, b: Track, start: Moment) {
  require tracks.agree_until(a, b, start)

  claim baseline_at(a, start) == baseline_at(b, start)

  tracks.a_sighting_has_no_hindsight(a, b, start)
}
