// What a filled-in fix has to be, and the lemmas about a track that track_rules.stet uses.
part of tracks

// The time is between two consecutive fixes that are at most 12 hours apart.
pub spec fn Track.has_short_gap_at(self, time: Moment) -> Bool {
  any i in 1..@fixes.size {
    @fixes[i - 1].time < time < @fixes[i].time and @fixes[i].time - @fixes[i - 1].time <= 12h
  }
}

pub spec fn Track.covers(self, time: Moment) -> Bool {
  @fixes.any(seen => seen.time == time) or @has_short_gap_at(time)
}

// Its latitude, longitude and wind have each changed in proportion to the time.
spec fn is_in_proportion(fix: Fix, before: Observation, after: Observation, time: Moment) -> Bool {
  (from, here, to) = (before.fix.position, fix.position, after.fix.position)
  (elapsed, gap) = (time - before.time, after.time - before.time)
  wind = before.fix.wind.units
  is_share(here.lat.units - from.lat.units, to.lat.units - from.lat.units, elapsed, gap)
    and is_share(short_way(from.lon, here.lon), short_way(from.lon, to.lon), elapsed, gap)
    and is_share(fix.wind.units - wind, after.fix.wind.units - wind, elapsed, gap)
}

// `part` is the nearest whole number to its share of `change`, or the even one if that's halfway.
spec fn is_share(part: Int, change: Int, elapsed: Duration, gap: Duration) -> Bool {
  opaque

  off = 2 * (part * gap.micros() - change * elapsed.micros()).abs()
  off < gap.micros() or (off == gap.micros() and part % 2 == 0)
}

// How far east one meridian is from another, in units of 0.0001°. Half a turn counts as east.
spec fn short_way(from: Longitude, to: Longitude) -> Int {
  east = to.units - from.units
  if east > 1_800_000 { return east - 3_600_000 }
  if east <= -1_800_000 { east + 3_600_000 } else { east }
}

spec fn is_between(value: Int, one: Int, other: Int) -> Bool {
  one <= value <= other or other <= value <= one
}

// `earlier` is the last posted fix that's at least six hours before `time`, if there is one.
pub spec fn Track.is_start_of_motion(self, earlier: Observation?, time: Moment) -> Bool {
  from = earlier else return @fixes.all(seen => time - seen.time < 6h)
  @fixes.has(from)
    and time - from.time >= 6h
    and every seen in @fixes { seen.time <= from.time or time - seen.time < 6h }
}

pub spec fn agree_until(a: Track, b: Track, time: Moment) -> Bool {
  a.fixes.all(seen => seen.time > time or b.fixes.has(seen))
    and b.fixes.all(seen => seen.time > time or a.fixes.has(seen))
}

pub proof fn a_sighting_has_no_hindsight(a: Track, b: Track, time: Moment) {
  require agree_until(a, b, time)

  claim a.sighting_at(time) == b.sighting_at(time)

  // A sighting is made of these two fixes, and neither is after `time`.
  prove a.latest(time, 0s) == b.latest(time, 0s)
  prove a.latest(time, least_motion_time) == b.latest(time, least_motion_time)
}

pub fn Fix.moved_east(self, east: Longitude) -> Fix {
  Fix { position: @position.moved_east(east), wind: @wind }
}

pub fn Observation.moved_east(self, east: Longitude) -> Observation {
  Observation { time: @time, fix: @fix.moved_east(east) }
}

// `moved` is the same storm, this much further east.
pub spec fn is_moved_east(track: Track, moved: Track, east: Longitude) -> Bool {
  moved.fixes.size == track.fixes.size
    and every i, seen in track.fixes { moved.fixes[i] == seen.moved_east(east) }
}

pub proof fn a_sighting_moves_with_its_track(
  track: Track,
  moved: Track,
  east: Longitude,
  time: Moment,
) {
  require is_moved_east(track, moved, east)

  claim moved.sighting_at(time)?.now == track.sighting_at(time)?.now.moved_east(east)
  claim moved.sighting_at(time)?.earlier == track.sighting_at(time)?.earlier?.moved_east(east)

  // A sighting is made of these two fixes.
  the_latest_moves_with_its_track(track, moved, east, time, 0s)
  the_latest_moves_with_its_track(track, moved, east, time, least_motion_time)
}

proof fn the_latest_moves_with_its_track(
  track: Track,
  moved: Track,
  east: Longitude,
  time: Moment,
  age: Duration,
) {
  require is_moved_east(track, moved, east)

  claim moved.latest(time, age) == track.latest(time, age)?.moved_east(east)
}

pub proof fn an_estimate_moves_with_its_track(
  track: Track,
  moved: Track,
  east: Longitude,
  time: Moment,
) {
  require is_moved_east(track, moved, east)

  claim moved.estimate_at(time)?.now == track.estimate_at(time)?.now.moved_east(east)
  claim moved.estimate_at(time)?.earlier == track.estimate_at(time)?.earlier?.moved_east(east)

  the_latest_moves_with_its_track(track, moved, east, time, least_motion_time)
  next = track.count_before(time)
  prove moved.count_before(time) == next
  if 0 < next < track.fixes.size and time < track.fixes[next].time {
    a_filled_in_fix_moves_with_its_gap(track.fixes[next - 1], track.fixes[next], east, time)
  }
}

proof fn a_filled_in_fix_moves_with_its_gap(
  before: Observation,
  after: Observation,
  east: Longitude,
  time: Moment,
) {
  require before.time < time < after.time

  claim fix_between(before.moved_east(east), after.moved_east(east), time)
    == fix_between(before, after, time).moved_east(east)

  (from, to) = (before.fix.position, after.fix.position)
  prove globe.eastward(from.moved_east(east).lon, to.moved_east(east).lon)
    == globe.eastward(from.lon, to.lon)
}
