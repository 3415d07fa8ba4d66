// Plays a whole trial, for a scene that's about its results. Hours count as in scenes.tests.
import server/scenarios { TestClient, hour, wait }
import ./scenes {
  add_model, add_storm, analyst, fix, point, post_fixes, round_at, set_cutoff, submit, team,
}

// `starts` has the hour of each round. A sealed storm's track isn't posted.
pub data PastStorm {
  id: Text = "ida",
  fixes: List<Text>,
  starts: List<Int>,
  is_sealed: Bool = false,
}

// A model's forecasts for one storm, each with the hour of its round's start and its points.
pub data Entry { model: Text = "gale", storm: Text = "ida", forecasts: List<(Int, List<Text>)> }

// Returns the analyst, once the tracks are posted. Models are registered in the order of their
// entries, and gale and breeze even if they enter nothing. Breeze is Bo's, and the rest are Ann's.
pub fn play(storms: [PastStorm], entries: [Entry]) -> TestClient {
  (ana, ann, bo) = (analyst("ana"), team("ann"), team("bo"))
  for storm in storms {
    add_storm(ana, storm.id)
    for start in storm.starts {
      expect set_cutoff(ana, round_at(storm.id, start), "2027-03-01T10:00:00Z").status() == 200
    }
  }

  var owners = Map<Text, TestClient>()
  for model in entries.map(entry => entry.model) + ["gale", "breeze"] {
    owners[model] = if model == "breeze" { bo } else { ann }
  }

  for model, owner in owners { expect add_model(owner, model).status() == 201 }
  for entry in entries {
    for (start, points) in entry.forecasts {
      round = round_at(entry.storm, start)
      expect submit(owners[entry.model], round, entry.model, points).status() == 200
    }
  }

  wait(hour)
  for storm in storms {
    if not storm.is_sealed {
      expect post_fixes(ana, storm.id, storm.fixes).status() == 200
    }
  }

  ana
}

// It goes east along the equator at 50 kt, a degree every six hours, from 10° at hour 0. Its rounds
// are six hours apart too, from hour 6.
pub fn equator_storm(id: Str, fixes: Int = 8, rounds: Int = 4) -> PastStorm {
  PastStorm {
    id,
    fixes: List.filled_by(fixes, i => fix(6 * i, 0.0, F64(10 + i))),
    starts: List.filled_by(rounds, i => 6 + 6 * i),
  }
}

// Enters the first rounds of an `equator_storm` with the right longitudes, so `lat` is the whole
// miss of the track.
pub fn equator_entry(
  model: Str,
  storm: Str,
  lat: F64,
  wind: F64 = 50.0,
  rounds: Int = 4,
  ranges: [Int] = [12, 24],
) -> Entry {
  forecasts = List.filled_by(rounds, i => {
    (6 + 6 * i, ranges.map(hours => point(hours, lat, F64(11 + i + hours / 6), wind)))
  })

  Entry { model, storm, forecasts }
}

// These two give gale ten cases at 6 hours, which is enough for a habit.
pub fn long_storm(id: Str = "ida") -> PastStorm { equator_storm(id, fixes: 12, rounds: 10) }

pub fn long_entry(storm: Str = "ida", lat: F64 = 0.0, wind: F64 = 50.0) -> Entry {
  equator_entry("gale", storm, lat, wind, rounds: 10, ranges: [6])
}
