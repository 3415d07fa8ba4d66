// A trial of past storms, which Ann's model gale forecasts. Her other model, breeze, enters
// nothing. Hours count from 2025-09-01T00:00:00Z, and every wind is 50 kt.
import server/scenarios { TestClient, hour, wait }
import ./scenes {
  add_model, add_storm, analyst, fix, point, post_fixes, round_at, set_cutoff, submit, team,
}

// `rounds` has the hour of each round's start, and gale's points.
pub data PastStorm { id: Text = "ida", fixes: List<Text>, rounds: List<(Int, List<Text>)> }

// Twelve fixes go east along the equator, and ten rounds each have a case at 6 hours.
pub fn steady_storm(id: Str = "ida") -> PastStorm {
  PastStorm {
    id,
    fixes: List.filled_by(12, i => fix(6 * i, 0.0, F64(10 + i))),
    rounds: List.filled_by(10, i => (6 + 6 * i, [point(6, 0.0, F64(12 + i))])),
  }
}

// Returns the analyst, once the tracks are posted.
pub fn play(storms: [PastStorm]) -> TestClient {
  (ana, ann) = (analyst("ana"), team("ann"))
  for model in ["gale", "breeze"] { expect add_model(ann, model).status() == 201 }
  for storm in storms {
    add_storm(ana, storm.id)
    for (start, points) in storm.rounds {
      round = round_at(storm.id, start)
      expect set_cutoff(ana, round, "2027-03-01T10:00:00Z").status() == 200
      expect submit(ann, round, "gale", points).status() == 200
    }
  }

  wait(hour)
  for storm in storms {
    expect post_fixes(ana, storm.id, storm.fixes).status() == 200
  }

  ana
}
