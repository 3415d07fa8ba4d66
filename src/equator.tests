// A trial of storms that all take the same track east along the equator, at 50 kt. Every forecast
// has the right longitude, so its latitude is its whole miss of the track.
import server/scenarios { TestClient, hour, wait }
import ./scenes {
  add_model, add_storm, analyst, fix, point, post_fixes, round_at, set_cutoff, submit, team,
}

// A model's forecasts for one storm. It enters the first `rounds` of the four.
pub data Entry {
  model: Text,
  storm: Text,
  lat: F64,
  wind: F64 = 50.0,
  rounds: Int = 4,
  ranges: List<Int> = [12, 24],
}

// Returns the analyst, once the tracks are posted. Breeze is Bo's model, and the rest are Ann's.
pub fn play(entries: [Entry], opened: [Text] = ["ida", "joy"], sealed: [Text] = []) -> TestClient {
  (ana, ann, bo) = (analyst("ana"), team("ann"), team("bo"))
  for storm in opened + sealed {
    add_storm(ana, storm)
    for step in 1..=4 {
      expect set_cutoff(ana, round_at(storm, 6 * step), "2027-03-01T10:00:00Z").status() == 200
    }
  }

  var added = Set<Text>()
  for entry in entries {
    owner = if entry.model == "breeze" { bo } else { ann }
    if added.add(entry.model) { expect add_model(owner, entry.model).status() == 201 }
    for step in 1..=entry.rounds {
      points =
        entry.ranges.map(hours => point(hours, entry.lat, F64(10 + step + hours / 6), entry.wind))
      expect submit(owner, round_at(entry.storm, 6 * step), entry.model, points).status() == 200
    }
  }

  wait(hour)
  for storm in opened {
    expect post_fixes(ana, storm, List.filled_by(8, step => fix(6 * step, 0.0, F64(10 + step))))
        .status()
      == 200
  }

  ana
}
