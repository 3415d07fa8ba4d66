// A trial of storms that all take the same track east along the equator, at 50 kt. Every forecast
// has the right longitude, so its latitude is its whole miss of the track.
import server/scenarios { TestClient, hour, wait }
import ./scenes { add_model, add_storm, analyst, point, post_fixes, set_cutoff, submit, team }

// A model's forecasts for one storm. It enters the first `rounds` of the four.
pub data Entry {
  model: Text,
  storm: Text,
  lat: F64,
  wind: F64 = 50.0,
  rounds: Int = 4,
  ranges: List<Int> = [12, 24],
}

// A track has eight fixes, which are six hours and one degree apart. Rounds start at steps 1 to 4.
fn time_at(step: Int) -> Text {
  "2025-09-0{1 + step / 4}T{(6 * (step % 4)).zero_pad(2)}:00:00Z"
}

fn round_at(storm: Str, step: Int) -> Text { "/storms/{storm}/rounds/{time_at(step)}" }

fn fix_at(step: Int) -> Text {
  "\{\"time\":\"{time_at(step)}\",\"lat\":0,\"lon\":{10 + step},\"wind_kt\":50}"
}

// Returns the analyst, once the tracks are posted. Breeze is Bo's model, and the rest are Ann's.
pub fn play(entries: [Entry], opened: [Text] = ["ida", "joy"], sealed: [Text] = []) -> TestClient {
  (ana, ann, bo) = (analyst("ana"), team("ann"), team("bo"))
  for storm in opened + sealed {
    add_storm(ana, storm)
    for step in 1..=4 {
      expect set_cutoff(ana, round_at(storm, step), "2027-03-01T10:00:00Z").status() == 200
    }
  }

  var added = Set<Text>()
  for entry in entries {
    owner = if entry.model == "breeze" { bo } else { ann }
    if added.add(entry.model) { expect add_model(owner, entry.model).status() == 201 }
    for step in 1..=entry.rounds {
      points =
        entry.ranges.map(hours => point(hours, entry.lat, F64(10 + step + hours / 6), entry.wind))
      expect submit(owner, round_at(entry.storm, step), entry.model, points).status() == 200
    }
  }

  wait(hour)
  for storm in opened {
    expect post_fixes(ana, storm, List.filled_by(8, step => fix_at(step))).status() == 200
  }

  ana
}
