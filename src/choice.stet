// Which models and rounds the caller has chosen to compare.
import error
import server/http
import server/store
import ./state { Round, RoundKey, State }
import ./tracks { Hours, Track }

// An empty list means all of them. For models, that's all with an opened forecast in those storms.
pub data Selection { storms: List<Text> = [], models: List<Text> = [], hours: List<Hours> = [] }

pub Selection is http.Query {
  storms as "storm"
  models as "model"
}

pub fn check_known(state: State, selection: Selection) {
  if not selection.storms.all(id => state.storms.has(id)) { fail error.not_found("no such storm") }
  if not selection.models.all(id => state.models.has(id)) { fail error.not_found("no such model") }
}

pub fn chosen_models(state: State, selection: Selection) -> List<Text> {
  claim are_chosen_models(result, state, selection)

  if not selection.models.is_empty() { return distinct(selection.models) }
  storms = opened_storms(state.tracks, selection.storms)
  var found = Set<Text>()
  for at, storm in storms {
    invariant every model: Text {
      found.has(model) == storms[..at].any(done => state.has_opened_entry(done, model))
    }

    found.add_all(state.opened_models(storm))
  }

  distinct(found.keys())
}

pub fn chosen_rounds(state: State, selection: Selection) -> List<RoundKey> {
  // Every round of every chosen storm comes exactly once, however often the storm is named.
  claim result.all_distinct(round => round)
  claim every round: RoundKey {
    result.has(round)
      == (state.rounds.row(round) is not none and is_chosen_storm(state, selection, round.0))
  }

  rounds_of(state.rounds, opened_storms(state.tracks, selection.storms))
}

pub fn chosen_storms(state: State, selection: Selection) -> List<Text> {
  claim result.strictly_sorted((a, b) => a < b)
  claim every storm: Text {
    result.has(storm) == is_chosen_storm(state, selection, storm)
  }

  distinct(opened_storms(state.tracks, selection.storms))
}

// Returns the storms that a model has to have forecast most of, in ascending order. A model that's
// named is compared however little it forecast.
pub fn required_storms(state: State, selection: Selection) -> List<Text> {
  claim result.strictly_sorted((a, b) => a < b)
  claim every storm: Text {
    result.has(storm) == (selection.models.is_empty() and is_chosen_storm(state, selection, storm))
  }

  if selection.models.is_empty() { chosen_storms(state, selection) } else { [] }
}

fn opened_storms(observed: store.Table<Text, Track>, named: [Text]) -> List<Text> {
  claim result.all_distinct(storm => storm)
  claim every storm: Text {
    result.has(storm)
      == (observed.row(storm) is not none and (named.is_empty() or named.has(storm)))
  }

  if named.is_empty() {
    observed.all().keys()
  } else {
    distinct(named).filter(storm => observed.has(storm))
  }
}

fn rounds_of(rounds: store.Table<RoundKey, Round>, storms: [Text]) -> List<RoundKey> {
  claim if storms.all_distinct(storm => storm) { result.all_distinct(round => round) }
  claim every round: RoundKey {
    result.has(round) == (rounds.row(round) is not none and storms.has(round.0))
  }

  var found = List<RoundKey>()
  for at, storm in storms {
    // No round comes twice, since each storm adds only its own.
    invariant if storms.all_distinct(id => id) { found.all_distinct(round => round) }
    invariant every round: RoundKey {
      found.has(round) == (rounds.row(round) is not none and storms[..at].has(round.0))
    }

    found.append(rounds.all().under(storm).keys())
  }

  found
}

fn distinct(ids: [Text]) -> List<Text> {
  claim result.strictly_sorted((a, b) => a < b)
  claim every id: Text { result.has(id) == ids.has(id) }

  Set.of(ids).keys().sorted()
}

spec fn is_chosen_storm(state: State, selection: Selection, storm: Text) -> Bool {
  state.tracks.row(storm) is not none
    and (selection.storms.is_empty() or selection.storms.has(storm))
}

pub spec fn is_chosen_range(chosen_hours: [Hours], hours: Hours) -> Bool {
  chosen_hours.is_empty() or chosen_hours.has(hours)
}

// Each model comes once. A model that has only entered sealed storms is there only if it's named.
pub spec fn are_chosen_models(models: [Text], state: State, selection: Selection) -> Bool {
  models.strictly_sorted((a, b) => a < b) and every model: Text {
    models.has(model)
      == if selection.models.is_empty() {
        any storm: Text {
          is_chosen_storm(state, selection, storm) and state.has_opened_entry(storm, model)
        }
      } else {
        selection.models.has(model)
      }
  }
}
