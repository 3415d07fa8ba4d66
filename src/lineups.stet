// Decides which models a table compares. Each has to have forecast most of every storm, or it would
// take that storm out of the table for all the others.
part proofs/lineups

import ./cases
import ./choice { is_chosen_range }
import ./round_cases
import ./state { RoundKey, State }
import ./tracks { Fix, Hours }

// One storm's scorable cases at one range, and how many of them each model forecast.
data Counts { scorable: Int, forecast: List<Int> }

// A model's `place` is its position in `models`, which are all the chosen ones.
pub type Turnout {
  pub readonly models: List<Text>,
  pub readonly storms: List<Text>,
  counts: Map<(Text, Hours), Counts> = Map(),
}
  claim every _, counted in @counts {
    counted.scorable > 0 and counted.forecast.size == @models.size
  }

spec fn Turnout.scorable(self, storm: Text, hours: Hours) -> Int {
  @counts.get((storm, hours))?.scorable else 0
}

spec fn Turnout.forecast(self, storm: Text, hours: Hours, place: Int) -> Int {
  counted = @counts.get((storm, hours)) else return 0
  counted.forecast.get(place) else 0
}

spec fn Turnout.is_short(self, storm: Text, hours: Hours, place: Int) -> Bool {
  @scorable(storm, hours) > 0 and 2 * @forecast(storm, hours, place) <= @scorable(storm, hours)
}

// Each model's storms in which it forecast half of the scorable cases or fewer.
pub spec fn Turnout.short_in(self, hours: Hours) -> [List<Text>] {
  opaque

  claim result.size == @models.size

  range_list(0, @models.size).map(place => @storms.filter(storm => @is_short(storm, hours, place)))
}

fn Turnout.new(take models: List<Text>, take storms: List<Text>) -> Turnout {
  Turnout { models, storms }
}

// Counts each storm's scorable cases, and who forecast them. If no storm is required, nobody can
// fall short, so it reads no forecasts.
pub fn turnout_of(
  state: State,
  models: [Text],
  chosen_hours: [Hours],
  rounds: [RoundKey],
  storms: [Text],
) -> Turnout {
  claim result.storms == storms and is_turnout(result, state, models, chosen_hours, rounds)

  var turnout = Turnout(models, storms)
  if storms.is_empty() { return turnout }
  for at, round in rounds {
    invariant every hours: Hours {
      every storm: Text {
        if is_chosen_range(chosen_hours, hours) {
          has_counted(
            turnout,
            state,
            models,
            hours,
            storm,
            cases.scorable_in(state, models, hours, rounds[..at], storm),
          )
        }
      }
    }

    count_round(edit turnout, state, models, chosen_hours, round)
  }

  prove every hours: Hours {
    if is_chosen_range(chosen_hours, hours) {
      turnout.short_in(hours) == cases.short_in(state, models, hours, rounds, storms)
    }
  } by {
    counts_decide_who_falls_short(turnout, state, models, hours, rounds)
  }

  turnout
}

fn count_round(
  edit turnout: Turnout,
  state: State,
  models: [Text],
  chosen_hours: [Hours],
  round: RoundKey,
) {
  proved require turnout.models == models
  claim turnout.models == models and turnout.storms == (old turnout).storms
  claim every hours: Hours {
    every storm: Text {
      if is_chosen_range(chosen_hours, hours) {
        has_added(
          turnout,
          old turnout,
          state,
          models,
          hours,
          storm,
          round,
          storm == round.0 and cases.is_scorable(state, models, hours, round),
        )
      }
    }
  }

  found = round_cases.find(state, models, chosen_hours, round, only_scorable: true)
  for hours, case in found {
    invariant turnout.models == models and turnout.storms == (old turnout).storms
    invariant every other: Hours {
      every storm: Text {
        if is_chosen_range(chosen_hours, other) {
          has_added(
            turnout,
            old turnout,
            state,
            models,
            other,
            storm,
            round,
            storm == round.0
              and not _rest.has(other)
              and cases.is_scorable(state, models, other, round),
          )
        }
      }
    }

    turnout.add(round.0, hours, case.predicted)
  }
}

// Counts one scorable case. `predicted` has an item for each model.
fn Turnout.add(edit self, storm: Text, hours: Hours, predicted: [Fix?]) {
  proved require predicted.size == @models.size
  claim @models == old @models and @storms == old @storms
  claim @scorable(storm, hours) == (old self).scorable(storm, hours) + 1
  claim every place, fix in predicted {
    @forecast(storm, hours, place)
      == (old self).forecast(storm, hours, place) + Int(fix is not none)
  }

  claim every key: (Text, Hours) {
    key == (storm, hours) or @counts.get(key) == (old @counts).get(key)
  }

  edit counted = @counts.get_or_insert_by((storm, hours), () => {
    Counts { scorable: 0, forecast: List.filled(predicted.size, 0) }
  })

  counted.scorable += 1
  for place, edit forecast in counted.forecast {
    if predicted[place] is not none { forecast += 1 }
  }
}

// Exactly half is too few. Nobody falls short in a storm that has no scorable case.
fn Turnout.falls_short(self, storm: Text, hours: Hours, place: Int) -> Bool {
  @counts.get((storm, hours)) is some(counted) and counted.forecast[place] <= counted.scorable / 2
}

// `short_in` has an item for each chosen model, with the storms where it fell short. The models
// that have none are compared, and `models` and `places` say which those are.
pub type Lineup {
  pub readonly short_in: List<List<Text>>,
  pub readonly models: List<Text>,
  pub readonly places: List<Int>,
}
  claim @places.strictly_sorted((a, b) => a < b) and @models.size == @places.size
  claim every place in @places { 0 <= place < @short_in.size }
  claim every place, storms in @short_in { @places.has(place) == storms.is_empty() }

// The places are positions in `chosen`.
pub spec fn Lineup.is_from(self, chosen: [Text]) -> Bool {
  @short_in.size == chosen.size and every i, place in @places { @models[i] == chosen[place] }
}

pub fn Turnout.lineup_at(self, hours: Hours) -> Lineup {
  claim result.is_from(@models) and result.short_in == @short_in(hours)

  short_in = List.filled_by(@models.size, place => {
    @storms.filter(storm => @falls_short(storm, hours, place))
  })

  places = List.filled_by(@models.size, place => place).filter(place => short_in[place].is_empty())
  var models = List<Text>()
  for at, place in places {
    invariant models.size == at and every i in 0..at { models[i] == @models[places[i]] }

    models.push(@models[place])
  }

  Lineup { short_in, models, places }
}

// Takes a prediction for each chosen model, and returns those of the models that are compared.
pub fn Lineup.pick(self, predicted: [Fix?]) -> List<Fix?> { @places.map(place => predicted[place]) }

// Returns each model that fell short, with the storms where it did.
pub fn Lineup.shortfalls(self, chosen: [Text]) -> Map<Text, List<Text>> {
  proved require @is_from(chosen) and chosen.all_distinct(id => id)
  claim names_shortfalls(result, @short_in, chosen)
  claim if chosen.strictly_sorted((a, b) => a < b) {
    result.keys().strictly_sorted((a, b) => a < b)
  }

  var by_model = Map<Text, List<Text>>()
  for i, storms in @short_in {
    invariant names_shortfalls(by_model, @short_in[..i], chosen[..i])

    if not storms.is_empty() { by_model[chosen[i]] = storms }
  }

  by_model
}

pub spec fn names_shortfalls(
  by_model: Map<Text, List<Text>>,
  short_in: [List<Text>],
  models: [Text],
) -> Bool {
  short_in.size == models.size
    and (every model, _ in by_model { models.has(model) })
    and every i, storms in short_in {
      by_model.get(models[i]) == if storms.is_empty() { none } else { some(storms) }
    }
}
