// Decides which models a table compares. Each has to have forecast most of every storm, or it would
// take that storm out of the table for all the others.
import ./tracks { Fix, Hours }

// One storm's scorable cases at one range, and how many of them each model forecast.
data Counts { scorable: Int, forecast: List<Int> }

// A model's `place` is its position in `models`, which are all the chosen ones.
pub type Turnout {
  pub readonly models: List<Text>,
  pub readonly storms: List<Text>,
  counts: Map<(Text, Hours), Counts> = Map(),
}
  claim every _, counted in @counts {
    counted.scorable > 0 and counted.forecast.size == @models.size
  }

pub spec fn Turnout.scorable(self, storm: Text, hours: Hours) -> Int {
  @counts.get((storm, hours))?.scorable else 0
}

pub spec fn Turnout.forecast(self, storm: Text, hours: Hours, place: Int) -> Int {
  counted = @counts.get((storm, hours)) else return 0
  counted.forecast.get(place) else 0
}

pub spec fn Turnout.is_short(self, storm: Text, hours: Hours, place: Int) -> Bool {
  @scorable(storm, hours) > 0 and 2 * @forecast(storm, hours, place) <= @scorable(storm, hours)
}

// Each model's storms in which it forecast half of the scorable cases or fewer.
pub spec fn Turnout.short_in(self, hours: Hours) -> [List<Text>] {
  opaque

  claim result.size == @models.size

  range_list(0, @models.size).map(place => @storms.filter(storm => @is_short(storm, hours, place)))
}

pub fn Turnout.new(take models: List<Text>, take storms: List<Text>) -> Turnout {
  Turnout { models, storms }
}

// Counts one scorable case. `predicted` has an item for each model.
pub fn Turnout.add(edit self, storm: Text, hours: Hours, predicted: [Fix?]) {
  proved require predicted.size == @models.size
  claim @models == old @models and @storms == old @storms
  claim @scorable(storm, hours) == (old self).scorable(storm, hours) + 1
  claim every place, fix in predicted {
    @forecast(storm, hours, place)
      == (old self).forecast(storm, hours, place) + Int(fix is not none)
  }

  claim every key: (Text, Hours) {
    key == (storm, hours) or @counts.get(key) == (old @counts).get(key)
  }

  edit counted = @counts.get_or_insert_by((storm, hours), () => {
    Counts { scorable: 0, forecast: List.filled(predicted.size, 0) }
  })

  counted.scorable += 1
  for place, edit forecast in counted.forecast {
    if predicted[place] is not none { forecast += 1 }
  }
}

// Exactly half is too few. Nobody falls short in a storm that has no scorable case.
fn Turnout.falls_short(self, storm: Text, hours: Hours, place: Int) -> Bool {
  @counts.get((storm, hours)) is some(counted) and counted.forecast[place] <= counted.scorable / 2
}

// `short_in` has an item for each chosen model, with the storms where it fell short. The models
// that have none are compared, and `models` and `places` say which those are.
pub type Lineup {
  pub readonly short_in: List<List<Text>>,
  pub readonly models: List<Text>,
  pub readonly places: List<Int>,
}
  claim @places.strictly_sorted((a, b) => a < b) and @models.size == @places.size
  claim every place in @places { 0 <= place < @short_in.size }
  claim every place, storms in @short_in { @places.has(place) == storms.is_empty() }

// The places are positions in `chosen`.
pub spec fn Lineup.is_from(self, chosen: [Text]) -> Bool {
  @short_in.size == chosen.size and every i, place in @places { @models[i] == chosen[place] }
}

pub fn Turnout.lineup_at(self, hours: Hours) -> Lineup {
  claim result.is_from(@models) and result.short_in == @short_in(hours)

  short_in = List.filled_by(@models.size, place => {
    @storms.filter(storm => @falls_short(storm, hours, place))
  })

  places = List.filled_by(@models.size, place => place).filter(place => short_in[place].is_empty())
  var models = List<Text>()
  for at, place in places {
    invariant models.size == at and every i in 0..at { models[i] == @models[places[i]] }

    models.push(@models[place])
  }

  Lineup { short_in, models, places }
}

// Takes a prediction for each chosen model, and returns those of the models that are compared.
pub fn Lineup.pick(self, predicted: [Fix?]) -> List<Fix?> { @places.map(place => predicted[place]) }

// Returns each model that fell short, with the storms where it did.
pub fn Lineup.shortfalls(self, chosen: [Text]) -> Map<Text, List<Text>> {
  proved require @is_from(chosen) and chosen.all_distinct(id => id)
  claim names_shortfalls(result, @short_in, chosen)
  claim if chosen.strictly_sorted((a, b) => a < b) {
    result.keys().strictly_sorted((a, b) => a < b)
  }

  var by_model = Map<Text, List<Text>>()
  for i, storms in @short_in {
    invariant names_shortfalls(by_model, @short_in[..i], chosen[..i])

    if not storms.is_empty() { by_model[chosen[i]] = storms }
  }

  by_model
}

pub spec fn names_shortfalls(
  by_model: Map<Text, List<Text>>,
  short_in: [List<Text>],
  models: [Text],
) -> Bool {
  short_in.size == models.size
    and (every model, _ in by_model { models.has(model) })
    and every i, storms in short_in {
      by_model.get(models[i]) == if storms.is_empty() { none } else { some(storms) }
    }
}

pub proof fn shortfalls_decide_a_lineup(one: Lineup, other: Lineup, chosen: [Text]) {
  require one.is_from(chosen) and other.is_from(chosen) and one.short_in == other.short_in

  claim identical(one, other)

  prove every place in one.places { one.short_in[place].is_empty() and other.places.has(place) }
  prove every place in other.places { other.short_in[place].is_empty() and one.places.has(place) }

  same_members_sorted(one.places, other.places, (a, b) => a < b)
}

pub proof fn a_full_lineup_has_every_model(lineup: Lineup, chosen: [Text]) {
  require lineup.is_from(chosen) and lineup.short_in.all(storms => storms.is_empty())

  claim lineup.models == chosen

  prove every place in lineup.places {
    range_list(0, chosen.size)[place] == place and range_list(0, chosen.size).has(place)
  }

  same_members_sorted(lineup.places, range_list(0, chosen.size), (a, b) => a < b)
}

pub proof fn shortfalls_have_one_form(
  one: Map<Text, List<Text>>,
  other: Map<Text, List<Text>>,
  short_in: [List<Text>],
  models: [Text],
) {
  require names_shortfalls(one, short_in, models) and one.keys().strictly_sorted((a, b) => a < b)
  require names_shortfalls(other, short_in, models)
    and other.keys().strictly_sorted((a, b) => a < b)

  claim identical(one, other)

  maps_go_by_entries()
  prove every model: Text { one.get(model) == other.get(model) }
  same_members_sorted(one.keys(), other.keys(), (a, b) => a < b)
}
