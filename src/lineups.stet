// Decides which models a table compares. Each has to have forecast most of every storm, or it would
// take that storm out of the table for all the others.
import ./tracks { Fix, Hours }

// One storm's scorable cases at one range, and how many of them each model forecast.
data Counts { scorable: Int, forecast: List<Int> }

// A model's `place` is its position among all the chosen models.
pub type Turnout {
  pub readonly model_count: Size,
  pub readonly storms: List<Text>,
  counts: Map<(Text, Hours), Counts> = Map(),
}
  claim every _, counted in @counts { counted.forecast.size == @model_count }

pub fn Turnout.new(model_count: Size, take storms: List<Text>) -> Turnout {
  Turnout { model_count, storms }
}

// Counts one scorable case. `predicted` has an item for each model.
pub fn Turnout.add(edit self, storm: Text, hours: Hours, predicted: [Fix?]) {
  proved require predicted.size == @model_count

  edit counted = @counts.get_or_insert_by((storm, hours), () => {
    Counts { scorable: 0, forecast: List.filled(predicted.size, 0) }
  })

  counted.scorable += 1
  for place, edit forecast in counted.forecast {
    if predicted[place] is not none { forecast += 1 }
  }
}

// Exactly half is too few. Nobody falls short in a storm that has no scorable case.
fn Turnout.falls_short(self, storm: Text, hours: Hours, place: Int) -> Bool {
  @counts.get((storm, hours)) is some(counted) and counted.forecast[place] <= counted.scorable / 2
}

// `short_in` has each model's storms where it fell short, and `places` the models that have none.
pub type Lineup { pub readonly short_in: List<List<Text>>, pub readonly places: List<Int> }

pub fn Turnout.lineup_at(self, hours: Hours) -> Lineup {
  short_in = List.filled_by(@model_count, place => {
    @storms.filter(storm => @falls_short(storm, hours, place))
  })

  places = List.filled_by(@model_count, place => place).filter(place => short_in[place].is_empty())
  Lineup { short_in, places }
}

// Takes an item for each model, and returns those of the models that are compared.
pub fn Lineup.pick<T: Copy>(self, items: [T]) -> List<T> { @places.map(place => items[place]) }
