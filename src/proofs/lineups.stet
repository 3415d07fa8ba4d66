// What a turnout's counts have to be, and the lemmas about lineups.
part of lineups

pub spec fn is_turnout(
  turnout: Turnout,
  state: State,
  models: [Text],
  chosen_hours: [Hours],
  rounds: [RoundKey],
) -> Bool {
  turnout.models == models and every hours: Hours {
    if is_chosen_range(chosen_hours, hours) {
      turnout.short_in(hours) == cases.short_in(state, models, hours, rounds, turnout.storms)
    }
  }
}

spec fn has_counted(
  turnout: Turnout,
  state: State,
  models: [Text],
  hours: Hours,
  storm: Text,
  scorable: [RoundKey],
) -> Bool {
  turnout.scorable(storm, hours) == scorable.size and every place, model in models {
    turnout.forecast(storm, hours, place)
      == scorable.count(round => cases.predicted(state, model, hours, round) is not none)
  }
}

// One storm's counts at one range are as they were, with this round added if `is_added`.
spec fn has_added(
  turnout: Turnout,
  was: Turnout,
  state: State,
  models: [Text],
  hours: Hours,
  storm: Text,
  round: RoundKey,
  is_added: Bool,
) -> Bool {
  turnout.scorable(storm, hours) == was.scorable(storm, hours) + Int(is_added)
    and every place, model in models {
      turnout.forecast(storm, hours, place)
        == was.forecast(storm, hours, place)
          + Int(is_added and cases.predicted(state, model, hours, round) is not none)
    }
}

proof fn counts_decide_who_falls_short(
  turnout: Turnout,
  state: State,
  models: [Text],
  hours: Hours,
  rounds: [RoundKey],
) {
  require turnout.models == models
  require every storm: Text {
    has_counted(
      turnout,
      state,
      models,
      hours,
      storm,
      cases.scorable_in(state, models, hours, rounds, storm),
    )
  }

  claim turnout.short_in(hours) == cases.short_in(state, models, hours, rounds, turnout.storms)

  // The two filters agree on each storm.
  prove every place, model in models {
    turnout.short_in(hours)[place]
      == cases.short_storms(state, models, hours, rounds, turnout.storms, model)
  } by {
    filter_same(
      turnout.storms,
      storm => turnout.is_short(storm, hours, place),
      storm => cases.falls_short(
        state,
        model,
        hours,
        cases.scorable_in(state, models, hours, rounds, storm),
      ),
    )
  }
}

pub proof fn shortfalls_decide_a_lineup(one: Lineup, other: Lineup, chosen: [Text]) {
  require one.is_from(chosen) and other.is_from(chosen) and one.short_in == other.short_in

  claim identical(one, other)

  prove every place in one.places { one.short_in[place].is_empty() and other.places.has(place) }
  prove every place in other.places { other.short_in[place].is_empty() and one.places.has(place) }

  same_members_sorted(one.places, other.places, (a, b) => a < b)
}

pub proof fn a_full_lineup_has_every_model(lineup: Lineup, chosen: [Text]) {
  require lineup.is_from(chosen) and lineup.short_in.all(storms => storms.is_empty())

  claim lineup.models == chosen

  prove every place in lineup.places {
    range_list(0, chosen.size)[place] == place and range_list(0, chosen.size).has(place)
  }

  same_members_sorted(lineup.places, range_list(0, chosen.size), (a, b) => a < b)
}

pub proof fn shortfalls_have_one_form(
  one: Map<Text, List<Text>>,
  other: Map<Text, List<Text>>,
  short_in: [List<Text>],
  models: [Text],
) {
  require names_shortfalls(one, short_in, models) and one.keys().strictly_sorted((a, b) => a < b)
  require names_shortfalls(other, short_in, models)
    and other.keys().strictly_sorted((a, b) => a < b)

  claim identical(one, other)

  maps_go_by_entries()
  prove every model: Text { one.get(model) == other.get(model) }
  same_members_sorted(one.keys(), other.keys(), (a, b) => a < b)
}
