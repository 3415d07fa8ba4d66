// The stored data, and the rules that every change follows.
part seal

import error
import server/http
import server/saved_state { Tx }
import server/store
import ./roles { Role }
import ./tracks { Forecast, Track }

const slug_characters = ascii_set("abcdefghijklmnopqrstuvwxyz0123456789-_")

// A name that can go in a path, and has only one spelling.
pub type Slug = Text
  where 1 <= it.size <= 64 and it.bytes.all(byte => slug_characters.has(byte)),
    "must be 1 to 64 lower-case letters, digits, hyphens or underscores"

pub type StormName = Text where 1 <= it.size <= 200

pub data Storm { name: StormName }

// A storm's id, and the time that the round's forecasts start from.
pub type RoundKey = (Text, Moment)

pub data Round { cutoff: Moment }

// A round closes at the very moment of its cutoff.
pub fn Round.is_open(self, now: Moment) -> Bool { now < @cutoff }

pub fn Round.check_open(self, now: Moment) {
  if not @is_open(now) {
    fail error.conflict("the cutoff has passed", code: "cutoff_passed")
  }
}

// `team` is the id of the member who registered it.
pub data Model { team: Text }
pub data ModelIndexes { team: store.Index<Text> }

pub ModelIndexes is store.Indexes<Text, Model> {
  fn add_keys(edit self, _id: Text, model: Model) { @team.add(model.team) }
}

// A round's key, and a model's id.
pub type ForecastKey = (Text, Moment, Text)

pub type State {
  pub storms: store.Table<Text, Storm> = store.Table(),
  pub rounds: store.Table<RoundKey, Round> = store.Table(),
  pub models: store.Table<Text, Model, store.InMemory, ModelIndexes> = store.Table(),
  forecasts: store.Table<ForecastKey, Forecast> = store.Table(),
  pub readonly tracks: store.Table<Text, Track> = store.Table(),  // A storm that has one is opened.
}

// The only way for another module to change a track. `State.rules` can't keep this rule, since it
// doesn't see what the analyst sent.
pub fn State.put_track(edit self, storm: Str, take track: Track, drop_fixes: Bool = false) {
  // No storm loses fixes unless that was asked for.
  claim every id: Text {
    if (old self).tracks.row(id) is some(was) and not (drop_fixes and id == storm) {
      @tracks.row(id) is some(now) and now.fixes.size >= was.fixes.size
    }
  }

  // Any other track is taken, in place of the whole of the old one.
  claim if succeeds { @tracks.row(storm) == old track }
  claim if fails {
    not drop_fixes
      and identical(self, old self)
      and @tracks.row(storm) is some(kept)
      and (old track).fixes.size < kept.fixes.size
  }

  sent = track.fixes.size
  if not drop_fixes and @tracks.get(storm)?.fixes.size is some(stored) and sent < stored {
    fail error.conflict(
      "the stored track has {stored} fixes, and this one has only {sent}. A correction replaces the whole track, so send every fix, or set drop_fixes to true",
      code: "fewer_fixes",
    )
  }

  @tracks.put(storm, track)
}

pub State is store.Tables

pub const database = saved_state.Database<State>.new()

pub State is saved_state.Stored {
  keeps_members = true

  // This runs after every change, whichever route made it. If a rule is broken, nothing is saved.
  fn rules(before: State, after: State, edit tx: Tx) {
    // A new table won't compile until it's listed here.
    State { storms, rounds, models, forecasts, tracks: observed } = after

    // `tx.role` won't do here, since it's the role from when the request began.
    role = tx.members.get(tx.user_id)?.role
    by_analyst = role == Int(Role.analyst) or role == Int(Role.admin)
    by_team = role == Int(Role.team)

    storms_added = storms.all_changes(before.storms, (_, was, _) => by_analyst and was is none)
    kept_storms_added =
      tx.keeps_rule("a storm is added by an analyst, and then stays", storms_added)
    proved require kept_storms_added

    // The rules compare times themselves, so that they'd catch a slip in `Round.is_open`.
    cutoffs_final = rounds.all_old_rows(before.rounds, round => tx.now < round.cutoff)
    kept_cutoffs_final = tx.keeps_rule("a cutoff that has passed never moves", cutoffs_final)
    proved require kept_cutoffs_final

    rounds_set = rounds.all_changes(before.rounds, ((storm, _), _, now) => {
      by_analyst and storms.has(storm) and now is some(round) and tx.now < round.cutoff
    })

    kept_rounds_set =
      tx.keeps_rule("an analyst sets a storm's cutoffs, and only in the future", rounds_set)
    proved require kept_rounds_set

    models_owned = models.all_changes(before.models, (_, was, now) => {
      by_team and was is none and now is some(model) and model.team == tx.user_id
    })

    kept_models_owned = tx.keeps_rule("a model stays with the team that added it", models_owned)
    proved require kept_models_owned

    own_models = forecasts.all_changes(before.forecasts, ((_, _, id), _, _) => {
      by_team and before.models.get(id) is some(model) and model.team == tx.user_id
    })

    kept_own_models = tx.keeps_rule("only a model's team changes its forecasts", own_models)
    proved require kept_own_models

    in_time = forecasts.all_changes(before.forecasts, ((storm, start, _), _, _) => {
      before.rounds.get((storm, start)) is some(round) and tx.now < round.cutoff
    })

    kept_in_time = tx.keeps_rule("a forecast changes only before its cutoff", in_time)
    proved require kept_in_time

    tracks_posted = observed.all_changes(before.tracks, (storm, _, now) => {
      by_analyst and storms.has(storm) and now is not none
    })

    kept_tracks_posted = tx.keeps_rule("an analyst posts a track, and it stays", tracks_posted)
    proved require kept_tracks_posted

    after_cutoffs = observed.all_changes(before.tracks, (storm, was, _) => {
      was is not none or rounds.all().under(storm).values().all(round => round.cutoff <= tx.now)
    })

    kept_after_cutoffs = tx.keeps_rule("a storm opens only after its last cutoff", after_cutoffs)
    proved require kept_after_cutoffs

    // Roles alone don't keep this, since a team that has entered can be made an analyst.
    impartial = rounds.all_changes(
      before.rounds,
      ((storm, _), _, _) => not before.has_entered(tx.user_id, storm),
    ) and observed.all_changes(before.tracks, (id, _, _) => not before.has_entered(tx.user_id, id))
    kept_impartial = tx.keeps_rule("nobody judges a storm that their own model entered", impartial)
    proved require kept_impartial

    // This doesn't depend on the clock, which can be set back.
    frozen = forecasts.all_changes(
      before.forecasts,
      ((storm, _, _), _, _) => not observed.has(storm),
    ) and rounds.all_changes(before.rounds, ((storm, _), _, _) => not observed.has(storm))
    kept_frozen = tx.keeps_rule("an opened storm's rounds and forecasts never change", frozen)
    proved require kept_frozen
  }
}
