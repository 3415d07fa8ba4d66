// The stored data, and the rules that every change follows.
import server/saved_state { Tx }
import server/store
import ./roles { Role }

const slug_characters = ascii_set("abcdefghijklmnopqrstuvwxyz0123456789-_")

// A name that can go in a path, and has only one spelling.
pub type Slug = Text
  where 1 <= it.size <= 64 and it.bytes.all(byte => slug_characters.has(byte)),
    "must be 1 to 64 lower-case letters, digits, hyphens or underscores"

pub type StormName = Text where 1 <= it.size <= 200

pub data Storm { name: StormName }

pub type State { pub storms: store.Table<Text, Storm> = store.Table() }
pub State is store.Tables

pub const database = saved_state.Database<State>.new()

pub State is saved_state.Stored {
  keeps_members = true

  // This runs after every change, whichever route made it. If a rule is broken, nothing is saved.
  fn rules(before: State, after: State, edit tx: Tx) {
    State { storms } = after  // A new table won't compile until it's listed here.
    by_analyst = tx.role >= Int(Role.analyst)

    storms_added = storms.all_changes(before.storms, (_, was, _) => by_analyst and was is none)
    tx.guard_rule("a storm is added by an analyst, and then stays", storms_added)
  }
}
