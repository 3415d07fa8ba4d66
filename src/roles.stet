// What an account may do. Anyone can join, and is `waiting` until an admin gives them a role.
import error
import json { Json }
import server/saved_state { Tx }
import server/verbs

// A role is stored as its position here, so don't reorder these.
pub type Role = waiting | team | analyst | admin
pub Role is Json

pub fn role_at(position: Int) -> Role {
  Role.all.get(position) else panic("only a Role's position is ever stored")
}

// Anyone who isn't waiting.
pub type Admitted = verbs.HasRole<Text, 1>

// An analyst or an admin.
pub type Analyst = verbs.HasRole<Text, 2>

// `tx.role` is from when the request began, and its caller may have been promoted since.
fn role_now(tx: Tx) -> Role? { role_at(try tx.members.get(tx.user_id)?.role) }

// A route that takes an `Analyst` has already tested this, but a proof about its change can't tell.
pub fn check_analyst(tx: Tx) {
  if role_now(tx) is not some(:analyst | :admin) { fail error.forbidden() }
}

// A higher role doesn't include this one, since whoever posts the observed track mustn't compete.
pub fn check_team(tx: Tx) {
  if role_now(tx) is not some(:team) {
    fail error.forbidden("only a team can do that", code: "not_a_team")
  }
}

expect role_at(1) == :team and role_at(2) == :analyst
