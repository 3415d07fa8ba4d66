// For other modules' tests, which can't build a State because it has a private table.
pub fn empty_state() -> State { State {} }
