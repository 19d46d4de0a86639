// Other modules can't build a State, since its names are private.
pub fn empty_state() -> State { State {} }
