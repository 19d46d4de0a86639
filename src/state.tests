// Other modules can't build a State, since its names are private.
pub fn empty_state() -> State { State {} }

pub fn remove_entry(edit db: State, key: (Text, Text)) { db.entries.remove(key) }
