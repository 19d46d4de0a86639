// Other modules can't build a State, since its names are private.
pub fn empty_state() -> State { State {} }

pub fn remove_entry(edit db: State, key: (Text, Text)) { db.entries.remove(key) }

pub fn set_code_status(edit db: State, held_id: Str, status: CodeStatus) {
  _ = db.codes.update(held_id, saved => { saved.status = status })
}

pub fn remove_code(edit db: State, held_id: Str) { db.codes.remove(held_id) }

test "a new code differs from the one that it replaces, even if the same is drawn" {
  (drawn, next): (Code, Code) = each((0, 1), (999_999, 0))
  var db = State {}
  db.issue_code("bag", drawn)
  expect db.code_of("bag") == drawn
  db.issue_code("bag", drawn)
  expect db.code_of("bag") == next
}
