// Collecting a bag from the desk. Its owner is given a code, and an agent types that.
import calls
import server/backend { After, Tx, User }
import ./access
import ./news
import ./reports
import ./state { Code, State, code_count }

// A change can't draw a random number, so a mutation that may need a code draws one first.
pub fn draw_code() -> Code {
  bits = Random.bytes(8).be64(0) else panic("that's eight bytes")
  Int(bits % code_count)
}

// Call this in the change that leaves a bag both at the desk and approved.
pub fn begin(edit db: State, edit tx: Tx, held_id: Str, lost_id: Str, code: Code) {
  db.issue_code(held_id, code)
  news.tell(db, edit tx, lost_id, :ready_to_collect)
}

export mutation new_code(_user: User, id: Text) -> After<NewCode, ()> {
  After(NewCode { lost_id: id, code: draw_code() })
}

data NewCode { lost_id: Text, code: Code }

NewCode is backend.Change {
  fn save(self, user: User, edit db: State, edit _tx: Tx) {
    reports.check_under_way(access.own_loss(db, user, @lost_id))
    held_id = db.partner_of(@lost_id) else fail no_code()
    if db.code_status(held_id) is none { fail no_code() }
    db.issue_code(held_id, @code)
  }
}

fn no_code() -> calls.CallError {
  calls.invalid("The desk has no bag for you to collect. It may have called that off.")
}
