// Collecting a bag from the desk. Its owner is given a code, and an agent types that.
import calls
import server/backend { After, Tx, User }
import ./access
import ./news
import ./reports
import ./state { Code, CodeStatus, Ending, State, code_count }

// A change can't draw a random number, so a mutation that may need a code draws one first.
pub fn draw_code() -> Code {
  bits = Random.bytes(8).be64(0) else panic("that's eight bytes")
  Int(bits % code_count)
}

// Call this in the change that leaves a bag both at the desk and approved.
pub fn begin(edit db: State, edit tx: Tx, held_id: Str, lost_id: Str, code: Code) {
  db.issue_code(held_id, code)
  news.tell(db, edit tx, lost_id, :ready_to_collect)
}

export mutation new_code(_user: User, id: Text) -> After<NewCode, ()> {
  After(NewCode { lost_id: id, code: draw_code() })
}

data NewCode { lost_id: Text, code: Code }

NewCode is backend.Change {
  fn save(self, user: User, edit db: State, edit _tx: Tx) {
    reports.check_under_way(access.own_loss(db, user, @lost_id))
    (held_id, _) = db.introduction_for(@lost_id) else fail no_code()
    if not db.report(held_id).came_to_desk() { fail no_code() }
    _ = live_status(db, held_id, @lost_id)
    db.issue_code(held_id, @code)
  }
}

fn no_code() -> calls.CallError {
  calls.invalid("The desk has no bag for you to collect. It may have called that off.")
}

// A wrong code isn't a refusal, since that would save nothing, and the try has to count.
pub type Attempt = given_out | wrong

export mutation give_out(user: User, edit db: State, edit tx: Tx, id: Text, code: Text) -> Attempt {
  // The bag's report ends only on its current code, and not after five wrong tries.
  claim if db.reports.row(id)?.ending != old db.reports.row(id)?.ending {
    read_code(code) is some(given)
      and old db.code_of(id) == given
      and old db.code_status(id) is some(earlier)
      and earlier.wrong_tries < 5
  }

  // Each wrong code is counted.
  claim if succeeds and result is :wrong {
    old db.code_status(id) is some(earlier)
      and db.code_status(id)?.wrong_tries == earlier.wrong_tries + 1
  }

  reports.check_under_way(access.bag_at_desk(db, user, id))
  lost_id = db.introductions.get(id)?.lost_id
    else fail calls.invalid("This bag has no approved owner, so it has no code.")

  if live_status(db, id, lost_id).is_locked() {
    fail calls.invalid("This code is locked. The owner can get a new one on their page.")
  }

  typed = read_code(code) else fail calls.invalid("Enter the code's six digits.", field: "code")
  if not db.try_code(id, typed) { return :wrong }
  db.give_back(id, lost_id, Ending { outcome: :returned, at: tx.now, given_out_by: tx.user_id })
  news.tell(db, edit tx, id, :returned)
  :given_out
}

// The status of the code for a bag that's waiting at the desk for this owner.
fn live_status(db: State, held_id: Str, lost_id: Str) -> CodeStatus {
  status = db.code_status(held_id) else panic("an approved bag at the desk has a code")

  // The rules are proved from any rows at all, so they need these tests.
  is_sound = db.is_pair(held_id, lost_id)
    and db.introductions.get(held_id)?.lost_id == lost_id
    and db.partner_of(lost_id) == held_id
    and db.report(lost_id).ending is none
  if not is_sound or status.is_used { panic("an introduction's reports and its code end together") }
  status
}

fn read_code(text: Str) -> Code? {
  digits = text.replace(" ", "")
  if digits.size != 6 { return none }
  Code.of(try digits.parse_digits(10))
}
