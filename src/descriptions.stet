// What a traveler says is on the outside of a bag. It can be added to but not rewritten, so a
// claimant who is guessing leaves every guess for the agent to read.
import calls
import server/backend { Tx, User }
import server/private_rows { Private }
import ./access
import ./news
import ./reports
import ./state { Report, State }

pub type EntryText = state.EntryText

const max_entries = 10

export mutation add(user: User, edit db: State, edit tx: Tx, id: Text, text: EntryText) {
  saved = access.own_report_to_change(db, user, id)
  check_has_room(db, id, saved)
  save_entry(edit db, edit tx, id, text)
  db.reports.put(id, Report { ..saved, is_asked_for_more: false })
}

// The agent can't word the question, since "Does it have a ribbon?" would give the answer away.
export mutation ask_for_more(user: User, edit db: State, edit tx: Tx, id: Text) {
  saved = access.desk_report(db, user, id)
  check_has_room(db, id, saved)
  if saved.came_to_desk() {
    fail calls.invalid("This bag is at the desk, so add to its detail yourself.")
  }

  if db.partner_of(id) is not none {
    fail calls.invalid("This bag has an introduction, so there's nothing left to ask.")
  }

  if saved.is_asked_for_more { return }
  db.reports.put(id, Report { ..saved, is_asked_for_more: true })
  news.tell(db, edit tx, id, :asked_for_more)
}

pub fn check_has_room(db: State, id: Str, report: Report) {
  reports.check_under_way(report)
  if db.entry_count(id) >= max_entries {
    fail calls.invalid("A description can have {max_entries} entries, and this one is full.")
  }
}

pub fn save_entry(edit db: State, edit tx: Tx, report_id: Str, text: EntryText) {
  db.add_entry((report_id, tx.new_id()), Private(tx.user_id, copy text))
}
