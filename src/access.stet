// Who may see and do what. Queries and mutations get their rows from these functions, and don't
// test the user themselves.
import calls
import server/backend { Tx, User }
import server/private_rows
import ./roles { Role }
import ./state { Code, Contact, Report, Shelf, State }
import ./words { Description }

// By id, from the oldest.
pub type Reports = Map<Text, Report>

// Whether the account has a desk role. That's enough for names and People, but not for reports.
fn is_staff(user: User) -> Bool { user.role >= Role.staff.rank() }

// ## Travelers

// A desk account can read what holders have recorded, so it mustn't be able to claim their bags.
// `user` has the role that the request began with, and they may have been promoted since.
pub fn check_may_report(user: User, tx: Tx) {
  account = tx.members.get(user.id) else panic("the caller has an account")
  if is_staff(user) or account.role >= Role.staff.rank() {
    fail calls.forbidden(
      "A desk account can't report bags, since it can read the holders' details."
    )
  }
}

pub fn own_reports(db: State, user: User) -> Reports {
  claim every id: Text {
    result.has(id) == (db.reports.row(id)?.traveler_id == user.id)
  }

  db.reports.all_with_key(it => it.traveler, user.id).to_map()
}

// Someone else's report gets the same answer as one that doesn't exist.
pub fn own_report(db: State, user: User, id: Str) -> Report {
  if db.reports.get(id) is some(report) and report.traveler_id == user.id { return report }
  fail calls.not_found()
}

pub fn own_report_to_change(db: State, user: User, id: Str) -> Report {
  report = own_report(db, user, id)
  if report.came_to_desk() {
    fail calls.invalid("You've handed this bag in, so only the desk can change its report.")
  }

  report
}

pub fn own_loss(db: State, user: User, id: Str) -> Report {
  report = own_report(db, user, id)
  if report.side is :held {
    fail calls.forbidden("Only its owner can say whether a bag is back.")
  }

  report
}

// The code for collecting the bag that a report of the user's is about.
pub fn own_code(db: State, user: User, lost_id: Str) -> Code? {
  // It's only given to that bag's approved owner.
  claim if result is not none {
    db.reports.row(lost_id)?.traveler_id == user.id and any held_id: Text {
      db.introductions.row(held_id)?.lost_id == lost_id and result == db.code_of(held_id)
    }
  }

  report = try db.reports.get(lost_id)
  if report.traveler_id != user.id or report.ending is not none { return none }
  (held_id, introduction) = try db.introduction_for(lost_id)
  if introduction.lost_id != lost_id { return none }
  db.code_of(held_id)
}

// ## The desk

fn check_is_staff(user: User) {
  if not is_staff(user) { fail calls.forbidden("Only the luggage desk can do that.") }
}

// An agent has a desk role, and has never reported a bag. An earlier release may have given that
// role to someone who had. They're kept from all the reports, since a correction can match any of
// those with theirs, or hide that the two were ever matched.
fn is_agent(db: State, user: User) -> Bool { is_staff(user) and not db.has_reported(user.id) }

pub fn check_is_agent(db: State, user: User) {
  check_is_staff(user)
  if not is_agent(db, user) {
    fail calls.forbidden(
      "This account has reported a bag, so it can't work the desk. An admin can invite you at another address."
    )
  }
}

pub fn desk_report(db: State, user: User, id: Str) -> Report {
  check_is_agent(db, user)
  db.reports.get(id) else fail calls.not_found()
}

pub fn desk_reports(db: State, user: User) -> Reports {
  check_is_agent(db, user)
  db.reports.all().to_map()
}

pub fn desk_reports_under_way(db: State, user: User) -> Reports {
  check_is_agent(db, user)
  db.reports.all_by(it => it.under_way).to_map()
}

pub fn desk_reports_by(db: State, user: User, traveler_id: Str) -> Reports {
  check_is_agent(db, user)
  db.reports.all_with_key(it => it.traveler, traveler_id).to_map()
}

pub fn bag_at_desk(db: State, user: User, id: Str) -> Report {
  report = desk_report(db, user, id)
  if not report.came_to_desk() { fail calls.invalid("That bag isn't at the desk.") }
  report
}

// Where a bag that came to the desk is, or last was.
pub fn shelf(db: State, user: User, held_id: Str) -> Shelf {
  claim succeeds == (user.role >= Role.staff.rank() and not db.has_reported(user.id))

  check_is_agent(db, user)
  db.shelf_of(held_id) else panic("a bag is shelved as it's taken in")
}

// What agents have written about a bag at the desk.
pub fn desk_entries(db: State, user: User, report_id: Str) -> List<Text> {
  claim succeeds == (user.role >= Role.staff.rank() and not db.has_reported(user.id))

  check_is_agent(db, user)
  db.desk_entries_of(report_id).map(text => Text(text))
}

pub fn whole_description(db: State, user: User, report_id: Str) -> Description {
  Description {
    entries: description(db, user, report_id),
    desk_entries: desk_entries(db, user, report_id),
  }
}

// ## Names

pub fn own_name(db: State, user: User) -> Text {
  claim before State.name_of(_, user_id) { user_id == user.id }

  db.name_of(user.id)
}

pub fn name_for_desk(db: State, user: User, user_id: Str) -> Text {
  claim succeeds == (user.role >= Role.staff.rank())

  check_is_staff(user)
  db.name_of(user_id)
}

// Who filed a report or made a ruling, as the desk is told. No account is behind a logged bag or a
// ruling that the server made, so those are in the name of the desk itself.
pub fn author_name(db: State, user: User, author_id: Str?) -> Text {
  name_for_desk(db, user, author_id else return "the desk")
}

// The name of the traveler at the other end of the introduction that a report of the user's has.
pub fn partner_name(db: State, user: User, own_id: Str) -> Text? {
  // It's given just when the report is the user's, and has an introduction to a traveler, and the
  // bag hasn't come to the desk.
  claim (result is not none)
    == (db.reports.row(own_id) is some(own)
      and own.traveler_id == user.id
      and db.partner_of(own_id) is some(other_id)
      and db.reports.row(other_id) is some(other)
      and other.traveler_id is not none
      and own.arrival is none
      and other.arrival is none)

  // It's that of the other traveler.
  claim if result is some(name) {
    db.partner_of(own_id) is some(other_id)
      and db.reports.row(other_id)?.traveler_id is some(other_traveler_id)
      and name == db.name_of(other_traveler_id)
  }

  db.name_of(try partner_id(db, user, own_id))
}

// Nobody has to meet over a bag that's at the desk.
fn partner_id(db: State, user: User, own_id: Str) -> Text? {
  claim if result is not none {
    any held_id: Text {
      db.introductions.row(held_id) is some(introduction)
        and db.reports.row(held_id) is some(held)
        and db.reports.row(introduction.lost_id) is some(lost)
        and held.arrival is none
        and ((held.traveler_id == user.id and lost.traveler_id == result)
          or (lost.traveler_id == user.id and held.traveler_id == result))
    }
  }

  own = try db.reports.get(own_id)
  if own.traveler_id != user.id { return none }
  other = db.report(try db.partner_of(own_id))
  if own.came_to_desk() or other.came_to_desk() { none } else { other.traveler_id }
}

// ## Private rows

// What a report's traveler has written, which is empty if the user may not read it.
pub fn description(db: State, user: User, report_id: Str) -> List<Text> {
  // Only its author and the desk can read it.
  claim if not result.is_empty() {
    db.reports.row(report_id)?.traveler_id == user.id or user.role >= Role.staff.rank()
  }

  // Whatever their role, nobody who has reported a bag reads another's description. This doesn't
  // ask what either bag is like, since a correction can match the two at any time.
  claim every own_id: Text {
    if db.reports.row(own_id)?.traveler_id == user.id
        and db.reports.row(report_id)?.traveler_id != user.id {
      result.is_empty()
    }
  }

  report = db.reports.get(report_id) else return []
  if report.traveler_id != user.id and not is_agent(db, user) { return [] }
  reader = private_rows.read_as(report.traveler_id else return [])
  db.entries_of(report_id).filter_map(row => row.1.read(reader).map(text => Text(text)))
}

pub fn own_contact(db: State, user: User) -> Contact? {
  claim if result is not none {
    db.contact_of(user.id) is some(own)
      and own.owner == user.id
      and result == own.read(private_rows.read_as(user.id))
  }

  stored = try db.contact_of(user.id)
  stored.read(private_rows.read_as(user.id))
}

// How to reach the traveler at the other end of the introduction that a report of the user's has.
pub fn partner_contact(db: State, user: User, own_id: Str) -> Contact? {
  // It's only given to someone who has been introduced, and it's that of the other traveler.
  claim if result is not none {
    db.reports.row(own_id) is some(own)
      and own.traveler_id == user.id
      and own.ending is none
      and own.arrival is none
      and db.partner_of(own_id) is some(other_id)
      and db.reports.row(other_id)?.arrival is none
      and db.reports.row(other_id)?.traveler_id is some(other_traveler_id)
      and db.contact_of(other_traveler_id) is some(theirs)
      and result == theirs.read(private_rows.read_as(other_traveler_id))
  }

  if db.reports.get(own_id)?.ending is not none { return none }
  id = try partner_id(db, user, own_id)
  stored = try db.contact_of(id)
  stored.read(private_rows.read_as(id))
}
