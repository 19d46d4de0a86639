// Who may see and do what. Queries and mutations get their rows from these functions, and don't
// test the user themselves.
import calls
import server/backend { User }
import server/private_rows { Private }
import ./roles { Role }
import ./state { EntryText, Report, State }

fn is_agent(user: User) -> Bool { user.role >= Role.staff.rank() }

// ## Travelers

// A desk account can read what holders have recorded, so it mustn't be able to claim their bags.
pub fn check_may_report(user: User) {
  if is_agent(user) {
    fail calls.forbidden(
      "A desk account can't report bags, since it can read the holders' details."
    )
  }
}

// The user's reports, by id, from the oldest.
pub fn own_reports(db: State, user: User) -> Map<Text, Report> {
  db.reports.all_with_key(it => it.traveler, user.id).to_map()
}

// Someone else's report gets the same answer as one that doesn't exist.
pub fn own_report(db: State, user: User, id: Str) -> Report {
  if db.reports.get(id) is some(report) and report.traveler_id == user.id { return report }
  fail calls.not_found()
}

// ## The desk

fn check_is_agent(user: User) {
  if not is_agent(user) { fail calls.forbidden("Only the luggage desk can do that.") }
}

// An agent may have been a traveler first. They're then kept from all of that day's reports, since
// a mix-up can cross from one flight to another.
fn may_judge(db: State, user: User, report: Report) -> Bool {
  is_agent(user) and not db.has_stake(user.id, report.bag.landed)
}

// By id, from the oldest.
pub fn desk_reports_under_way(db: State, user: User) -> Map<Text, Report> {
  check_is_agent(user)
  var reports = db.reports.all_by(it => it.under_way).to_map()
  reports.retain((_, report) => may_judge(db, user, report))
  reports
}

// ## Private rows

// A report's description, which is empty if the user may not read it.
pub fn description(db: State, user: User, report_id: Str) -> List<Text> {
  db.entries.all().under(report_id).values().filter_map(stored => read_entry(user, stored))
}

pub fn read_entry(user: User, stored: Private<EntryText>) -> Text? {
  claim (result is not none) == (stored.owner == user.id)

  stored.read(private_rows.read_as(user.id))
}
