// Who may see and do what. Queries and mutations get their rows from these functions, and don't
// test the user themselves.
import calls
import server/backend { User }
import ./roles { Role }
import ./state { Report, State }

// A desk account can read what holders have recorded, so it mustn't be able to claim their bags.
pub fn check_may_report(user: User) {
  if user.role >= Role.staff.rank() {
    fail calls.forbidden(
      "A desk account can't report bags, since it can read the holders' details."
    )
  }
}

// The user's reports, by id, from the oldest.
pub fn own_reports(db: State, user: User) -> Map<Text, Report> {
  db.reports.all_with_key(it => it.traveler, user.id).to_map()
}
