// All that a traveler is shown about their reports.
import server/backend { User }
import ../share/bags { Bag, Side }
import ./access
import ./state { Ending, Report, State }

pub data MyReport { key id: Text, side: Side, bag: Bag, description: List<Text>, ending: Ending? }

export query list(user: User, db: State) -> List<MyReport> {
  access.own_reports(db, user).map((id, report) => shown(db, user, id, report))
}

export query one(user: User, db: State, id: Text) -> MyReport {
  shown(db, user, id, access.own_report(db, user, id))
}

fn shown(db: State, user: User, id: Str, report: Report) -> MyReport {
  MyReport {
    id,
    side: report.side,
    bag: report.bag,
    description: access.description(db, user, id),
    ending: report.ending,
  }
}
