// The desk's first screen, which has the work that's waiting.
import server/backend { User }
import ../share/bags { Bag }
import ./access
import ./account
import ./matching
import ./state { State }

// A held bag, with the names of the travelers who may own it.
pub data QueuedBag { key id: Text, bag: Bag, holder: Text, claimants: List<Text>, since: Moment }

pub data Overview { to_compare: List<QueuedBag> = [], unmatched_count: Int = 0 }

// The bag that has waited longest comes first.
export query overview(user: User, db: State) -> Overview {
  var work = Overview {}
  for id, report in access.desk_reports_under_way(db, user) {
    others = matching.suggestions(db, id)
    if others.is_empty() {
      work.unmatched_count += 1
    } else if report.side is :held {
      work.to_compare.push(QueuedBag {
        id,
        bag: report.bag,
        holder: account.name_of(db, report.traveler_id),
        claimants: others.map(other => traveler_name(db, other)),
        since: report.filed_at,
      })
    }
  }

  work
}

fn traveler_name(db: State, report_id: Str) -> Text {
  account.name_of(db, db.report(report_id).traveler_id)
}
