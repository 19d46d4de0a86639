// All that a traveler is shown about their reports.
import server/backend { User }
import ../share/bags { Bag, Side }
import ../share/stages { Stage }
import ./access
import ./matching
import ./state { Contact, Report, State }

// The traveler at the other end of an introduction.
pub data Partner { name: Text, email: Text, phone: Text, whereabouts: Text, introduced_at: Moment }

// What an owner needs in order to collect their bag from the desk.
pub data Pickup { code: Text, is_locked: Bool, introduced_at: Moment }

pub data MyReport {
  key id: Text,
  side: Side,
  bag: Bag,
  description: List<Text>,
  is_asked_for_more: Bool,
  is_handed_in: Bool,
  stage: Stage,
  match_count: Int,
  ruled_out_count: Int,
  partner: Partner?,
  pickup: Pickup?,
}

export query list(user: User, db: State) -> List<MyReport> {
  access.own_reports(db, user).keys().map(id => shown(db, user, id, db.report(id)))
}

export query has_any(user: User, db: State) -> Bool { not access.own_reports(db, user).is_empty() }

export query one(user: User, db: State, id: Text) -> MyReport {
  shown(db, user, id, access.own_report(db, user, id))
}

fn shown(db: State, user: User, id: Str, report: Report) -> MyReport {
  MyReport {
    id,
    side: report.side,
    bag: report.bag,
    description: access.description(db, user, id),
    is_asked_for_more: report.is_asked_for_more,
    is_handed_in: report.came_to_desk(),
    stage: matching.stage_of(db, id, report),
    match_count: matching.suggestions(db, id).size,
    ruled_out_count: db.ruled_out.count_by(it => it.report, id),
    partner: partner(db, user, id),
    pickup: pickup(db, user, id),
  }
}

fn partner(db: State, user: User, id: Str) -> Partner? {
  Contact { email, phone, whereabouts } = try access.partner_contact(db, user, id)
  name = try access.partner_name(db, user, id)
  (_, introduction) = try db.introduction_for(id)
  Partner { name, email, phone, whereabouts, introduced_at: introduction.at }
}

fn pickup(db: State, user: User, id: Str) -> Pickup? {
  code = try access.own_code(db, user, id)
  (held_id, introduction) = try db.introduction_for(id)
  status = try db.code_status(held_id)
  Pickup { code: code.zero_pad(6), is_locked: status.is_locked(), introduced_at: introduction.at }
}
