// The desk's first screen, which has the work that's waiting.
import fields
import time
import server/backend { Now, User }
import ../share/bags { Bag, BagSize, Color }
import ../share/stages { Stage }
import ./access
import ./desk_drawings
import ./links
import ./matching
import ./mix_ups { MixUp }
import ./state { State }

const max_names = 5

// A held bag, with the names of the first few travelers who may own it.
pub data QueuedBag {
  key id: Text,
  bag: Bag,
  holder: Text,
  is_at_desk: Bool,
  claimants: List<Text>,
  has_more_claimants: Bool,
  since: Moment,
}

// A line of "At the desk".
pub data ShelvedBag {
  id: Text,
  bag: Text,
  color: Color,
  size: BagSize,
  flight: Text,
  landed: time.Date,
  shelf: Text,
  stage: Stage,
  arrived_at: Moment,
}

pub ShelvedBag is fields.Fields

pub data Overview {
  to_compare: List<QueuedBag> = [],
  handovers: List<QueuedBag> = [],
  at_desk: List<ShelvedBag> = [],
  mix_ups: List<MixUp> = [],
  crowded_days: List<time.Date> = [],  // those on which not every bag could be drawn
  unmatched_count: Int = 0,
  returned_this_week: Int,
}

// The bag that has waited longest comes first.
export query overview(user: User, db: State, now: Now) -> Overview {
  var work = Overview {
    returned_this_week: db.reports.all_by(it => it.returned).after(now - 168h).count(),
  }

  for id, report in access.desk_reports_under_way(db, user) {
    stage = matching.stage_of(db, id, report)
    match stage {
      :unmatched => work.unmatched_count += 1
      :suggested if report.side is :held => {
        lost_ids = matching.first_suggestions(db, id, max_names + 1)
        work.to_compare.push(queued(db, user, id, lost_ids, report.filed_at))
      }
      else => {}
    }

    if db.introductions.get(id) is some(introduction) {
      work.handovers.push(queued(db, user, id, [introduction.lost_id], introduction.at))
    }

    if report.arrival is some(arrival) {
      work.at_desk.push(shelved(db, user, id, report.bag, stage, arrival.at))
    }
  }

  for day in Set.of((work.to_compare + work.handovers).map(it => it.bag.landed)) {
    work.mix_ups.extend(desk_drawings.on_day(db, user, day))
    if links.is_crowded(db, day) { work.crowded_days.push(day) }
  }

  work.handovers.sort_by(handover => handover.since)
  work.at_desk.sort_by(line => line.arrived_at)
  work
}

fn shelved(
  db: State,
  user: User,
  id: Str,
  bag: Bag,
  stage: Stage,
  arrived_at: Moment,
) -> ShelvedBag {
  ShelvedBag {
    id,
    bag: bag.title(),
    color: bag.color,
    size: bag.size,
    flight: "{bag.flight}",
    landed: bag.landed,
    shelf: access.shelf(db, user, id),
    stage,
    arrived_at,
  }
}

fn queued(db: State, user: User, id: Str, lost_ids: [Text], since: Moment) -> QueuedBag {
  named_ids = lost_ids[..min(lost_ids.size, max_names)]
  QueuedBag {
    id,
    bag: db.report(id).bag,
    holder: reporter_name(db, user, id),
    is_at_desk: db.report(id).came_to_desk(),
    claimants: named_ids.map(lost_id => reporter_name(db, user, lost_id)),
    has_more_claimants: lost_ids.size > max_names,
    since,
  }
}

fn reporter_name(db: State, user: User, report_id: Str) -> Text {
  access.author_name(db, user, db.report(report_id).traveler_id)
}
