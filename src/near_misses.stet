// Bags at the desk that almost agree with a lost one. Like suggestions, these aren't saved. Only
// the desk is told of them, so they're kept apart from matching.stet, which travelers' screens use.
import ../share/bags { Bag, Side }
import ./matching
import ./state { State }

pub type Difference = color | size | flight | day

// The one thing in which two bags differ, if they're that close.
pub fn difference(ours: Bag, theirs: Bag) -> Difference? {
  claim (result is not none) == are_close(ours, theirs)

  // The agent is told of the very part that the correction will change.
  claim match result {
    some(:color) => ours.color != theirs.color
    some(:size) => ours.size != theirs.size
    some(:flight) => ours.flight != theirs.flight
    some(:day) => ours.landed != theirs.landed
    none => true
  }

  days_apart = Int(ours.landed.day_number()) - theirs.landed.day_number()
  match (
    ours.color == theirs.color,
    ours.size == theirs.size,
    ours.flight == theirs.flight,
    days_apart,
  ) {
    (false, true, true, 0) => :color
    (true, false, true, 0) => :size
    (true, true, false, 0) => :flight
    (true, true, true, -1 | 1) => :day
    else => none
  }
}

// Whether changing one part of our bag, or moving its day by one, would make it theirs.
spec fn are_close(ours: Bag, theirs: Bag) -> Bool {
  (ours.color != theirs.color and Bag { ..ours, color: theirs.color } == theirs)
    or (ours.size != theirs.size and Bag { ..ours, size: theirs.size } == theirs)
    or (ours.flight != theirs.flight and Bag { ..ours, flight: theirs.flight } == theirs)
    or ((Int(ours.landed.day_number()) - theirs.landed.day_number()).abs() == 1
      and Bag { ..ours, landed: theirs.landed } == theirs)
}

// Whether the desk has a bag that's nearly like one that someone else has lost.
pub fn is_near_pair(db: State, held_id: Str, lost_id: Str) -> Bool {
  held = db.reports.get(held_id) else return false
  lost = db.reports.get(lost_id) else return false
  (held.side, lost.side) == (:held, :lost)
    and held.came_to_desk()
    and difference(held.bag, lost.bag) is not none
    and held.traveler_id != lost.traveler_id
}

// Whatever else would stop a pair from being suggested stops this too.
pub fn is_near_miss(db: State, held_id: Str, lost_id: Str) -> Bool {
  claim result
    == (db.reports.row(held_id) is some(held)
      and db.reports.row(lost_id) is some(lost)
      and held.side is :held
      and lost.side is :lost
      and held.arrival is not none
      and are_close(held.bag, lost.bag)
      and held.traveler_id != lost.traveler_id
      and not (lost.traveler_id is some(claimant_id) and db.disabled.row(claimant_id) is not none)
      and held.ending is none
      and lost.ending is none
      and db.partner_of(held_id) is none
      and db.partner_of(lost_id) is none
      and db.ruled_out.row((held_id, lost_id)) is none)

  is_near_pair(db, held_id, lost_id)
    and matching.is_matchable(db, held_id)
    and matching.is_matchable(db, lost_id)
    and not db.ruled_out.has((held_id, lost_id))
}

// The ids of a report's near misses, from the earliest filed. It may be of either side.
pub fn find(db: State, id: Str) -> List<Text> {
  claim every other: Text {
    result.has(other) == (is_near_miss(db, id, other) or is_near_miss(db, other, id))
  }

  report = db.reports.get(id) else return []
  (day, wanted) = (Int(report.bag.landed.day_number()), matching.wanted_side(report))
  nearby =
    landed_on(db, wanted, day - 1) + landed_on(db, wanted, day) + landed_on(db, wanted, day + 1)
  nearby
    .filter(other => is_near_miss(db, id, other) or is_near_miss(db, other, id))
    .sorted_by(other => (db.report(other).filed_at, copy other))
}

fn landed_on(db: State, side: Side, day_number: Int) -> List<Text> {
  db.reports.all_with_key(it => it.day, (side.name, day_number)).keys()
}
