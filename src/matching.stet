// Which reports may be about the same bag. Suggestions aren't saved, so they follow each change to
// a report. Nothing here reads a description, since travelers are shown the outcome.
import ../share/bags { Side }
import ../share/stages { Stage }
import ./state { Report, State }

// Whether the app suggests that the bag in `held_id` is the one that was lost in `lost_id`.
pub fn is_suggested(db: State, held_id: Str, lost_id: Str) -> Bool {
  claim result
    == (db.reports.row(held_id) is some(held)
      and db.reports.row(lost_id) is some(lost)
      and held.side is :held
      and lost.side is :lost
      and held.bag.flight == lost.bag.flight
      and held.bag.landed == lost.bag.landed
      and held.bag.color == lost.bag.color
      and held.bag.size == lost.bag.size
      and held.traveler_id != lost.traveler_id
      and not (lost.traveler_id is some(claimant_id) and db.disabled.row(claimant_id) is not none)
      and held.ending is none
      and lost.ending is none
      and db.partner_of(held_id) is none
      and db.partner_of(lost_id) is none
      and db.ruled_out.row((held_id, lost_id)) is none)

  db.is_pair(held_id, lost_id)
    and is_matchable(db, held_id)
    and is_matchable(db, lost_id)
    and not db.ruled_out.has((held_id, lost_id))
}

// Whether a report is still looking for a match.
pub fn is_matchable(db: State, id: Str) -> Bool {
  db.reports.get(id) is some(report)
    and report.ending is none
    and not is_set_aside(db, report)
    and db.partner_of(id) is none
}

// A bag that a disabled traveler holds is still matched, since its owner needs it.
fn is_set_aside(db: State, report: Report) -> Bool {
  report.side is :lost and db.is_traveler_disabled(report)
}

// The ids of the reports that are suggested for this one, which may be of either side.
pub fn suggestions(db: State, id: Str) -> List<Text> {
  claim every other: Text {
    result.has(other) == (is_suggested(db, id, other) or is_suggested(db, other, id))
  }

  report = db.reports.get(id) else return []
  lookalikes = db.reports.all_with_key(it => it.look, wanted_look(report)).keys()
  lookalikes.filter(other => is_suggested(db, id, other) or is_suggested(db, other, id))
}

// The first few of `suggestions`. A screen that lists many reports uses this, or its work would
// grow with the square of their number.
pub fn first_suggestions(db: State, id: Str, limit: Size) -> List<Text> {
  claim every other in result { is_suggested(db, id, other) or is_suggested(db, other, id) }

  // None is missed, unless there's no room for it.
  claim every other: Text {
    if is_suggested(db, id, other) or is_suggested(db, other, id) {
      result.has(other) or result.size == limit
    }
  }

  // The tests of `is_set_aside` are only for speed, once the desk has disabled a crowd.
  report = db.report(id)
  if is_set_aside(db, report) { return [] }
  var found = List<Text>()
  for row in db.reports.all_with_key(it => it.look, wanted_look(report)) {
    invariant every other: Text {
      if is_suggested(db, id, other) or is_suggested(db, other, id) {
        found.has(other) or _rest.rows_left().has(other)
      }
    }

    if found.size == limit { break }
    if is_set_aside(db, row.value()) { continue }
    other = row.key()
    if is_suggested(db, id, other) or is_suggested(db, other, id) { found.push(other) }
  }

  found
}

// A report has at most this many suggestions.
pub fn lookalike_count(db: State, report: Report) -> Int {
  db.reports.count_by(it => it.look, wanted_look(report))
}

fn wanted_look(report: Report) -> state.LookKey { state.look_key(report.bag, wanted_side(report)) }

pub fn wanted_side(report: Report) -> Side {
  if report.side is :held { :lost } else { :held }
}

pub fn stage_of(db: State, id: Str, report: Report) -> Stage {
  match report.ending?.outcome {
    some(:returned) => :returned
    some(:withdrawn) => :withdrawn
    some(:closed) => :closed
    none if db.is_for_collection(id) => :awaiting_collection
    none if db.partner_of(id) is not none => :introduced
    none if first_suggestions(db, id, 1).is_empty() => :unmatched
    none => :suggested
  }
}
