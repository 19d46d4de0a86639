// The links that a day's drawings are made from: each match that's approved or suggested. Nothing
// here reads a description or a name, since travelers' drawings use it too.
import time
import ../share/stages { Stage }
import ./chains { Chain, Link }
import ./matching
import ./state { State }

// Each possible match takes time and memory to draw, and n bags that look alike have n² of them.
const max_links = 20_000

// If a day has too many possible matches, a held bag with this many lookalikes or more is left out
// of its drawings, so that the rest can still be drawn.
fn crowd_size(db: State, day: time.Date) -> Int? {
  var counts = List<Int>(), total = 0
  for row in db.reports.all_with_key(it => it.held_on, day) {
    if matching.is_matchable(db, row.key()) {
      counts.push(matching.lookalike_count(db, row.value()))
    }
  }

  for count in counts.sorted() {
    total += count
    if total > max_links { return count }
  }

  none
}

pub fn is_crowded(db: State, day: time.Date) -> Bool { crowd_size(db, day) is not none }

pub fn on_day(db: State, day: time.Date) -> List<Link> {
  crowd = crowd_size(db, day) else Int.max_value()
  var links = List<Link>()
  for row in db.reports.all_with_key(it => it.held_on, day) {
    (held_id, holder) = (row.key(), row.value().traveler_id)
    lost_ids: List<Text> = if db.partner_of(held_id) is some(lost_id) {
      [lost_id]
    } else if matching.is_matchable(db, held_id)
        and matching.lookalike_count(db, row.value()) < crowd {
      matching.suggestions(db, held_id)
    } else {
      []
    }

    for lost_id in lost_ids {
      owner = db.report(lost_id).traveler_id else panic("only a traveler loses a bag")
      links.push(Link { held_id, lost_id, holder, owner })
    }
  }

  // What has been approved is certain, so chains are built around it.
  links.sorted_by(link => stage_of(db, link) is :suggested)
}

// The swaps and chains that still have a bag to get home.
pub fn unfinished_chains(db: State, links: [Link]) -> List<Chain> {
  chains.find_all(links).filter(chain => chain.any(link => stage_of(db, link) is not :returned))
}

pub fn has_rivals(db: State, chain: [Link]) -> Bool {
  chain.any(
    link => matching.first_suggestions(db, link.held_id, 2).size > 1
      or matching.first_suggestions(db, link.lost_id, 2).size > 1
  )
}

pub fn stage_of(db: State, link: Link) -> Stage {
  if not db.introductions.has(link.held_id) { return :suggested }
  held = db.report(link.held_id)
  if held.ending is not none { return :returned }
  if held.came_to_desk() { :awaiting_collection } else { :introduced }
}
