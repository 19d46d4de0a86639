// What an agent reads in order to decide: one report, beside each that it may match.
import server/backend { User }
import ../share/bags { Bag, Side }
import ../share/stages { Stage }
import ./access
import ./decisions
import ./desk_drawings
import ./matching
import ./mix_ups { MixUp }
import ./near_misses { Difference }
import ./roles { Role }
import ./shared_words
import ./state { Report, Shelf, State }
import ./words { Piece }

// Each comparison holds two whole descriptions, so a screen has room for only so many.
const max_comparisons = 100
const max_near_misses = 5

// One report, as the desk reads it.
pub data Statement {
  id: Text,
  revision: Int,
  bag: Bag,
  traveler: Text,
  is_disabled: Bool,
  filed_at: Moment,
  entries: List<List<Piece>>,
  desk_entries: List<List<Piece>>,
  came_to_desk: Bool,
  is_asked_for_more: Bool,
  earlier_bags: List<Bag>,

  // Their other reports of this side. Several may be a family's bags, or else guesses.
  other_ids: List<Text>,
}

pub data Comparison { held: Statement, lost: Statement, shared_count: Int }

pub data NearMiss { comparison: Comparison, difference: Difference }

// A comparison that has been approved, or ruled out.
pub data Decided { comparison: Comparison, decided_by: Text, at: Moment }

// Which agent took a bag in or gave it out, and when.
pub data Receipt { agent: Text, at: Moment }

// A bag's time at the desk. It has `tries_left` if it has a code.
pub data Custody {
  was_handed_in: Bool,
  shelf: Shelf,
  taken_in: Receipt,
  given_out: Receipt?,
  tries_left: Int?,
}

pub data Review {
  side: Side,
  bag: Bag,
  stage: Stage,
  subject: Statement,
  suggested: List<Comparison>,  // with the most words in common first
  unshown_count: Int,           // of the suggestions that there's no room for
  near_misses: List<NearMiss>,  // in the same order
  unshown_near_miss_count: Int,
  approved: Decided?,
  ruled_out: List<Decided>,
  custody: Custody?,
  mix_up: MixUp?,  // the one that a held bag is in
}

export query report(user: User, db: State, id: Text) -> Review {
  // A traveler is refused before near misses are looked for.
  claim if user.role < Role.staff.rank() or db.has_reported(user.id) {
    fails and near_misses.find never called
  }

  // Every ruling on this report is in the reply, whatever has become of either report.
  claim every ids: (Text, Text) {
    if succeeds and db.ruled_out.row(ids) is not none and (ids.0 == id or ids.1 == id) {
      result.ruled_out.any(it => it.comparison.held.id == ids.0 and it.comparison.lost.id == ids.1)
    }
  }

  saved = access.desk_report(db, user, id)
  others = closest_first(db, user, id, matching.suggestions(db, id))
  shown = others[..min(others.size, max_comparisons)]
  near = closest_first(db, user, id, near_misses.find(db, id))
  shown_near = near[..min(near.size, max_near_misses)]
  Review {
    side: saved.side,
    bag: saved.bag,
    stage: matching.stage_of(db, id, saved),
    subject: statement(db, user, id, Set<Text>()),
    suggested: shown.map(other => compare_either_way(db, user, id, other)),
    unshown_count: others.size - shown.size,
    near_misses: shown_near.map(other => near_miss(db, user, id, other)),
    unshown_near_miss_count: near.size - shown_near.size,
    approved: approved(db, user, id),
    ruled_out: ruled_out(db, user, id),
    custody: custody(db, user, id, saved),
    mix_up: desk_drawings.on_day(db, user, saved.bag.landed)
      .first_where(it => it.legs.any(leg => leg.held_id == id)),
  }
}

fn custody(db: State, user: User, id: Str, saved: Report) -> Custody? {
  arrival = try saved.arrival
  Custody {
    was_handed_in: saved.traveler_id is not none,
    shelf: access.shelf(db, user, id),
    taken_in: Receipt { agent: access.name_for_desk(db, user, arrival.agent_id), at: arrival.at },
    given_out: given_out(db, user, saved),
    tries_left: db.code_status(id)?.tries_left(),
  }
}

fn given_out(db: State, user: User, saved: Report) -> Receipt? {
  ending = try saved.ending
  Receipt { agent: access.name_for_desk(db, user, try ending.given_out_by), at: ending.at }
}

// Sorts other reports from the one with the most words in common. Equals keep their order.
fn closest_first(db: State, user: User, id: Str, other_ids: [Text]) -> List<Text> {
  shared = shared_words.among(db, user, [Text(id)] + other_ids)
  counted = other_ids.map(other => (copy other, shared.count(other, id)))
  counted.sorted_by(((_, shared_count)) => -shared_count).map(((other, _)) => other)
}

fn near_miss(db: State, user: User, id: Str, other_id: Str) -> NearMiss {
  comparison = compare_either_way(db, user, id, other_id)
  difference =
    near_misses.difference(comparison.held.bag, comparison.lost.bag) else panic("it's a near miss")
  NearMiss { comparison, difference }
}

fn approved(db: State, user: User, id: Str) -> Decided? {
  (held_id, introduction) = try db.introduction_for(id)
  comparison = compare(db, user, held_id, introduction.lost_id)
  Decided {
    comparison,
    decided_by: access.name_for_desk(db, user, introduction.agent_id),
    at: introduction.at,
  }
}

fn ruled_out(db: State, user: User, id: Str) -> List<Decided> {
  claim every ids: (Text, Text) {
    if succeeds and db.ruled_out.row(ids) is not none and (ids.0 == id or ids.1 == id) {
      result.any(it => it.comparison.held.id == ids.0 and it.comparison.lost.id == ids.1)
    }
  }

  rows = db.ruled_out.all_with_key(it => it.report, id).to_list()
  shown = rows.map((((held_id, lost_id), ruling)) => Decided {
    comparison: compare(db, user, held_id, lost_id),
    decided_by: access.author_name(db, user, ruling.author_id()),
    at: ruling.at,
  })

  prove every i in 0..rows.size {
    shown[i].comparison.held.id == rows[i].0.0 and shown[i].comparison.lost.id == rows[i].0.1
  }

  shown
}

fn compare_either_way(db: State, user: User, id: Str, other_id: Str) -> Comparison {
  (held_id, lost_id) = if db.report(id).side is :held { (id, other_id) } else { (other_id, id) }
  compare(db, user, held_id, lost_id)
}

fn compare(db: State, user: User, held_id: Str, lost_id: Str) -> Comparison {
  claim if succeeds { result.held.id == held_id and result.lost.id == lost_id }

  shared = shared_words.among(db, user, [held_id, lost_id])
  stems = shared.stems(held_id, lost_id)
  Comparison {
    held: statement(db, user, held_id, stems),
    lost: statement(db, user, lost_id, stems),
    shared_count: shared.count(held_id, lost_id),
  }
}

fn statement(db: State, user: User, id: Str, shared: Set<Text>) -> Statement {
  saved = access.desk_report(db, user, id)
  their_ids: List<Text> = if saved.traveler_id is some(traveler_id) {
    access.desk_reports_by(db, user, traveler_id).keys()
  } else {
    []
  }

  (entries, desk_entries) = words.marked(access.whole_description(db, user, id), shared)
  Statement {
    id,
    revision: decisions.revision_of(db, id),
    bag: saved.bag,
    traveler: access.author_name(db, user, saved.traveler_id),
    is_disabled: db.is_traveler_disabled(saved),
    filed_at: saved.filed_at,
    entries,
    desk_entries,
    came_to_desk: saved.came_to_desk(),
    is_asked_for_more: saved.is_asked_for_more,
    earlier_bags: saved.earlier_bags,
    other_ids: their_ids.filter(other => other != id and db.report(other).side == saved.side),
  }
}
