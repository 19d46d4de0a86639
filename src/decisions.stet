// What an agent decides about a match.
import calls { Edit, Seen }
import server/backend { After, Tx, User }
import ../share/bags { Bag }
import ./access
import ./collection
import ./matching
import ./near_misses
import ./news
import ./reports
import ./roles { Role }
import ./state { Code, Introduction, Ruling, State }

// This goes up by one with each entry and each correction, even one that puts another back.
pub fn revision_of(db: State, id: Str) -> Int {
  db.entry_count(id) + db.report(id).earlier_bags.size
}

// One report, as it was at some revision.
pub data Version { id: Text, bag: Bag, revision: Int }

// All that an agent had read when they decided. If they're undoing an approval or a ruling,
// `decided_at` is when that was made, which tells it from a later one.
pub data Pairing { held: Version, lost: Version, decided_at: Moment? = none }

fn pairing(db: State, held_id: Str, lost_id: Str, decided_at: Moment? = none) -> Pairing {
  Pairing { held: version(db, held_id), lost: version(db, lost_id), decided_at }
}

fn version(db: State, id: Str) -> Version {
  Version { id, bag: db.report(id).bag, revision: revision_of(db, id) }
}

export mutation approve(_user: User, seen: Seen<Pairing>) -> After<Approval, ()> {
  After(Approval { seen, code: collection.draw_code() })
}

// The code is only used if the bag is at the desk.
data Approval { seen: Seen<Pairing>, code: Code }

Approval is backend.Change {
  fn save(self, user: User, edit db: State, edit tx: Tx) {
    check_undecided(db, user, @seen)
    introduce(user, edit db, edit tx, @seen.value, @code)
  }
}

fn introduce(user: User, edit db: State, edit tx: Tx, approved: Pairing, code: Code) {
  (held_id, lost_id) = (approved.held.id, approved.lost.id)
  db.introductions.insert(held_id, Introduction { lost_id, agent_id: user.id, at: tx.now })
  if db.report(held_id).came_to_desk() {
    collection.begin(edit db, edit tx, held_id, lost_id, code)
  } else {
    news.tell(db, edit tx, held_id, :introduced)
    news.tell(db, edit tx, lost_id, :introduced)
  }
}

export mutation correct_and_approve(_user: User, seen: Seen<Pairing>) -> After<NearApproval, ()> {
  After(NearApproval { seen, code: collection.draw_code() })
}

data NearApproval { seen: Seen<Pairing>, code: Code }

// This is one change, so if either half is refused, nothing is saved.
NearApproval is backend.Change {
  fn save(self, user: User, edit db: State, edit tx: Tx) {
    spec ours_id = @seen.value.held.id
    spec theirs_id = @seen.value.lost.id

    // Both halves are done: our bag is now the one that the agent saw claimed, and it's approved.
    claim if succeeds {
      db.reports.row(ours_id)?.bag == @seen.value.lost.bag
        and db.introductions.row(ours_id)?.lost_id == theirs_id
    }

    // It was a near miss, with our bag as the agent saw it, and the claim is left as it was.
    claim if succeeds {
      near_misses.is_near_miss(old db, ours_id, theirs_id)
        and old db.reports.row(ours_id)?.bag == @seen.value.held.bag
        and db.reports.row(theirs_id) == old db.reports.row(theirs_id)
    }

    // Anyone else is refused before near misses are looked at.
    claim if user.role < Role.staff.rank() or old db.has_reported(user.id) {
      fails and near_misses.is_near_pair never called
    }

    (held_id, lost_id) = (@seen.value.held.id, @seen.value.lost.id)
    (held, lost) = (access.bag_at_desk(db, user, held_id), access.desk_report(db, user, lost_id))
    if not near_misses.is_near_miss(db, held_id, lost_id) {
      fail calls.invalid(why_not_near_miss(db, held_id, lost_id))
    }

    @seen.check_unchanged(pairing(db, held_id, lost_id))
    _ = reports.save_correction(edit db, held_id, Edit.of(held.bag, lost.bag), tx.now)
    introduce(user, edit db, edit tx, @seen.value, @code)
  }
}

export mutation rule_out(user: User, edit db: State, edit tx: Tx, seen: Seen<Pairing>) {
  check_undecided(db, user, seen)
  db.ruled_out.insert((seen.value.held.id, seen.value.lost.id), Ruling {
    by_id: user.id,
    at: tx.now,
  })
}

export mutation call_off(user: User, edit db: State, edit tx: Tx, seen: Seen<Pairing>) {
  held_id = seen.value.held.id
  _ = access.desk_report(db, user, held_id)
  Introduction { lost_id, at, .. } = db.introductions.get(held_id)
    else fail calls.invalid("That introduction has already been called off.")

  if access.desk_report(db, user, lost_id).ending is not none {
    fail calls.invalid("The owner has already confirmed that this bag is back.")
  }

  seen.check_unchanged(pairing(db, held_id, lost_id, decided_at: at))
  end_introduction(edit db, edit tx, held_id, lost_id)
}

pub fn end_introduction(edit db: State, edit tx: Tx, held_id: Str, lost_id: Str) {
  db.call_off(held_id, lost_id, Ruling { by_id: tx.user_id, at: tx.now })
  news.tell(db, edit tx, held_id, :called_off)
  news.tell(db, edit tx, lost_id, :called_off)
}

export mutation reconsider(user: User, edit db: State, seen: Seen<Pairing>) {
  (held_id, lost_id) = (seen.value.held.id, seen.value.lost.id)
  _ = (access.desk_report(db, user, held_id), access.desk_report(db, user, lost_id))
  ruling = db.ruled_out.get((held_id, lost_id)) else return
  seen.check_unchanged(pairing(db, held_id, lost_id, decided_at: ruling.at))
  db.ruled_out.remove((held_id, lost_id))
}

// Refuses unless the user may decide this match, and it's still suggested just as they saw it.
fn check_undecided(db: State, user: User, seen: Seen<Pairing>) {
  (held_id, lost_id) = (seen.value.held.id, seen.value.lost.id)
  _ = (access.desk_report(db, user, held_id), access.desk_report(db, user, lost_id))
  if not matching.is_suggested(db, held_id, lost_id) {
    fail calls.invalid(why_not_suggested(db, held_id, lost_id))
  }

  seen.check_unchanged(pairing(db, held_id, lost_id))
}

fn why_not_suggested(db: State, held_id: Str, lost_id: Str) -> Literal {
  misfit: Literal = "A match needs two travelers who agree on the flight, the color and the size."
  why_refused(db, held_id, lost_id, if db.is_pair(held_id, lost_id) { none } else { misfit })
}

fn why_not_near_miss(db: State, held_id: Str, lost_id: Str) -> Literal {
  misfit: Literal = "Those bags aren't a near miss. One of them may have been corrected."
  is_near = near_misses.is_near_pair(db, held_id, lost_id)
  why_refused(db, held_id, lost_id, if is_near { none } else { misfit })
}

// `misfit` is what's wrong with the two bags themselves, if anything.
fn why_refused(db: State, held_id: Str, lost_id: Str, misfit: Literal?) -> Literal {
  if db.partner_of(held_id) is not none {
    "This bag already has an approved owner."
  } else if db.partner_of(lost_id) is not none {
    "That claimant has already been introduced to someone who has their bag."
  } else if db.ruled_out.has((held_id, lost_id)) {
    "That match has been ruled out."
  } else if misfit is some(reason) {
    reason
  } else if db.is_traveler_disabled(db.report(lost_id)) {
    "That claimant's account is disabled."
  } else {
    "One of those reports has ended."
  }
}
