// The rules about saved data. Each says whether a change, from `before` to `after`, keeps it.
import server/saved_state { Tx }
import ./roles { Role }
import ./state { Arrival, CodeStatus, State }

fn is_by_staff(tx: Tx) -> Bool { tx.role >= Role.staff.rank() }

fn is_by_agent(db: State, tx: Tx) -> Bool { is_by_staff(tx) and not db.has_reported(tx.user_id) }

fn is_under_way(db: State, id: Str) -> Bool {
  db.reports.get(id) is some(report) and report.ending is none
}

fn is_at_desk(db: State, id: Str) -> Bool {
  db.reports.get(id) is some(report) and report.came_to_desk() and report.ending is none
}

// ## People

pub fn own_name(before: State, after: State, tx: Tx) -> Bool {
  is_by_staff(tx) or after.keeps_other_names(before, tx.user_id)
}

pub fn own_contact(before: State, after: State, tx: Tx) -> Bool {
  after.all_contact_changes(before, (id, owner) => id == tx.user_id and owner == id)
}

pub fn disabled_follows_sign_in(before: State, after: State, tx: Tx) -> Bool {
  after.disabled.all_changes(
    before.disabled,
    (id, _, listed) => (listed is not none) == (tx.members.get(id)?.disabled == true),
  )
}

// ## Reports

// A report is never removed, and never changes hands or sides. Only a logged bag's has no traveler.
pub fn own_report(before: State, after: State, tx: Tx) -> Bool {
  after.reports.all_changes(before.reports, (_, old_report, new_report) => {
    report = new_report else return false
    earlier = old_report else {
      return report.traveler_id == if report.came_to_desk() { none } else { some(copy tx.user_id) }
    }

    report.traveler_id == earlier.traveler_id and report.side == earlier.side
  })
}

// `tx.role` is the one that the request began with, so the account may have a higher one by now.
pub fn desk_files_nothing(before: State, after: State, tx: Tx) -> Bool {
  is_promoted = tx.members.get(tx.user_id) is some(account) and account.role >= Role.staff.rank()
  not (is_by_staff(tx) or is_promoted)
    or after.reports.all_changes(
      before.reports,
      (_, old_report, new_report) => old_report is not none or new_report?.traveler_id is none,
    )
}

pub fn own_description(before: State, after: State, tx: Tx) -> Bool {
  after.all_entry_changes(before, (report_id, added_by) => {
    added_by == tx.user_id
      and after.reports.get(report_id) is some(report)
      and report.traveler_id == tx.user_id
      and not report.came_to_desk()
  })
}

pub fn own_correction(before: State, after: State, tx: Tx) -> Bool {
  after.reports.all_changes(before.reports, (_, old_report, new_report) => {
    report = new_report else return true
    is_corrected = old_report?.bag != report.bag
    is_withdrawn = report.ending?.outcome == :withdrawn
    if report.came_to_desk() {
      return not is_withdrawn and (is_by_agent(before, tx) or not is_corrected)
    }

    report.traveler_id == tx.user_id or not (is_corrected or is_withdrawn)
  })
}

pub fn corrections_are_kept(before: State, after: State, _tx: Tx) -> Bool {
  after.reports.all_changes(before.reports, (_, old_report, new_report) => {
    (some(earlier), some(report)) = (old_report, new_report) else return true
    if report.bag == earlier.bag { return report.earlier_bags == earlier.earlier_bags }
    report.earlier_bags == earlier.earlier_bags + [earlier.bag]
  })
}

// An agent asks, and it stays asked until the traveler has added to their description, or handed
// the bag in.
pub fn who_asks_for_more(before: State, after: State, tx: Tx) -> Bool {
  after.reports.all_changes(before.reports, (id, old_report, new_report) => {
    match (old_report?.is_asked_for_more else false, new_report?.is_asked_for_more else false) {
      (false, true) => is_by_agent(before, tx) and not is_at_desk(after, id)
      (true, false) => after.entry_count(id) > before.entry_count(id) or is_at_desk(after, id)
      else => true
    }
  })
}

pub fn agent_closes(before: State, after: State, tx: Tx) -> Bool {
  is_by_agent(before, tx)
    or after.reports.all_new_values(
      before.reports,
      report => report.ending?.outcome,
      outcome => outcome != :closed,
    )
}

pub fn ending_is_final(before: State, after: State, _tx: Tx) -> Bool {
  after.reports.all_old_rows(before.reports, report => report.ending is none)
    and after.all_entry_changes(before, (report_id, _) => is_under_way(after, report_id))
}

// ## Bags at the desk

pub fn agent_takes_in(before: State, after: State, tx: Tx) -> Bool {
  after.reports.all_changes(before.reports, (id, old_report, new_report) => {
    if old_report?.arrival == new_report?.arrival { return true }
    old_report?.arrival is none
      and is_by_agent(before, tx)
      and new_report is some(report)
      and report.arrival == Arrival { agent_id: tx.user_id, at: tx.now }
      and report.side is :held
      and report.ending is none
      and after.has_shelf(id)
  })
}

pub fn agent_shelves(before: State, after: State, tx: Tx) -> Bool {
  after.all_shelf_changes(
    before,
    id => is_by_agent(before, tx) and is_at_desk(after, id) and after.has_shelf(id),
  )
}

pub fn agent_describes(before: State, after: State, tx: Tx) -> Bool {
  after.all_desk_entry_changes(
    before,
    (id, is_new) => is_new and is_by_agent(before, tx) and is_at_desk(after, id),
  )
}

// `code_follows_approval` says when a code comes and goes.
pub fn who_changes_code(before: State, after: State, tx: Tx) -> Bool {
  after.all_code_changes(before, (held_id, has_same_digits) => {
    status = after.code_status(held_id) else return true
    if not needs_code(before, held_id) {
      return is_by_agent(before, tx) and status == CodeStatus {}
    }

    earlier = before.code_status(held_id) else return false
    if not has_same_digits {
      return is_by_owner(before, tx, held_id) and status == CodeStatus {}
    }

    is_by_agent(before, tx)
      and not earlier.is_locked()
      and status.wrong_tries >= earlier.wrong_tries
  })
}

fn needs_code(db: State, held_id: Str) -> Bool {
  db.introductions.has(held_id) and db.reports.get(held_id)?.arrival is not none
}

fn is_by_owner(db: State, tx: Tx, held_id: Str) -> Bool {
  db.introductions.get(held_id) is some(introduction)
    and db.reports.get(introduction.lost_id)?.traveler_id == tx.user_id
}

// ## Introductions

pub fn agent_approves(before: State, after: State, tx: Tx) -> Bool {
  after.introductions.all_changes(before.introductions, (_, _, new_introduction) => {
    introduction = new_introduction else return true
    is_by_agent(before, tx) and introduction.agent_id == tx.user_id
  })
}

pub fn introduced_under_way(before: State, after: State, _tx: Tx) -> Bool {
  after.introductions.all_changes(before.introductions, (held_id, _, new_introduction) => {
    introduction = new_introduction else return true
    is_under_way(after, held_id) and is_under_way(after, introduction.lost_id)
  })
}

pub fn one_owner(before: State, after: State, _tx: Tx) -> Bool {
  after.introductions.all_changes(before.introductions, (_, old_introduction, new_introduction) => {
    old_introduction is none or new_introduction is none
  })
}

// A bag at the desk may be corrected by the change that approves it, as a near miss is.
pub fn introduced_bag_is_fixed(before: State, after: State, _tx: Tx) -> Bool {
  after.reports.all_changes(before.reports, (id, old_report, new_report) => {
    old_report is none
      or old_report?.bag == new_report?.bag
      or after.partner_of(id) is none
      or (is_at_desk(before, id) and before.partner_of(id) is none)
  })
}

pub fn introduced_report_stays(before: State, after: State, _tx: Tx) -> Bool {
  after.reports.all_changes(before.reports, (id, _, new_report) => {
    new_report?.ending?.outcome is not some(:withdrawn | :closed) or after.partner_of(id) is none
  })
}

pub fn owner_confirms(before: State, after: State, tx: Tx) -> Bool {
  after.reports.all_changes(before.reports, (id, _, new_report) => {
    report = new_report else return true
    if report.ending?.outcome != :returned { return true }
    other_id = before.partner_of(id) else return false
    (held_id, lost_id) = if report.side is :lost { (other_id, id) } else { (id, other_id) }
    if after.reports.get(held_id)?.arrival is none {
      return before.reports.get(lost_id)?.traveler_id == tx.user_id
    }

    is_by_agent(before, tx)
      and report.ending?.given_out_by == tx.user_id
      and before.code_status(held_id) is some(status)
      and not (status.is_locked() or status.is_used)
      and after.code_status(held_id)?.is_used == true
  })
}

// ## Ruling out

pub fn who_rules_out(before: State, after: State, tx: Tx) -> Bool {
  after.ruled_out.all_changes(before.ruled_out, (ids, _, new_ruling) => {
    lost = before.reports.get(ids.1) else return false
    ruling = new_ruling else return is_by_agent(before, tx)
    is_by_disabling =
      after.is_traveler_disabled(lost) and before.introductions.get(ids.0)?.lost_id == ids.1

    ruling.by_id == tx.user_id
      and (is_by_agent(before, tx) or lost.traveler_id == tx.user_id or is_by_disabling)
  })
}

// This can be broken by saving an introduction, or by saving a ruling.
pub fn ruled_out_stays_apart(before: State, after: State, _tx: Tx) -> Bool {
  are_introductions_kept = after.introductions.all_changes(
    before.introductions,
    (held_id, _, new_introduction) => {
      introduction = new_introduction else return true
      not after.ruled_out.has((held_id, introduction.lost_id))
    },
  )

  are_rulings_kept = after.ruled_out.all_changes(before.ruled_out, (ids, _, new_ruling) => {
    new_ruling is none or after.introductions.get(ids.0)?.lost_id != ids.1
  })

  are_introductions_kept and are_rulings_kept
}

pub fn who_calls_off(before: State, after: State, _tx: Tx) -> Bool {
  after.introductions.all_changes(before.introductions, (held_id, old_introduction, _) => {
    lost_id = old_introduction?.lost_id else return true
    after.ruled_out.has((held_id, lost_id)) and is_under_way(after, lost_id)
  })
}

// ## Times

// The desk's queue goes by this, and so does an agent who weighs two claims.
pub fn filing_time_is_true(before: State, after: State, tx: Tx) -> Bool {
  after.reports.all_changes(before.reports, (_, old_report, new_report) => {
    report = new_report else return true
    report.filed_at == (old_report?.filed_at else tx.now)
  })
}

// Other rules keep an ending or an introduction from being changed afterward.
pub fn decisions_are_dated(before: State, after: State, tx: Tx) -> Bool {
  after.reports.all_new_values(
    before.reports,
    it => it.ending?.at,
    at => at is none or at == tx.now,
  )
    and after.introductions.all_new_values(before.introductions, it => it.at, at => at == tx.now)
    and after.ruled_out.all_new_values(before.ruled_out, it => it.at, at => at == tx.now)
}

// ## Mail

pub fn mail_goes_forward(before: State, after: State) -> Bool {
  after.latest_mail.all_changes(before.latest_mail, (_, old_place, new_place) => {
    place = new_place else return false
    old_place is none or (old_place is some(earlier) and earlier <= place)
  })
}

// ## Invariants

pub fn match_agrees(before: State, after: State) -> Bool {
  after.introductions.all_changes(before.introductions, (held_id, _, new_introduction) => {
    introduction = new_introduction else return true
    after.is_pair(held_id, introduction.lost_id)
  })
}

pub fn one_bag(before: State, after: State) -> Bool {
  after.introductions.all_new_values(
    before.introductions,
    introduction => introduction.lost_id,
    lost_id => after.introductions.count_by(it => it.lost, lost_id) <= 1,
  )
}

// This can be broken by saving an introduction, or by ending either of its reports.
pub fn end_together(before: State, after: State) -> Bool {
  are_introductions_kept =
    after.introductions.all_changes(before.introductions, (id, _, _) => ends_agree(after, id))

  are_reports_kept = after.reports.all_changes(before.reports, (id, _, _) => {
    held_ids = after.introductions.all_with_key(it => it.lost, id).keys()
    ends_agree(after, id) and held_ids.all(held_id => ends_agree(after, held_id))
  })

  are_introductions_kept and are_reports_kept
}

// Whether a held bag's report has the same ending as its approved owner's, if it has such an owner.
fn ends_agree(db: State, held_id: Str) -> Bool {
  introduction = db.introductions.get(held_id) else return true
  db.reports.get(held_id)?.ending == db.reports.get(introduction.lost_id)?.ending
}

// This can be broken by saving an introduction, or by disabling its claimant.
pub fn disabled_awaits_nothing(before: State, after: State) -> Bool {
  are_introductions_kept = after.introductions.all_new_values(
    before.introductions,
    introduction => introduction.lost_id,
    lost_id => not is_disabled_and_awaiting(after, lost_id),
  )

  are_accounts_kept = after.disabled.all_changes(before.disabled, (user_id, _, _) => {
    ids = after.reports.all_with_key(it => it.traveler, user_id).keys()
    not ids.any(id => is_disabled_and_awaiting(after, id))
  })

  are_introductions_kept and are_accounts_kept
}

fn is_disabled_and_awaiting(db: State, lost_id: Str) -> Bool {
  db.reports.get(lost_id) is some(lost)
    and lost.ending is none
    and db.is_traveler_disabled(lost)
    and db.introductions.count_by(it => it.lost, lost_id) > 0
}

// This can be broken by saving a code, an introduction or a report.
pub fn code_follows_approval(before: State, after: State) -> Bool {
  after.all_code_changes(before, (id, _) => has_code_as_needed(after, id))
    and after.introductions.all_changes(
      before.introductions,
      (id, _, _) => has_code_as_needed(after, id),
    )
    and after.reports.all_changes(before.reports, (id, _, _) => has_code_as_needed(after, id))
}

fn has_code_as_needed(db: State, id: Str) -> Bool {
  (db.code_status(id) is not none) == needs_code(db, id)
}

// ## All the rows at once

// What's true of every introduction that's saved, whenever it was made. This shares no code with
// the rules above, or with the mutations.
pub spec fn are_introductions_sound(db: State) -> Bool {
  all_matches_agree(db)
    and nobody_is_given_two_bags(db)
    and all_end_together(db)
    and no_handover_is_to_the_disabled(db)
    and codes_live_with_their_approvals(db)
}

spec fn all_matches_agree(db: State) -> Bool {
  every held_id: Text {
    if db.introductions.row(held_id) is some(introduction) {
      db.reports.row(held_id) is some(held)
        and db.reports.row(introduction.lost_id) is some(lost)
        and held.side is :held
        and lost.side is :lost
        and held.bag == lost.bag
        and held.traveler_id != lost.traveler_id
    }
  }
}

spec fn nobody_is_given_two_bags(db: State) -> Bool {
  every held_id: Text {
    every other_id: Text {
      if db.introductions.row(held_id) is some(one)
          and db.introductions.row(other_id) is some(other) {
        held_id == other_id or one.lost_id != other.lost_id
      }
    }
  }
}

spec fn all_end_together(db: State) -> Bool {
  every held_id: Text {
    if db.introductions.row(held_id) is some(introduction) {
      db.reports.row(held_id)?.ending == db.reports.row(introduction.lost_id)?.ending
    }
  }
}

spec fn no_handover_is_to_the_disabled(db: State) -> Bool {
  every held_id: Text {
    if db.introductions.row(held_id) is some(introduction)
        and db.reports.row(introduction.lost_id) is some(lost) {
      if lost.ending is none and lost.traveler_id is some(owner_id) {
        db.disabled.row(owner_id) is none
      }
    }
  }
}

spec fn codes_live_with_their_approvals(db: State) -> Bool {
  every held_id: Text {
    (db.code_status(held_id) is not none)
      == (db.introductions.row(held_id) is not none
        and db.reports.row(held_id)?.arrival is not none)
  }
}
