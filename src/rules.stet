// The rules about saved data. Each says whether a change, from `before` to `after`, keeps it.
import server/saved_state { Tx }
import ./roles { Role }
import ./state { State }

fn is_by_staff(tx: Tx) -> Bool { tx.role >= Role.staff.rank() }

pub fn own_name(before: State, after: State, tx: Tx) -> Bool {
  is_by_staff(tx) or after.names.all_changes(before.names, (id, _, _) => id == tx.user_id)
}

// A report is never removed, and never changes hands or sides.
pub fn own_report(before: State, after: State, tx: Tx) -> Bool {
  after.reports.all_changes(before.reports, (_, old_report, new_report) => {
    report = new_report else return false
    earlier = old_report else return report.traveler_id == tx.user_id
    report.traveler_id == earlier.traveler_id and report.side == earlier.side
  })
}

pub fn own_description(before: State, after: State, tx: Tx) -> Bool {
  after.entries.all_changes(before.entries, (key, old_entry, new_entry) => {
    old_entry is none
      and new_entry?.owner == tx.user_id
      and after.reports.get(key.0)?.traveler_id == tx.user_id
  })
}

pub fn own_correction(before: State, after: State, tx: Tx) -> Bool {
  after.reports.all_changes(before.reports, (_, old_report, new_report) => {
    report = new_report else return true
    is_corrected = old_report?.bag != report.bag
    is_withdrawn = report.ending?.outcome == :withdrawn
    report.traveler_id == tx.user_id or not (is_corrected or is_withdrawn)
  })
}

pub fn ending_is_final(before: State, after: State, _tx: Tx) -> Bool {
  after.reports.all_old_rows(before.reports, report => report.ending is none)
}
