// What disabling an account does to its reports. The bags that it holds are left as they are, since
// their owners need them.
import server/backend { Tx }
import server/rules
import ./decisions
import ./state { database, Ruling, State }

// Call this in the change that disables or enables the account.
pub fn record(edit db: State, edit tx: Tx, user_id: Str, is_disabled: Bool) {
  if not is_disabled {
    db.disabled.remove(user_id)
    return
  }

  db.disabled.put(user_id, ())
  held_ids = bags_on_their_way(db, user_id)

  // The invariants tell the rules' proofs just which rows this loop changes.
  spec before = db
  for done, held_id in held_ids {
    invariant every id: Text {
      db.introductions.row(id)
        == if held_ids[..done].has(id) { none } else { before.introductions.row(id) }
    }

    invariant every ids: (Text, Text) {
      if held_ids[..done].has(ids.0) and before.introductions.row(ids.0)?.lost_id == ids.1 {
        db.ruled_out.row(ids) == Ruling { by_id: tx.user_id, at: tx.now }
      } else {
        db.ruled_out.row(ids) == before.ruled_out.row(ids)
      }
    }

    invariant every id: Text {
      if held_ids[..done].has(id) {
        db.code_status(id) is none
      } else {
        db.has_code_as_in(before, id)
      }
    }

    introduction = db.introductions.get(held_id) else panic("it was found above")
    decisions.end_introduction(edit db, edit tx, held_id, introduction.lost_id)
  }
}

// The ids of the held bags that this traveler is approved as the owner of, and doesn't have back.
fn bags_on_their_way(db: State, user_id: Str) -> List<Text> {
  claim every held_id: Text {
    result.has(held_id)
      == (db.introductions.row(held_id) is some(introduction)
        and db.reports.row(introduction.lost_id) is some(lost)
        and lost.traveler_id == user_id
        and lost.ending is none)
  }

  own_ids = db.reports.all_with_key(it => it.traveler, user_id).keys()
  var held_ids = List<Text>()
  for done, id in own_ids {
    invariant every held_id: Text {
      held_ids.has(held_id)
        == (db.introductions.row(held_id) is some(introduction)
          and own_ids[..done].has(introduction.lost_id)
          and db.reports.row(introduction.lost_id)?.ending is none)
    }

    if db.report(id).ending is not none { continue }
    held_ids.append(db.introductions.all_with_key(it => it.lost, id).keys())
  }

  held_ids
}

// Earlier releases disabled an account only in sign-in.
pub fn catch_up() {
  for member in database.members().list().items {
    if member.disabled == database.state().disabled.has(member.id) { continue }
    database.change(
      rules.no_caller(),
      (db, tx) => record(edit db, edit tx, member.id, member.disabled),
    )
  }
}
