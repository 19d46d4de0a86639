// What an owner says once they've met the holder.
import calls { Seen }
import server/backend { Tx, User }
import ./access
import ./news
import ./reports
import ./state { Ending, Ruling, State }

// An introduction as its owner saw it. The time tells it from any that's made later.
pub data Handover { lost_id: Text, introduced_at: Moment }

export mutation confirm(user: User, edit db: State, edit tx: Tx, seen: Seen<Handover>) {
  (held_id, lost_id) = (held_id_for(db, user, seen), seen.value.lost_id)
  if db.report(held_id).came_to_desk() {
    fail calls.invalid("Your bag is at the luggage desk. Give your code there to collect it.")
  }

  db.give_back(held_id, lost_id, Ending { outcome: :returned, at: tx.now })
  news.tell(db, edit tx, held_id, :returned)
}

// The bag turned out to be someone else's.
export mutation reject(user: User, edit db: State, edit tx: Tx, seen: Seen<Handover>) {
  held_id = held_id_for(db, user, seen)
  db.call_off(held_id, seen.value.lost_id, Ruling { by_id: user.id, at: tx.now })
  news.tell(db, edit tx, held_id, :called_off)
}

// Refuses unless the user is the approved owner, and the introduction is still the one they saw.
fn held_id_for(db: State, user: User, seen: Seen<Handover>) -> Text {
  lost_id = seen.value.lost_id
  reports.check_under_way(access.own_loss(db, user, lost_id))
  (held_id, introduction) = db.introduction_for(lost_id) else fail calls.invalid(
    "You aren't introduced to anyone for this bag. The desk may have called it off."
  )

  held = db.report(held_id)

  // The rules are proved from any rows at all, so they need this test. `introduction_for` claims
  // that sound rows always pass it.
  if held.side is :lost or held.ending is not none {
    panic("both ends of an introduction end together")
  }

  seen.check_unchanged(Handover { lost_id, introduced_at: introduction.at })
  held_id
}
