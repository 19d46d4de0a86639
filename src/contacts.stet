// How a traveler can be reached by someone whom the desk has introduced.
import calls { Edit }
import server/backend { Tx, User }
import server/private_rows { Private }
import ./access
import ./state { Contact, Phone, State, Whereabouts }

// The part of a Contact that its traveler fills in. The address is always their account's.
pub data Reach { phone: Phone = "", whereabouts: Whereabouts = "" }

export query mine(user: User, db: State) -> Reach { reach_of(db, user) }

export mutation change(user: User, edit db: State, edit tx: Tx, reach: Edit<Reach>) -> Reach {
  typed = reach.over(reach_of(db, user))
  save(edit db, tx, typed)
  typed
}

// Whoever has reported a bag can at least be reached by email.
pub fn add_if_missing(edit db: State, tx: Tx) {
  if not db.has_contact(tx.user_id) { save(edit db, tx, Reach {}) }
}

fn reach_of(db: State, user: User) -> Reach {
  contact = access.own_contact(db, user) else return Reach {}
  Reach { phone: contact.phone, whereabouts: contact.whereabouts }
}

fn save(edit db: State, tx: Tx, reach: Reach) {
  email = tx.members.get(tx.user_id)?.name else panic("the caller has an account")
  contact = Contact { email, phone: reach.phone, whereabouts: reach.whereabouts }
  db.set_contact(tx.user_id, Private(tx.user_id, contact))
}
