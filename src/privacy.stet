// Proves that no query tells a traveler anything about another's description or code, a shelf, the
// desk's words, or the name or contact of someone they haven't been introduced to. Each proof runs
// a query twice, changing only a secret, and compares the replies or refusals. Nothing calls this
// code.
//
// The claims in main.stet list the queries that may read a secret. Each needs a proof here.
import extra/data_table { Query }
import server/backend { Now, User }
import server/private_rows { Private }
import ./account
import ./contacts
import ./desk
import ./ledger
import ./mix_ups
import ./my_bags
import ./review
import ./roles { Role }
import ./state { Code, Contact, EntryText, Shelf, State, UserName }

// A new value for something secret. An entry may be a new one, or other words for an old one.
pub type Secret =
  | entry((Text, Text), Private<EntryText>)
  | name(Text, UserName)
  | contact(Text, Private<Contact>)
  | desk_entry((Text, Text), EntryText)
  | shelf(Text, Shelf)
  | code(Text, Code)

fn with_secret(db: State, secret: Secret) -> State {
  var other = copy db
  match secret {
    :entry(key, entry) => other.reword_entry(key, entry)
    :name(id, name) => other.set_name(id, name)
    :contact(id, contact) => other.set_contact(id, contact)
    :desk_entry(key, text) => other.reword_desk_entry(key, text)
    :shelf(held_id, shelf) => other.set_shelf(held_id, shelf)
    :code(held_id, code) => other.rewrite_code(held_id, code)
  }

  other
}

// This calls nothing in access.stet, or a mistake there would change the rule along with the code.
spec fn is_kept_from(db: State, user: User, secret: Secret) -> Bool {
  match secret {
    :entry(key, _) => db.reports.row(key.0)?.traveler_id != user.id
    :name(id, _) | :contact(id, _) =>
      id != user.id and not is_introduced(db, user.id, id) and not is_introduced(db, id, user.id)
    :desk_entry(_, _) | :shelf(_, _) => true
    :code(held_id, _) => not (db.introductions.row(held_id) is some(introduction)
      and db.reports.row(introduction.lost_id)?.traveler_id == user.id)
  }
}

// A bag that came to the desk doesn't count.
spec fn is_introduced(db: State, holder_id: Str, owner_id: Str) -> Bool {
  any held_id: Text {
    db.introductions.row(held_id) is some(introduction)
      and db.reports.row(held_id)?.traveler_id == holder_id
      and db.reports.row(held_id)?.arrival is none
      and db.reports.row(introduction.lost_id)?.traveler_id == owner_id
  }
}

type Outcome<T, E> = replied(T) | refused(E)

fn outcome<T, E>(call: fn() -> T fails E) -> Outcome<T, E> {
  :replied(call() catch failure { return :refused(failure) })
}

fn reads_alike<T, E>(
  db: State,
  user: User,
  secret: Secret,
  query: fn(State) -> T fails E,
) -> ProofOnly<Bool> fails nothing {
  other = with_secret(db, secret)
  (reply, other_reply) = (outcome(() => query(db)), outcome(() => query(other)))
  proof_only(not is_kept_from(db, user, secret) or identical(reply, other_reply))
}

// ## The proofs

pub fn report_keeps(secret: Secret, db: State, user: User, id: Text) -> ProofOnly<Bool>
    fails nothing {
  claim result

  is_kept = reads_alike(db, user, secret, world => my_bags.one(user, world, id))
  prove if secret is :entry(_, _) { is_kept }
  prove if secret is :name(_, _) { is_kept }
  prove if secret is :contact(_, _) { is_kept }
  prove if secret is :code(_, _) { is_kept }
  is_kept
}

pub fn report_list_keeps(secret: Secret, db: State, user: User) -> ProofOnly<Bool> fails nothing {
  claim result

  is_kept = reads_alike(db, user, secret, world => my_bags.list(user, world))
  prove if secret is :entry(_, _) { is_kept }
  prove if secret is :name(_, _) { is_kept }
  prove if secret is :contact(_, _) { is_kept }
  prove if secret is :code(_, _) { is_kept }
  is_kept
}

pub fn drawings_keep(secret: Secret, db: State, user: User) -> ProofOnly<Bool> fails nothing {
  claim result

  reads_alike(db, user, secret, world => mix_ups.mine(user, world))
}

pub fn own_details_keep(secret: Secret, db: State, user: User) -> ProofOnly<Bool> fails nothing {
  claim result

  reads_alike(
    db,
    user,
    secret,
    world => (
      contacts.mine(user, world),
      account.my_name(user, world),
      my_bags.has_any(user, world),
    ),
  )
}

// A traveler may call these too, and is refused in the same way whatever the secret is. That goes
// for anyone who has reported a bag, even if an earlier release made them an agent.
pub fn desk_screens_keep(
  secret: Secret,
  db: State,
  user: User,
  own_id: Text,
  now: Now,
  id: Text,
  query: Query,
) -> ProofOnly<Bool> fails nothing {
  claim result

  is_traveler = user.role < Role.staff.rank() or db.reports.get(own_id)?.traveler_id == user.id
  if not is_traveler { return proof_only(true) }
  reads_alike(db, user, secret, world => {
    overview = outcome(() => desk.overview(user, world, now))
    comparison = outcome(() => review.report(user, world, id))
    (overview, comparison, ledger.page(user, world, query))
  })
}
