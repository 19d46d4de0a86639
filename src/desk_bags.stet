// How a bag gets to the desk, and what an agent does with it there.
import calls { Edit, Seen }
import server/backend { After, Tx, User }
import ../share/bags { Bag }
import ./access
import ./collection
import ./descriptions { EntryText }
import ./news
import ./reports { ReportSeen }
import ./state { Arrival, Code, Report, State }

pub type Shelf = state.Shelf

pub data FoundBag { bag: Bag, detail: EntryText, shelf: Shelf }

// The report is nobody's, so it neither bars its agent from the desk nor goes when they do. Returns
// its id.
export mutation log(user: User, edit db: State, edit tx: Tx, found: FoundBag) -> Text {
  access.check_is_agent(db, user)
  reports.check_landed(found.bag.landed, tx.now, field: "bag.landed")
  id = tx.new_id()
  db.reports.insert(id, Report {
    traveler_id: none,
    side: :held,
    bag: found.bag,
    filed_at: tx.now,
    arrival: Arrival { agent_id: tx.user_id, at: tx.now },
  })

  db.add_desk_entry((id, tx.new_id()), found.detail)
  db.set_shelf(id, found.shelf)
  id
}

export mutation hand_in(_user: User, seen: Seen<ReportSeen>, shelf: Shelf) -> After<HandIn, ()> {
  After(HandIn { seen, shelf, code: collection.draw_code() })
}

// The code is only used if the bag already has an approved owner.
data HandIn { seen: Seen<ReportSeen>, shelf: Shelf, code: Code }

HandIn is backend.Change {
  fn save(self, user: User, edit db: State, edit tx: Tx) {
    id = @seen.value.id
    saved = access.desk_report(db, user, id)
    if saved.side is :lost {
      fail calls.invalid("Only a bag that someone holds can be handed in.")
    }

    reports.check_under_way(saved)
    if saved.came_to_desk() { fail calls.invalid("That bag is already at the desk.") }
    @seen.check_unchanged(ReportSeen { id, bag: saved.bag })

    // Its traveler can no longer answer a request for more.
    arrival = Arrival { agent_id: tx.user_id, at: tx.now }
    db.reports.put(id, Report { ..saved, arrival, is_asked_for_more: false })
    db.set_shelf(id, @shelf)
    news.tell(db, edit tx, id, :handed_in)
    if db.introductions.get(id) is some(introduction) {
      collection.begin(edit db, edit tx, id, introduction.lost_id, @code)
    }
  }
}

export mutation change_shelf(user: User, edit db: State, id: Text, change: Edit<Shelf>) -> Shelf {
  reports.check_under_way(access.bag_at_desk(db, user, id))
  shelf = change.over(access.shelf(db, user, id))
  db.set_shelf(id, shelf)
  shelf
}

export mutation correct(
  user: User,
  edit db: State,
  edit tx: Tx,
  id: Text,
  change: Edit<Bag>,
) -> Bag {
  _ = access.bag_at_desk(db, user, id)
  reports.save_correction(edit db, id, change, tx.now)
}

export mutation add_detail(user: User, edit db: State, edit tx: Tx, id: Text, text: EntryText) {
  descriptions.check_has_room(db, id, access.bag_at_desk(db, user, id))
  db.add_desk_entry((id, tx.new_id()), text)
}
