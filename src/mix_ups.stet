// A day's swaps and chains, as they're shown. A mix-up happens at a carousel, so its bags all
// landed on one day, though not always on one flight. desk_drawings.stet and
// traveler_drawings.stet choose what each reader is told of them.
import time
import server/backend { User }
import ../share/bags { Bag }
import ../share/stages { Stage }
import ./access
import ./chains { Link }
import ./links
import ./state { State }
import ./traveler_drawings { KnownName }

// Someone in a mix-up. Until a traveler has been introduced to them, they have only a number.
// `someone` takes the place of a name on the leg of a bag that came to the desk.
pub type Party = you | named(Text) | unnamed(Int) | someone | desk

// One bag's way from its holder to its owner. A traveler isn't told of other people's bags.
pub data Leg {
  holder: Party,
  owner: Party,
  stage: Stage,
  came_to_desk: Bool,
  bag: Bag?,
  held_id: Text?,
}

// `has_rivals` says that some of its reports have other possible matches too.
pub data MixUp { legs: List<Leg>, is_loop: Bool, has_rivals: Bool, landed: time.Date }

pub fn drawn(db: State, chain: [Link], landed: time.Date, take legs: List<Leg>) -> MixUp {
  MixUp { legs, is_loop: chains.is_loop(chain), has_rivals: links.has_rivals(db, chain), landed }
}

export query mine(user: User, db: State) -> List<MixUp> {
  own_ids = access.own_reports(db, user).keys()
  known = own_ids.map(own_id => KnownName { own_id, name: access.partner_name(db, user, own_id) })
  traveler_drawings.all(db, user, known)
}
