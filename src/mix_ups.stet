// A day's swaps and chains, as they're shown. A mix-up happens at a carousel, so its bags all
// landed on one day, though not always on one flight.
import time
import server/backend { User }
import ../share/bags { Bag }
import ../share/stages { Stage }
import ./access
import ./chains { Chain, Link }
import ./matching
import ./shared_words
import ./state { Report, State }

// Someone in a mix-up. Until a traveler has been introduced to them, they have only a number.
// `someone` takes the place of a name on the leg of a bag that came to the desk.
pub type Party = you | named(Text) | unnamed(Int) | someone | desk

// One bag's way from its holder to its owner. A traveler isn't told of other people's bags.
pub data Leg {
  holder: Party,
  owner: Party,
  stage: Stage,
  came_to_desk: Bool,
  bag: Bag?,
  held_id: Text?,
}

// `has_rivals` says that some of its reports have other possible matches too.
pub data MixUp { legs: List<Leg>, is_loop: Bool, has_rivals: Bool, landed: time.Date }

// The desk's reading of a day, in which a match is likelier if its descriptions share more words.
pub fn for_desk(db: State, user: User, day: time.Date) -> List<MixUp> {
  links = scored(db, user, links_on(db, day))
  unfinished(db, links).map(chain => MixUp {
    legs: chain.map(link => Leg {
      holder: named(db, user, link.holder),
      owner: named(db, user, link.owner),
      stage: stage_of(db, link),
      came_to_desk: db.report(link.held_id).came_to_desk(),
      bag: access.desk_report(db, user, link.held_id).bag,
      held_id: link.held_id,
    }),
    is_loop: chains.is_loop(chain),
    has_rivals: has_rivals(db, chain),
    landed: day,
  })
}

fn named(db: State, user: User, traveler_id: Str?) -> Party {
  :named(access.name_for_desk(db, user, traveler_id else return :desk))
}

fn scored(db: State, user: User, links: [Link]) -> List<Link> {
  ids = links.map(link => link.held_id) + links.map(link => link.lost_id)
  shared = shared_words.among(db, user, ids)
  links.map(link => Link { ..link, score: shared.count(link.held_id, link.lost_id) })
}

// The mix-ups that a traveler may be in. No description is used here, or a claimant could try out
// words and watch their chain change. So this may differ from the desk's reading.
export query mine(user: User, db: State) -> List<MixUp> {
  own_ids = access.own_reports(db, user).keys()
  known = own_ids.map(own_id => KnownName { own_id, name: access.partner_name(db, user, own_id) })
  drawings(db, user, known)
}

// The name of whoever one of the user's reports has introduced them to, if anyone.
data KnownName { own_id: Text, name: Text? }

// This reads no names, so it can only show those that it's given.
fn drawings(db: State, user: User, known: [KnownName]) -> List<MixUp> {
  under_way = access.own_reports(db, user).values().filter(report => report.ending is none)
  var found = List<MixUp>()
  for day in Set.of(under_way.map(report => report.bag.landed)) {
    own_first = links_on(db, day).sorted_by(link => not link.involves(user.id))
    for chain in unfinished(db, own_first) {
      if chain.any(link => link.involves(user.id)) {
        found.push(for_traveler(db, user, known, chain, day))
      }
    }
  }

  found
}

fn for_traveler(db: State, user: User, known: [KnownName], chain: [Link], day: time.Date) -> MixUp {
  // A bag at the desk names nobody, not even someone whom the user has met over another bag.
  claim every leg in result.legs {
    if leg.came_to_desk { leg.holder is not :named(_) and leg.owner is not :named(_) }
  }

  legs = chain.map(link => {
    held = db.report(link.held_id)
    Leg {
      holder: shown_for(held, party(user, known, chain, link.holder)),
      owner: shown_for(held, party(user, known, chain, link.owner)),
      stage: stage_of(db, link),
      came_to_desk: held.came_to_desk(),
      bag: if link.involves(user.id) { held.bag } else { none },
      held_id: none,
    }
  })

  MixUp { legs, is_loop: chains.is_loop(chain), has_rivals: has_rivals(db, chain), landed: day }
}

fn shown_for(held: Report, take traveler: Party) -> Party {
  if held.came_to_desk() and traveler is :named(_) { :someone } else { traveler }
}

fn party(user: User, known: [KnownName], chain: [Link], traveler_id: Str?) -> Party {
  id = traveler_id else return :desk
  if id == user.id { return :you }
  for link in chain.filter(it => it.involves(user.id) and it.involves(id)) {
    own_id = if link.holder == user.id { link.held_id } else { link.lost_id }
    if known.first_where(it => it.own_id == own_id)?.name is some(name) { return :named(name) }
  }

  // Only the traveler at the end of an open chain holds no bag.
  seat = chain.find_where(link => link.holder == id) else chain.size
  :unnamed(if chain.first()?.holder is none { seat } else { seat + 1 })
}

// Each possible match takes time and memory to draw, and n bags that look alike have n² of them.
const max_links = 20_000

// If a day has too many possible matches, a held bag with this many lookalikes or more is left out
// of its drawings, so that the rest can still be drawn.
fn crowd_size(db: State, day: time.Date) -> Int? {
  var counts = List<Int>(), total = 0
  for row in db.reports.all_with_key(it => it.held_on, day) {
    if matching.is_matchable(db, row.key()) {
      counts.push(matching.lookalike_count(db, row.value()))
    }
  }

  for count in counts.sorted() {
    total += count
    if total > max_links { return count }
  }

  none
}

pub fn is_crowded(db: State, day: time.Date) -> Bool { crowd_size(db, day) is not none }

fn links_on(db: State, day: time.Date) -> List<Link> {
  crowd = crowd_size(db, day) else Int.max_value()
  var links = List<Link>()
  for row in db.reports.all_with_key(it => it.held_on, day) {
    (held_id, holder) = (row.key(), row.value().traveler_id)
    lost_ids: List<Text> = if db.partner_of(held_id) is some(lost_id) {
      [lost_id]
    } else if matching.is_matchable(db, held_id)
        and matching.lookalike_count(db, row.value()) < crowd {
      matching.suggestions(db, held_id)
    } else {
      []
    }

    for lost_id in lost_ids {
      owner = db.report(lost_id).traveler_id else panic("only a traveler loses a bag")
      links.push(Link { held_id, lost_id, holder, owner })
    }
  }

  // What has been approved is certain, so chains are built around it.
  links.sorted_by(link => stage_of(db, link) is :suggested)
}

fn unfinished(db: State, links: [Link]) -> List<Chain> {
  chains.find_all(links).filter(chain => chain.any(link => stage_of(db, link) is not :returned))
}

fn has_rivals(db: State, chain: [Link]) -> Bool {
  chain.any(
    link => matching.first_suggestions(db, link.held_id, 2).size > 1
      or matching.first_suggestions(db, link.lost_id, 2).size > 1
  )
}

fn stage_of(db: State, link: Link) -> Stage {
  if not db.introductions.has(link.held_id) { return :suggested }
  held = db.report(link.held_id)
  if held.ending is not none { return :returned }
  if held.came_to_desk() { :awaiting_collection } else { :introduced }
}
