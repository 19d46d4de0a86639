// The mix-ups that a traveler may be in. No description is used here, or a claimant could try out
// words and watch their chain change. So this may differ from the desk's reading. It reads no names
// either, so it can only show those that it's given.
import time
import server/backend { User }
import ./access
import ./chains { Link }
import ./links
import ./mix_ups { Leg, MixUp, Party }
import ./state { Report, State }

// The name of whoever one of the user's reports has introduced them to, if anyone.
pub data KnownName { own_id: Text, name: Text? }

pub fn all(db: State, user: User, known: [KnownName]) -> List<MixUp> {
  under_way = access.own_reports(db, user).values().filter(report => report.ending is none)
  var found = List<MixUp>()
  for day in Set.of(under_way.map(report => report.bag.landed)) {
    own_first = links.on_day(db, day).sorted_by(link => not link.involves(user.id))
    for chain in links.unfinished_chains(db, own_first) {
      if chain.any(link => link.involves(user.id)) {
        found.push(drawing(db, user, known, chain, day))
      }
    }
  }

  found
}

fn drawing(db: State, user: User, known: [KnownName], chain: [Link], day: time.Date) -> MixUp {
  // A bag at the desk names nobody, not even someone whom the user has met over another bag.
  claim every leg in result.legs {
    if leg.came_to_desk { leg.holder is not :named(_) and leg.owner is not :named(_) }
  }

  legs = chain.map(link => {
    held = db.report(link.held_id)
    Leg {
      holder: shown_for(held, party(user, known, chain, link.holder)),
      owner: shown_for(held, party(user, known, chain, link.owner)),
      stage: links.stage_of(db, link),
      came_to_desk: held.came_to_desk(),
      bag: if link.involves(user.id) { held.bag } else { none },
      held_id: none,
    }
  })

  mix_ups.drawn(db, chain, day, legs)
}

fn shown_for(held: Report, take traveler: Party) -> Party {
  if held.came_to_desk() and traveler is :named(_) { :someone } else { traveler }
}

fn party(user: User, known: [KnownName], chain: [Link], traveler_id: Str?) -> Party {
  id = traveler_id else return :desk
  if id == user.id { return :you }
  for link in chain.filter(it => it.involves(user.id) and it.involves(id)) {
    own_id = if link.holder == user.id { link.held_id } else { link.lost_id }
    if known.first_where(it => it.own_id == own_id)?.name is some(name) { return :named(name) }
  }

  // Only the traveler at the end of an open chain holds no bag.
  seat = chain.find_where(link => link.holder == id) else chain.size
  :unnamed(if chain.first()?.holder is none { seat } else { seat + 1 })
}
