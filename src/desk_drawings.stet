// The desk's reading of a day, in which a match is likelier if its descriptions share more words.
import time
import server/backend { User }
import ./access
import ./chains { Link }
import ./links
import ./mix_ups { Leg, MixUp, Party }
import ./shared_words
import ./state { State }

pub fn on_day(db: State, user: User, day: time.Date) -> List<MixUp> {
  found = links.unfinished_chains(db, scored(db, user, links.on_day(db, day)))
  found.map(chain => mix_ups.drawn(db, chain, day, chain.map(link => leg(db, user, link))))
}

fn scored(db: State, user: User, unscored: [Link]) -> List<Link> {
  ids = unscored.map(link => link.held_id) + unscored.map(link => link.lost_id)
  shared = shared_words.among(db, user, ids)
  unscored.map(link => Link { ..link, score: shared.count(link.held_id, link.lost_id) })
}

fn leg(db: State, user: User, link: Link) -> Leg {
  held = access.desk_report(db, user, link.held_id)
  Leg {
    holder: party(db, user, link.holder),
    owner: party(db, user, link.owner),
    stage: links.stage_of(db, link),
    came_to_desk: held.came_to_desk(),
    bag: held.bag,
    held_id: link.held_id,
  }
}

fn party(db: State, user: User, traveler_id: Str?) -> Party {
  :named(access.name_for_desk(db, user, traveler_id else return :desk))
}
