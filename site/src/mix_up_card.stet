// A swap or a chain, as a drawing and in words.
import icons { Icon }
import locale
import ../../src/mix_ups { Leg, MixUp, Party }
import ./mix_up_ring { MixUpRing }
import ./progress { StageBadge }

pub view MixUpCard(mix_up: MixUp) {
  live parties = parties_in(mix_up)
  live is_certain = mix_up.legs.all(leg => leg.stage is not :suggested)
  live home_count = mix_up.legs.count(leg => leg.stage is :returned)

  <article class="card mix-up">
    <MixUpRing mix_up={mix_up} parties={@parties}/>
    <div>
      <p class="eyebrow">
        if @is_certain { "Confirmed" } else { "Possible" }
        " · {locale.date(mix_up.landed, :month_and_day)}"
      </p>
      <h3>{title(mix_up.is_loop, @parties.count(party => party is not :desk))}</h3>
      <ol>
        for i, leg in mix_up.legs key i {
          <li>
            if leg.held_id is some(id) {
              <a href="/desk/{id}">{sentence(leg)}</a>
            } else {
              <span>{sentence(leg)}</span>
            }
            if leg.came_to_desk {
              <small class="at-desk">
                <Icon name={icons.concierge_bell}/>
                if leg.stage is :returned { "Collected at the desk" } else { "At the desk" }
              </small>
            }
            <StageBadge stage={leg.stage}/>
          </li>
        }
      </ol>
      <p class="muted tally">"{@home_count} of {mix_up.legs.size} bags back home"</p>
      if mix_up.has_rivals {
        <p class="muted rivals">
          "Some of these bags look alike, so they may fit together in another way."
        </p>
      }
    </div>
  </article>
}

fn parties_in(mix_up: MixUp) -> List<Party> {
  legs = mix_up.legs
  var parties = List<Party>()
  for i, leg in legs {
    // If a leg leaves its holder's name out, the leg that leads to them has it.
    parties.push(
      if leg.holder is :someone { legs[(i + legs.size - 1) % legs.size].owner } else { leg.holder }
    )
  }

  if not mix_up.is_loop and legs.last() is some(leg) { parties.push(leg.owner) }
  parties
}

fn title(is_loop: Bool, traveler_count: Int) -> Text {
  match (is_loop, traveler_count) {
    (true, 2) => "Direct swap"
    (true, 3) => "Three-way mix-up"
    (true, _) => "Loop of {traveler_count} travelers"
    (false, _) => "Chain of {traveler_count} travelers"
  }
}

fn sentence(leg: Leg) -> Text {
  verb = match (leg.stage, leg.holder) {
    (:suggested, :desk) => "may have"
    (:suggested, _) => if leg.came_to_desk { "may have taken" } else { "may have" }
    (:returned, :desk) => "had"
    (_, :desk) => "has"
    else => "took"
  }

  whose: Text = match leg.owner {
    :you => "your"
    :someone => "someone's"
    else => "{name_of(leg.owner)}'s"
  }

  "{name_of(leg.holder)} {verb} {whose} bag"
}

fn name_of(traveler: Party) -> Text {
  match traveler {
    :you => "You"
    :named(name) => name
    :unnamed(number) => "Traveler {number}"
    :someone => "Someone"
    :desk => "The desk"
  }
}
