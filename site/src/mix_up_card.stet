// A swap or a chain, as a drawing and in words.
import locale
import ../../src/mix_ups { Leg, MixUp, Party }
import ./mix_up_ring { MixUpRing }
import ./progress { StageBadge }

pub view MixUpCard(mix_up: MixUp) {
  live travelers = travelers_in(mix_up)
  live is_certain = mix_up.legs.all(leg => leg.stage is not :suggested)
  live home_count = mix_up.legs.count(leg => leg.stage is :returned)

  <article class="card mix-up">
    <MixUpRing mix_up={mix_up} travelers={@travelers}/>
    <div>
      <p class="eyebrow">
        if @is_certain { "Confirmed" } else { "Possible" }
        " · {locale.date(mix_up.landed, :month_and_day)}"
      </p>
      <h3>{title(mix_up.is_loop, @travelers.size)}</h3>
      <ol>
        for i, leg in mix_up.legs key i {
          <li>
            if leg.held_id is some(id) {
              <a href="/desk/{id}">{sentence(leg)}</a>
            } else {
              <span>{sentence(leg)}</span>
            }
            <StageBadge stage={leg.stage}/>
          </li>
        }
      </ol>
      <p class="muted tally">"{@home_count} of {mix_up.legs.size} bags back home"</p>
      if mix_up.has_rivals {
        <p class="muted rivals">
          "Some of these bags look alike, so they may fit together in another way."
        </p>
      }
    </div>
  </article>
}

fn travelers_in(mix_up: MixUp) -> List<Party> {
  var travelers = mix_up.legs.map(leg => leg.holder)
  if not mix_up.is_loop and mix_up.legs.last() is some(leg) { travelers.push(leg.owner) }
  travelers
}

fn title(is_loop: Bool, traveler_count: Int) -> Text {
  match (is_loop, traveler_count) {
    (true, 2) => "Direct swap"
    (true, 3) => "Three-way mix-up"
    (true, _) => "Loop of {traveler_count} travelers"
    (false, _) => "Chain of {traveler_count} travelers"
  }
}

fn sentence(leg: Leg) -> Text {
  verb = if leg.stage is :suggested { "may have" } else { "took" }
  whose = if leg.owner is :you { "your" } else { "{name_of(leg.owner)}'s" }
  "{name_of(leg.holder)} {verb} {whose} bag"
}

fn name_of(traveler: Party) -> Text {
  match traveler {
    :you => "You"
    :named(name) => name
    :unnamed(number) => "Traveler {number}"
  }
}
