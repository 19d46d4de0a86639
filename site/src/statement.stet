// One report as the desk reads it: who filed it, what they wrote, and what else they've tried.
import locale
import widgets/relative_time { RelativeTime }
import ../../share/bags { Bag, Side }
import ../../src/descriptions
import ../../src/review { Statement }
import ../../src/words { Piece }

// A card can put something of its own on either side of the entries.
pub view StatementText(
  side: Side,
  statement: Statement,
  above_entries: view(Statement) = view(_) {},
  below_entries: view(Statement) = view(_) {},
) {
  <div class="statement {side.name}">
    <p class="eyebrow">
      if side is :lost {
        "The claimant describes"
      } else if statement.came_to_desk {
        "On the bag"
      } else {
        "The holder sees"
      }
    </p>
    <p class="author">
      <a href="/desk/{statement.id}">{statement.traveler}</a>
      <RelativeTime class="muted" at={statement.filed_at} is_past={true}/>
      if statement.is_disabled { <span class="badge danger">"Account disabled"</span> }
    </p>
    above_entries(statement)
    for i, entry in statement.entries key i { <Entry pieces={entry}/> }
    if not statement.desk_entries.is_empty() {
      <div class="statement by-desk">
        <p class="muted">"Written by the desk"</p>
        for i, entry in statement.desk_entries key i { <Entry pieces={entry}/> }
      </div>
    }
    below_entries(statement)
    if not statement.earlier_bags.is_empty() { <Corrections statement={statement}/> }
    if not statement.other_ids.is_empty() {
      <p class="others row warning">
        "They have also reported:"
        for i, id in statement.other_ids key id {
          <a href="/desk/{id}">"{side.name} bag {i + 1}"</a>
        }
      </p>
    }
  </div>
}

pub view BagNow(statement: Statement) {
  <p class="bag-now">
    "It's now a {statement.bag.title().lower_ascii()} · {flight_and_day(statement.bag)}"
  </p>
}

pub view AskForMore(statement: Statement) {
  if statement.is_asked_for_more {
    <p class="status warning">"Asked for more detail"</p>
  } else if not statement.came_to_desk {
    <button class="link" on.click={await Server.descriptions.ask_for_more(statement.id)}>
      "Ask {statement.traveler} for more detail"
    </button>
  }
}

view Corrections(statement: Statement) {
  <div class="corrections muted">
    if statement.came_to_desk {
      "This report was corrected from:"
    } else {
      "They corrected this report from:"
    }
    <ol>
      for i, bag in statement.earlier_bags key i {
        <li>"{bag.title()} · {flight_and_day(bag)}"</li>
      }
    </ol>
  </div>
}

fn flight_and_day(bag: Bag) -> Text { "{bag.flight} · {locale.date(bag.landed, :month_and_day)}" }

view Entry(pieces: List<Piece>) {
  <blockquote>
    for i, (plain, shared) in pieces key i {
      {plain}
      if not shared.is_empty() { <mark>{shared}</mark> }
    }
  </blockquote>
}
