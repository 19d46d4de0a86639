// A holder's detail and a claimant's description, side by side.
import locale
import widgets/dialog
import widgets/relative_time { RelativeTime }
import ../../share/bags { Bag, Side }
import ../../src/descriptions
import ../../src/near_misses { Difference }
import ../../src/review { Comparison, Decided, NearMiss, Statement }
import ../../src/words { Piece }
import ./reading { Decision }

const code_detail = "They'll be given a code, with which to collect it from the desk."

pub view SuggestedMatch(comparison: Comparison, on.decide: Decision) {
  live both = "{comparison.held.traveler} and {comparison.lost.traveler}"
  live owner = comparison.lost.traveler

  action approve() {
    skip if running

    is_sure = if comparison.held.came_to_desk {
      await dialog.confirm(
        "Approve {@owner} as this bag's owner?",
        code_detail,
        accept: "Yes, approve them",
      )
    } else {
      detail = "Each will see the other's name and contact information."
      await dialog.confirm("Introduce {@both}?", detail, accept: "Yes, introduce them")
    }

    if is_sure { await on.decide(:approve) }
  }

  <article class="card stack suggested">
    <BothSides comparison={comparison} may_ask={true}/>
    <footer class="row">
      <SharedCount comparison={comparison}/>
      <button aria-label="Rule out {@both}" on.click={await on.decide(:rule_out)}>
        "Not a match"
      </button>
      if comparison.held.came_to_desk {
        <button class="primary" aria-label="Approve {@owner} as the owner" on.click={approve()}>
          "Approve as the owner"
        </button>
      } else {
        <button class="primary" aria-label="Introduce {@both}" on.click={approve()}>
          "Introduce them"
        </button>
      }
    </footer>
  </article>
}

pub view NearMissMatch(near_miss: NearMiss, on.decide: Decision) {
  live (label, ours) = part_of(near_miss.comparison.held.bag, near_miss.difference)
  live theirs = part_of(near_miss.comparison.lost.bag, near_miss.difference).1
  live owner = near_miss.comparison.lost.traveler

  action approve() {
    skip if running

    question = "Correct our bag from {@ours} to {@theirs}, and approve {@owner}?"
    if await dialog.confirm(question, code_detail, accept: "Yes, correct it and approve them") {
      await on.decide(:correct_and_approve)
    }
  }

  <article class="card stack near-miss">
    <h3>"{@label}: ours is {@ours}, theirs is {@theirs}"</h3>
    <BothSides comparison={near_miss.comparison}/>
    <footer class="row">
      <SharedCount comparison={near_miss.comparison}/>
      <button aria-label="Correct ours and approve {@owner}" on.click={approve()}>
        "Correct ours and approve"
      </button>
    </footer>
  </article>
}

// The name of the part that differs, and what it is on this bag.
fn part_of(bag: Bag, difference: Difference) -> (Text, Text) {
  match difference {
    :color => ("Color", bag.color.label.lower_ascii())
    :size => ("Size", bag.size.label.lower_ascii())
    :flight => ("Flight", "{bag.flight}")
    :day => ("Day", locale.date(bag.landed, :month_and_day))
  }
}

view SharedCount(comparison: Comparison) {
  <p class="muted">"{comparison.shared_count.with_noun("word", "words")} in common"</p>
}

pub view ApprovedMatch(approved: Decided, is_returned: Bool, on.decide: Decision) {
  action call_off() {
    skip if running

    detail = if approved.comparison.held.came_to_desk {
      "Both reports will be open again. The code will stop working, and the bag stays at the desk."
    } else {
      "Both reports will be open again. Each traveler may have noted the other's contact information."
    }

    if await dialog.confirm(
      "Call off this introduction?",
      detail,
      accept: "Yes, call it off",
      is_destructive: true,
    ) {
      await on.decide(:call_off)
    }
  }

  <article class="card stack approved">
    <BothSides comparison={approved.comparison}/>
    <footer class="row">
      <Signature verb="Approved" decided={approved} class="status success"/>
      if not is_returned { <button on.click={call_off()}>"Call it off"</button> }
    </footer>
  </article>
}

pub view RuledOutMatch(ruled_out: Decided, may_reconsider: Bool, on.decide: Decision) {
  live bags_differ = ruled_out.comparison.held.bag != ruled_out.comparison.lost.bag

  <article class="card stack ruled-out">
    <BothSides comparison={ruled_out.comparison} says_bags={@bags_differ}/>
    <footer class="row">
      <Signature verb="Ruled out" decided={ruled_out} class="status"/>
      if may_reconsider {
        <button on.click={await on.decide(:reconsider)}>"Reconsider"</button>
      }
    </footer>
  </article>
}

view Signature(verb: Str, decided: Decided, ...p) {
  <p ...>
    <span>"{verb} by {decided.decided_by} · " <RelativeTime at={decided.at} is_past={true}/></span>
  </p>
}

view BothSides(comparison: Comparison, may_ask: Bool = false, says_bags: Bool = false) {
  <div class="halves">
    <StatementText side={:held} statement={comparison.held} may_ask={may_ask} says_bag={says_bags}/>
    <StatementText side={:lost} statement={comparison.lost} may_ask={may_ask} says_bag={says_bags}/>
  </div>
}

pub view StatementText(side: Side, statement: Statement, may_ask: Bool, says_bag: Bool = false) {
  <div class="statement {side.name}">
    <p class="eyebrow">
      if side is :lost {
        "The claimant describes"
      } else if statement.came_to_desk {
        "On the bag"
      } else {
        "The holder sees"
      }
    </p>
    <p class="author">
      <a href="/desk/{statement.id}">{statement.traveler}</a>
      <RelativeTime class="muted" at={statement.filed_at} is_past={true}/>
      if statement.is_disabled { <span class="badge danger">"Account disabled"</span> }
    </p>
    if says_bag {
      <p class="bag-now">
        "It's now a {statement.bag.title().lower_ascii()} · {flight_and_day(statement.bag)}"
      </p>
    }
    for i, entry in statement.entries key i { <Entry pieces={entry}/> }
    if not statement.desk_entries.is_empty() {
      <div class="statement by-desk">
        <p class="muted">"Written by the desk"</p>
        for i, entry in statement.desk_entries key i { <Entry pieces={entry}/> }
      </div>
    }
    if may_ask and statement.is_asked_for_more {
      <p class="status warning">"Asked for more detail"</p>
    } else if may_ask and not statement.came_to_desk {
      <button class="link" on.click={await Server.descriptions.ask_for_more(statement.id)}>
        "Ask {statement.traveler} for more detail"
      </button>
    }
    if not statement.earlier_bags.is_empty() {
      <div class="corrections muted">
        if statement.came_to_desk {
          "This report was corrected from:"
        } else {
          "They corrected this report from:"
        }
        <ol>
          for i, bag in statement.earlier_bags key i {
            <li>"{bag.title()} · {flight_and_day(bag)}"</li>
          }
        </ol>
      </div>
    }
    if not statement.other_ids.is_empty() {
      <p class="others row warning">
        "They have also reported:"
        for i, id in statement.other_ids key id {
          <a href="/desk/{id}">"{side.name} bag {i + 1}"</a>
        }
      </p>
    }
  </div>
}

fn flight_and_day(bag: Bag) -> Text { "{bag.flight} · {locale.date(bag.landed, :month_and_day)}" }

view Entry(pieces: List<Piece>) {
  <blockquote>
    for i, (plain, shared) in pieces key i {
      {plain}
      if not shared.is_empty() { <mark>{shared}</mark> }
    }
  </blockquote>
}
