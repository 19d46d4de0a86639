import calls { Edit, Seen }
import test_tabs { css }
import server/scenarios { TestClient, wait }
import ./account { joined, signed_in }
import ./decisions
import ./descriptions { EntryText }
import ./desk
import ./helpers {
  approving, black_bag, flight, handing_in, hold, log, lose, red_bag, seen_pair, stages, today,
  withdrawing,
}
import ./main { play }
import ./mix_ups
import ./people { invited }
import ./reports { ReportSeen }
import ./review

with scenarios

fn landed(days_ago: Int, bag: Bag = black_bag) -> Bag {
  Bag { ..bag, landed: today.plus_days(-days_ago) else never }
}

// The bag that the desk has, which is from yesterday.
const ours = landed(1)
const blue = Bag { ..ours, color: :blue }
const green = Bag { ..ours, color: :green }

fn log_ours(agent: TestClient) -> Text { log(agent, ours, "Panda sticker, yellow strap") }

// The held and lost ids of each near miss on a report's screen.
fn listed(agent: TestClient, id: Str) -> List<(Text, Text)> {
  agent.send(Server.review.report(id)).near_misses
    .map(it => (copy it.comparison.held.id, copy it.comparison.lost.id))
}

test "a near miss is on the desk's screen for either report, and changes nothing else"
    with test_tabs {
  play(() => {
    ((ed, _), bo) = (invited("ed", :staff), joined("bo"))
    (held, lost) = (log_ours(ed), lose(bo, blue, "Panda sticker"))
    for id in [held, lost] {
      tab = ed.open_tab("/desk/{id}")
      expect tab.texts(css(".near-miss h3")) == ["Color: ours is black, theirs is blue"]
      expect tab.texts(css(".near-miss blockquote"))
        == ["Panda sticker, yellow strap", "Panda sticker"]
      expect tab.texts(css(".near-miss .held mark")) == ["Panda", "sticker"]
      expect tab.texts(css(".near-miss footer p")) == ["2 words in common"]
      expect tab.is_visible("No match yet") and tab.count(css(".alert")) == 0
    }

    // If Bo's near miss were a link, it would begin a chain.
    _ = (hold(bo, landed(1, red_bag)), lose(joined("cy"), landed(1, red_bag)))
    work = ed.send(Server.desk.overview())
    expect (work.unmatched_count, work.to_compare.size, work.mix_ups.size) == (2, 1, 0)
    expect bo.send(Server.mix_ups.mine()).is_empty()
    expect ed.open_tab("/desk").texts(css(".at-desk tbody .badge")) == ["Unclaimed"]
    expect bo.open_tab("/").texts(css(".lost .news strong")) == ["No match yet"]
  })
}

test "a near miss differs in one thing, or by one day, and comes below the suggestions"
    with test_tabs {
  play(() => {
    (agent, bo) = (signed_in("admin"), joined("bo"))
    held = log_ours(agent)
    near = [
      Bag { ..ours, size: :large },
      Bag { ..ours, flight: flight("AA6135") },
      landed(0),
      landed(2),
    ].map(bag => lose(bo, bag))
    others = [landed(3), Bag { ..blue, size: :large }, landed(0, blue), blue, ours].map(
      bag => lose(bo, bag)
    )
    bo.send(withdrawing(others[3], blue))
    for id in near { expect listed(agent, id) == [(held, id)] }
    for id in others { expect listed(agent, id).is_empty() }

    tab = agent.open_tab("/desk/{held}")
    expect tab.texts(css(".near-miss h3")) == [
      "Size: ours is medium, theirs is large",
      "Flight: ours is BA 117, theirs is AA 6135",
      "Day: ours is Feb 28, theirs is Mar 1",
      "Day: ours is Feb 28, theirs is Feb 27",
    ]
    expect tab.count(css(".suggested")) == 1 and tab.count(css(".suggested ~ .near-miss")) == 4
    expect agent.send(Server.review.report(held)).suggested.map(it => it.lost.id) == [others[4]]
  })
}

// Seven travelers each report a lost blue bag. Returns their reports' ids.
fn seven_claims() -> List<Text> {
  first: List<(Text, EntryText)> = [
    ("bo", "A sticker"), ("cy", "Panda sticker"), ("di", "A sticker"),
  ]
  first.map(((name, description)) => lose(joined(name), blue, description))
    + ["gil", "hal", "ivy", "jo"].map(name => lose(joined(name), blue, "Dented"))
}

test "a screen has the five with the most words in common, and counts the rest" with test_tabs {
  play(() => {
    agent = signed_in("admin")
    (held, _) = (log_ours(agent), seven_claims())
    tab = agent.open_tab("/desk/{held}")
    expect tab.texts(css(".near-miss .lost .author a")) == ["cy", "bo", "di", "gil", "hal"]
    expect tab.texts(css(".alert"))
      == ["2 more near misses have no more words in common than these."]
  })
}

test "equals go by their filing, whatever differs and whenever they came to the desk" {
  play(() => {
    agent = signed_in("admin")
    lost = lose(joined("bo"), ours, "Panda sticker")
    handed_in = hold(joined("ann"), landed(0))
    wait(1h)
    logged = [blue, landed(2), green, landed(0)].map(bag => log(agent, bag))
    closest = log(agent, blue, "A panda")
    agent.send(handing_in(handed_in, landed(0)))
    expect listed(agent, lost).map(it => it.0) == [closest, handed_in] + logged[..3]
    expect agent.send(Server.review.report(lost)).unshown_near_miss_count == 1
  })
}

test "a bag that a traveler keeps has no near misses, until it's handed in" {
  play(() => {
    (agent, ann) = (signed_in("admin"), joined("ann"))

    // It's never one for a bag that Ann herself lost.
    (held, lost, own) = (hold(ann, ours), lose(joined("bo"), blue), lose(ann, blue))
    for id in [held, lost] { expect listed(agent, id).is_empty() }
    agent.send(handing_in(held, ours))
    for id in [held, lost] { expect listed(agent, id) == [(held, lost)] }
    expect listed(agent, own).is_empty()
  })
}

type Obstacle = ruled_out | disabled | bag_closed | claim_closed | bag_approved | claim_approved

// Returns the ids of a held bag and a lost one that would be a near miss, but for the obstacle.
fn obstructed(agent: TestClient, obstacle: Obstacle) -> (Text, Text) {
  (bo, bo_id) = invited("bo")
  (held, lost) = (log_ours(agent), lose(bo, ours))
  if obstacle is :ruled_out {
    agent.send(Server.decisions.rule_out(seen_pair(held, lost, ours)))
  }

  _ = bo.send(Server.reports.correct(lost, Edit.of(ours, blue)))
  match obstacle {
    :ruled_out => {}
    :disabled => agent.send(Server.people.set_disabled(bo_id, true))
    :bag_closed => agent.send(Server.reports.close(Seen.of(ReportSeen { id: held, bag: ours })))
    :claim_closed => agent.send(Server.reports.close(Seen.of(ReportSeen { id: lost, bag: blue })))
    :bag_approved => agent.send(approving(held, lose(joined("cy"), ours), ours))
    :claim_approved => agent.send(approving(hold(joined("cy"), blue), lost, blue))
  }

  (held, lost)
}

test "a pair that couldn't be approved isn't a near miss" {
  obstacle = Obstacle.all[each(0..Obstacle.all.size)]
  play(() => {
    agent = signed_in("admin")
    (held, lost) = obstructed(agent, obstacle)
    for id in [held, lost] { expect listed(agent, id).is_empty() }
  })
}
