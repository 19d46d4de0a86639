import calls
import tasks
import test_tabs { css }
import server/scenarios { TestClient, becomes_true, checkpoint, wait }
import ./account { joined, signed_in }
import ./decisions
import ./descriptions { EntryText }
import ./desk
import ./helpers {
  approving, as_filed, calling_off, closing, code_of, correcting, correcting_and_approving,
  correcting_at_desk, decide, flight, guessing_near_miss, handing_in, has_bag, hold, landed, log,
  lose, red_bag, ruling_out, shown_pair, stages, withdrawing, yesterdays_bag,
}
import ./mailbox { mailed, ready_to_collect_mail }
import ./main { play }
import ./mix_ups
import ./people { invited }
import ./review

with scenarios

// The bag that the desk has, which is from yesterday.
const ours = yesterdays_bag
const blue = Bag { ..ours, color: :blue }
const green = Bag { ..ours, color: :green }

fn log_ours(agent: TestClient) -> Text { log(agent, ours, "Panda sticker, yellow strap") }

// The held and lost ids of each near miss on a report's screen.
fn listed(agent: TestClient, id: Str) -> List<(Text, Text)> {
  agent.send(Server.review.report(id)).near_misses
    .map(it => (copy it.comparison.held.id, copy it.comparison.lost.id))
}

test "a near miss is on the desk's screen for either report, and changes nothing else"
    with test_tabs {
  play(() => {
    ((ed, _), bo) = (invited("ed", :staff), joined("bo"))
    (held, lost) = (log_ours(ed), lose(bo, blue, "Panda sticker"))
    for id in [held, lost] {
      tab = ed.open_tab("/desk/{id}")
      expect tab.texts(css(".near-miss h3")) == ["Color: ours is black, theirs is blue"]
      expect tab.texts(css(".near-miss blockquote"))
        == ["Panda sticker, yellow strap", "Panda sticker"]
      expect tab.texts(css(".near-miss .held mark")) == ["Panda", "sticker"]
      expect tab.texts(css(".near-miss footer p")) == ["2 words in common"]
      expect tab.is_visible("No match yet") and tab.count(css(".alert")) == 0
    }

    // If Bo's near miss were a link, it would begin a chain.
    _ = (hold(bo, landed(1, red_bag)), lose(joined("cy"), landed(1, red_bag)))
    work = ed.send(Server.desk.overview())
    expect (work.unmatched_count, work.to_compare.size, work.mix_ups.size) == (2, 1, 0)
    expect bo.send(Server.mix_ups.mine()).is_empty()
    expect ed.open_tab("/desk").texts(css(".at-desk tbody .badge")) == ["Unclaimed"]
    expect bo.open_tab("/").texts(css(".lost .news strong")) == ["No match yet"]
  })
}

test "a near miss differs in one thing, or by one day, and comes below the suggestions"
    with test_tabs {
  play(() => {
    (agent, bo) = (signed_in("admin"), joined("bo"))
    held = log_ours(agent)
    near = [
      Bag { ..ours, size: :large },
      Bag { ..ours, flight: flight("AA6135") },
      landed(0),
      landed(2),
    ].map(bag => lose(bo, bag))
    others = [landed(3), Bag { ..blue, size: :large }, landed(0, blue), blue, ours].map(
      bag => lose(bo, bag)
    )
    bo.send(withdrawing(others[3], blue))
    for id in near { expect listed(agent, id) == [(held, id)] }
    for id in others { expect listed(agent, id).is_empty() }

    tab = agent.open_tab("/desk/{held}")
    expect tab.texts(css(".near-miss h3")) == [
      "Size: ours is medium, theirs is large",
      "Flight: ours is BA 117, theirs is AA 6135",
      "Day: ours is Feb 28, theirs is Mar 1",
      "Day: ours is Feb 28, theirs is Feb 27",
    ]
    expect tab.count(css(".suggested")) == 1 and tab.count(css(".suggested ~ .near-miss")) == 4
    expect agent.send(Server.review.report(held)).suggested.map(it => it.lost.id) == [others[4]]
  })
}

test "neither color of a near miss is a word in common" with test_tabs {
  play(() => {
    (agent, words) = (signed_in("admin"), "Blue ribbon, black strap")
    (held, _) = (log(agent, ours, words), lose(joined("bo"), blue, words))
    tab = agent.open_tab("/desk/{held}")
    expect tab.texts(css(".near-miss footer p")) == ["2 words in common"]
    for side in ["held", "lost"] {
      expect tab.texts(css(".near-miss .{side} mark")) == ["ribbon", "strap"]
    }
  })
}

// Seven travelers each report a lost blue bag. Returns their reports' ids.
fn seven_claims() -> List<Text> {
  first: List<(Text, EntryText)> = [
    ("bo", "A sticker"), ("cy", "Panda sticker"), ("di", "A sticker"),
  ]
  first.map(((name, description)) => lose(joined(name), blue, description))
    + ["gil", "hal", "ivy", "jo"].map(name => lose(joined(name), blue, "Dented"))
}

test "a screen has the five near misses with the most words in common, and counts the rest"
    with test_tabs {
  play(() => {
    agent = signed_in("admin")
    (held, _) = (log_ours(agent), seven_claims())
    tab = agent.open_tab("/desk/{held}")
    expect tab.texts(css(".near-miss .lost .author a")) == ["cy", "bo", "di", "gil", "hal"]
    expect tab.texts(css(".alert"))
      == ["2 more near misses have no more words in common than these."]
  })
}

test "near misses that tie go by their filing, whatever differs and whenever they came in" {
  play(() => {
    agent = signed_in("admin")
    lost = lose(joined("bo"), ours, "Panda sticker")
    handed_in = hold(joined("ann"), landed(0))
    wait(1h)
    logged = [blue, landed(2), green, landed(0)].map(bag => log(agent, bag))
    closest = log(agent, blue, "A panda")
    agent.send(handing_in(handed_in, landed(0)))
    expect listed(agent, lost).map(it => it.0) == [closest, handed_in] + logged[..3]
    expect agent.send(Server.review.report(lost)).unshown_near_miss_count == 1
  })
}

test "a bag that a traveler keeps has no near misses, until it's handed in" {
  play(() => {
    (agent, ann) = (signed_in("admin"), joined("ann"))

    // It's never one for a bag that Ann herself lost.
    (held, lost, own) = (hold(ann, ours), lose(joined("bo"), blue), lose(ann, blue))
    for id in [held, lost] { expect listed(agent, id).is_empty() }
    agent.send(handing_in(held, ours))
    for id in [held, lost] { expect listed(agent, id) == [(held, lost)] }
    expect listed(agent, own).is_empty()
  })
}

test "one change corrects the desk's bag and approves a near miss, whose owner collects it"
    with test_tabs {
  play(() => {
    ((ed, _), (flo, _), bo) = (invited("ed", :staff), invited("flo", :staff), joined("bo"))
    (held, lost) = (log_ours(ed), lose(bo, blue, "Panda sticker"))
    (tab, since) = (ed.open_tab("/desk/{each(held, lost)}"), checkpoint())
    expect tab.texts(css(".near-miss button")) == ["Correct ours and approve"]

    // The page sends it again, and that's neither refused nor saved twice.
    tab.set_network(:lost_reply(1))
    decide(tab, "Correct ours and approve bo")
    expect becomes_true(30s, () => tab.count(css(".approved")) == 1)
    expect tab.texts(css(".bag-heading h2")) == ["Medium blue bag"]
    expect tab.texts(css(".held .corrections li")) == ["Medium black bag · BA 117 · Feb 28"]
    expect mailed("bo", since) == [ready_to_collect_mail]

    counter = flo.open_tab("/desk/{lost}")
    counter.click("Give the bag out")
    counter.type("The owner's code", code_of(bo, lost))
    counter.click("Give it out")
    expect [held, lost].all(id => flo.send(Server.review.report(id)).stage is :returned)
  })
}

test "a near miss's approval gives the desk's bag the claim's size, flight or day" {
  theirs = each(
    Bag { ..ours, size: :large },
    Bag { ..ours, flight: flight("AA6135") },
    landed(0),
    landed(2),
  )
  play(() => {
    (agent, bo) = (signed_in("admin"), joined("bo"))
    (held, lost) = (log_ours(agent), lose(bo, theirs))
    agent.send(correcting_and_approving(agent, held, lost))
    expect has_bag(agent, held, theirs, 1) and has_bag(agent, lost, theirs, 0)
    expect stages(bo) == [:awaiting_collection]
  })
}

test "a near miss's correction stays if its approval is called off" {
  play(() => {
    agent = signed_in("admin")
    (held, claims) = (log_ours(agent), seven_claims())
    agent.send(correcting_and_approving(agent, held, claims[1]))
    for id in [held] + claims { expect listed(agent, id).is_empty() }

    agent.send(calling_off(agent, held))
    expect has_bag(agent, held, blue, 1)
    expect agent.send(Server.review.report(held)).suggested.map(it => it.lost.id)
      == claims[..1] + claims[2..]
  })
}

test "approving a near miss is refused once the bag has been corrected five times" {
  corrections = each(4, 5)
  play(() => {
    (agent, bo) = (signed_in("admin"), joined("bo"))
    (held, lost, since) = (log_ours(agent), lose(bo, blue), checkpoint())
    bags = [ours, green]
    for i in 0..corrections {
      _ = agent.send(correcting_at_desk(held, bags[i % 2], bags[1 - i % 2]))
    }

    click = correcting_and_approving(agent, held, lost)
    if corrections == 4 {
      agent.send(click)
      expect has_bag(agent, held, blue, 5)
    } else {
      expect agent.send(click) fails e and e.message.contains("corrected 5 times")
      expect has_bag(agent, held, green, 5)
      expect stages(bo) == [:unmatched] and mailed("bo", since).is_empty()
    }
  })
}

test "a near miss can't correct a bag to a day that's too long ago, but can an old bag's color"
    with test_tabs {
  play(() => {
    (agent, bo) = (signed_in("admin"), joined("bo"))
    (held, _) = (log(agent, landed(89)), lose(bo, landed(90)))
    _ = lose(joined("cy"), landed(89, blue))
    wait(48h)
    tab = agent.open_tab("/desk/{held}")
    decide(tab, "Correct ours and approve bo")
    expect tab.has_text(css("body"), "The desk only matches bags from the last 90 days.")
    expect has_bag(agent, held, landed(89), 0) and stages(bo) == [:unmatched]
    decide(tab, "Correct ours and approve cy")
    expect has_bag(agent, held, landed(89, blue), 1)
  })
}

test "of two agents who approve a bag's near misses at once, exactly one succeeds" {
  (ed_time, flo_time) = each((0s, 0s), (1s, 0s), (0s, 1s))
  play(() => {
    ((ed, _), (flo, _)) = (invited("ed", :staff), invited("flo", :staff))
    (bo, cy, held) = (joined("bo"), joined("cy"), log_ours(ed))
    racers = [
      ed.with_slow_body(ed_time).new_call(correcting_and_approving(ed, held, lose(bo, blue))),
      flo.with_slow_body(flo_time).new_call(correcting_and_approving(flo, held, lose(cy, green))),
    ]
    simulate(only: [], () => {
      statuses = tasks.map_index(2, i => racers[i].send().status())
      (winner, loser, bag) = if statuses[0] == 200 { (bo, cy, blue) } else { (cy, bo, green) }
      expect statuses.sorted() == [200, 400] and has_bag(ed, held, bag, 1)
      expect (stages(winner), stages(loser)) == ([:awaiting_collection], [:unmatched])
    })
  })
}

test "only an agent approves a near miss, and only once the bag is handed in" {
  play(() => {
    (agent, ann, bo) = (signed_in("admin"), joined("ann"), joined("bo"))
    (held, lost, own) = (hold(ann, ours), lose(bo, blue), lose(ann, blue))
    click = guessing_near_miss(as_filed(held, ours), as_filed(lost, blue))
    expect agent.send(click) fails e and e.message == "That bag isn't at the desk."
    agent.send(handing_in(held, ours))
    for traveler in [ann, bo] { expect traveler.send(click) fails e and e.kind is :forbidden }
    expect agent.send(guessing_near_miss(as_filed(held, ours), as_filed(own, blue))) fails e
      and e.message.contains("aren't a near miss")

    wait(10s)
    since = checkpoint()
    agent.send(click)
    expect code_of(bo, lost).size == 6 and mailed("ann", since).is_empty()
  })
}

test "bags that agree, or that are further apart, aren't approved as a near miss" {
  theirs = each(ours, landed(3), landed(0, blue))
  play(() => {
    agent = signed_in("admin")
    (held, lost) = (log_ours(agent), lose(joined("bo"), theirs))
    expect agent.send(guessing_near_miss(as_filed(held, ours), as_filed(lost, theirs))) fails e
      and e.message.contains("aren't a near miss")
  })
}

table Obstacle   | refusal: Str {
  ruled_out      | "That match has been ruled out."
  disabled       | "That claimant's account is disabled."
  bag_closed     | "One of those reports has ended."
  claim_closed   | "One of those reports has ended."
  bag_approved   | "This bag already has an approved owner."
  claim_approved | "That claimant has already been introduced to someone who has their bag."
}

// Returns the ids of a held bag and a lost one that would be a near miss, but for the obstacle.
fn obstructed(agent: TestClient, obstacle: Obstacle) -> (Text, Text) {
  (bo, bo_id) = invited("bo")
  (held, lost) = (log_ours(agent), lose(bo, ours))
  if obstacle is :ruled_out { agent.send(ruling_out(held, lost, ours)) }

  _ = bo.send(correcting(lost, ours, blue))
  match obstacle {
    :ruled_out => {}
    :disabled => agent.send(Server.people.set_disabled(bo_id, true))
    :bag_closed => agent.send(closing(held, ours))
    :claim_closed => agent.send(closing(lost, blue))
    :bag_approved => agent.send(approving(held, lose(joined("cy"), ours), ours))
    :claim_approved =>
      agent.send(Server.decisions.approve(shown_pair(agent, hold(joined("cy"), blue), lost)))
  }

  (held, lost)
}

test "a pair that couldn't be approved isn't a near miss" {
  obstacle = Obstacle.all[each(0..Obstacle.all.size)]
  play(() => {
    agent = signed_in("admin")
    (held, lost) = obstructed(agent, obstacle)
    for id in [held, lost] { expect listed(agent, id).is_empty() }
    expect agent.send(
      guessing_near_miss(as_filed(held, ours), as_filed(lost, blue, correction_count: 1))
    ) fails e and e.message == obstacle.refusal
    expect has_bag(agent, held, ours, 0)
  })
}
