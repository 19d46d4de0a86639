// A traveler brings the bag that they took back to the desk.
import calls { Edit }
import tasks
import test_tabs { css }
import server/scenarios { TestClient, checkpoint, wait }
import ./account { joined, signed_in }
import ./collection
import ./decisions
import ./descriptions
import ./desk
import ./desk_bags
import ./earlier_data { promote_in_earlier_release }
import ./helpers {
  approving, black_bag, calling_off, closing, code_of, confirming, correcting, correcting_at_desk,
  handing_in, hold, log, lose, red_bag, ruling_out, shown_pair, stages, withdrawing,
}
import ./mailbox {
  called_off_mail, closed_mail, handed_in_mail, mailed, ready_to_collect_mail, returned_mail,
}
import ./main { play }
import ./mix_ups
import ./my_bags
import ./people { invited }
import ./review

with scenarios

// Whether any of what a traveler's screens are drawn from has these words.
fn is_sent(traveler: TestClient, words: Str) -> Bool {
  traveler.post_call(Server.my_bags.list()).contains(words)
    or traveler.post_call(Server.mix_ups.mine()).contains(words)
}

test "a bag is handed in, claimed and collected, and neither traveler learns of the other"
    with test_tabs {
  play(() => {
    ((ed, _), ann, bo) = (invited("ed", :staff), joined("annika"), joined("bogdan"))
    (held, _) = (hold(ann, black_bag, "Green ribbon"), lose(ann, black_bag))
    ed.send(ruling_out(held, lose(joined("cy"), black_bag)))
    (desk_tab, since) = (ed.open_tab("/desk/{held}"), checkpoint())
    desk_tab.click("Mark as handed in")
    desk_tab.click("Cancel")
    expect ed.send(Server.desk.overview()).at_desk.is_empty()
    desk_tab.click("Mark as handed in")
    expect desk_tab.has_text(css("dialog"), "This can't be undone.")
    desk_tab.type("Shelf", "B7")
    desk_tab.click("Yes, it's at the desk")
    desk_tab.type("What else is on the outside?", "Initials BT")
    desk_tab.click("Add detail")
    expect desk_tab.is_visible("Handed in by annika") and desk_tab.value("Shelf") == "B7"
    expect mailed("annika", since) == [handed_in_mail]

    tab = ann.open_tab("/")
    expect tab.texts(css(".held .news strong")) == ["Handed in at the desk"]
    expect tab.texts(css(".held blockquote")) == ["Green ribbon"]
    expect tab.count(css(".held button")) == 0 and tab.count(css(".held a")) == 0
    for reply in [
      ann.post_call(correcting(held, black_bag, red_bag)),
      ann.post_call(Server.descriptions.add(held, "A dent")),
      ann.post_call(withdrawing(held, black_bag)),
    ] {
      expect reply.status() == 400 and reply.contains("You've handed this bag in")
    }

    lost = lose(bo, black_bag, "My initials")
    desk_tab.reload()
    expect desk_tab.texts(css(".suggested .lost .author a")) == ["bogdan"]
    expect desk_tab.texts(css(".suggested .held blockquote")) == ["Green ribbon", "Initials BT"]
    expect desk_tab.texts(css(".suggested .by-desk blockquote")) == ["Initials BT"]
    ed.send(Server.decisions.approve(shown_pair(ed, held, lost)))
    expect not is_sent(ann, "bogdan") and not is_sent(bo, "annika")
    expect not is_sent(ann, "Initials")
      and not is_sent(ann, "B7")
      and not is_sent(ann, "\"{code_of(bo, lost)}\"")

    expect ed.send(Server.collection.give_out(held, code_of(bo, lost))) is :given_out
    expect not is_sent(ann, "bogdan") and not is_sent(bo, "annika")
    expect mailed("annika", since) == [handed_in_mail, returned_mail]
    expect (stages(ann), stages(bo)) == ([:returned, :unmatched], [:returned])
  })
}

test "after its receipt, a traveler is only mailed when the report ends" {
  play(() => {
    (agent, ann, bo) = (signed_in("admin"), joined("ann"), joined("bo"))
    (held, lost) = (hold(ann, black_bag), lose(bo, black_bag))
    agent.send(Server.descriptions.ask_for_more(held))
    wait(10s)
    since = checkpoint()
    agent.send(handing_in(held))
    expect not ann.send(Server.my_bags.one(held)).is_asked_for_more
    agent.send(approving(held, lost))
    wait(10s)
    agent.send(calling_off(agent, held))
    agent.send(closing(held))
    expect mailed("ann", since) == [handed_in_mail, closed_mail]
    expect mailed("bo", since) == [ready_to_collect_mail, called_off_mail]
  })
}

test "handing in half of a swap gives its owner a code, and leaves the other half as it was"
    with test_tabs {
  play(() => {
    (agent, ann, cy) = (signed_in("admin"), joined("ann"), joined("cy"))
    (black, cy_lost) = (hold(ann, black_bag), lose(cy, black_bag))
    agent.send(approving(black, cy_lost))
    agent.send(approving(hold(cy, red_bag), lose(ann, red_bag), red_bag))
    (ann_tab, cy_tab) = (ann.open_tab("/"), cy.open_tab("/"))
    expect cy_tab.texts(css(".lost .partner a")) == ["ann@example.com"]
    wait(10s)
    since = checkpoint()
    agent.send(handing_in(black))
    expect mailed("cy", since) == [ready_to_collect_mail]
    expect cy_tab.texts(css(".lost .code")) == [code_of(cy, cy_lost)]
    expect not cy_tab.has_text(css(".report.lost"), "ann")
    expect not ann_tab.has_text(css(".report.held"), "cy")
    expect cy_tab.texts(css(".partner a")) == ["ann@example.com"]
    expect ann_tab.texts(css(".partner a")) == ["cy@example.com"]

    ann_tab.click("I have my bag back")
    ann_tab.click("Yes, it's back")
    expect stages(cy) == [:awaiting_collection, :returned]
  })
}

test "if an owner confirms just as the bag is handed in, exactly one of the two goes through" {
  (confirming_time, handing_time) = each((0s, 0s), (1s, 0s), (0s, 1s))
  play(() => {
    (agent, ann, cy) = (signed_in("admin"), joined("ann"), joined("cy"))
    (held, lost) = (hold(ann, black_bag), lose(cy, black_bag))
    agent.send(approving(held, lost))
    racers = [
      cy.with_slow_body(confirming_time).new_call(confirming(cy, lost)),
      agent.with_slow_body(handing_time).new_call(handing_in(held)),
    ]
    simulate(only: [], () => {
      statuses = tasks.map_index(2, i => racers[i].send().status())
      is_at_desk = ann.send(Server.my_bags.one(held)).is_handed_in
      expect statuses == if is_at_desk { [400, 200] } else { [200, 400] }
      expect stages(cy) == if is_at_desk { [:awaiting_collection] } else { [:returned] }
    })
  })
}

test "a bag that's approved just as it's handed in has a code, whichever came first" {
  (approval_time, handing_time) = each((0s, 0s), (1s, 0s), (0s, 1s))
  play(() => {
    (agent, bo) = (signed_in("admin"), joined("bo"))
    (held, lost) = (hold(joined("ann"), black_bag), lose(bo, black_bag))
    racers = [
      invited("ed", :staff).0.with_slow_body(approval_time).new_call(approving(held, lost)),
      agent.with_slow_body(handing_time).new_call(handing_in(held)),
    ]
    simulate(only: [], () => {
      expect tasks.map_index(2, i => racers[i].send().status()) == [200, 200]
      expect agent.send(Server.collection.give_out(held, code_of(bo, lost))) is :given_out
    })
  })
}

test "the desk's bags go by their arrival, and those to compare by their filing" with test_tabs {
  play(() => {
    (agent, ann, bo) = (signed_in("admin"), joined("ann"), joined("bo"))
    red = hold(ann, red_bag)
    wait(1h)
    _ = log(agent, black_bag)
    wait(1h)
    agent.send(handing_in(red, red_bag))
    tab = agent.open_tab("/desk")
    expect tab.texts(css(".at-desk tbody a")) == ["Medium black bag", "Large red bag"]
    expect tab.texts(css(".at-desk tbody .badge")) == ["Unclaimed", "Unclaimed"]

    _ = (lose(bo, black_bag), lose(bo, red_bag))
    tab.reload()
    expect tab.texts(css(".to-compare li a"))
      == ["Large red bag · BA 117", "Medium black bag · BA 117"]
  })
}

test "only a held report that's under way is handed in, once, and by an agent" {
  play(() => {
    (agent, (ann, ann_id)) = (signed_in("admin"), invited("ann"))
    (held, withdrawn) = (hold(ann, black_bag), hold(ann, black_bag))
    ann.send(withdrawing(withdrawn, black_bag))
    expect agent.send(handing_in(lose(ann, black_bag))) fails e
      and e.message.contains("someone holds")
    expect agent.send(handing_in(withdrawn)) fails e and e.message.contains("already ended")
    expect agent.send(handing_in(held, red_bag)) fails e and e.code == "changed_elsewhere"
    expect ann.send(handing_in(held)) fails e and e.kind is :forbidden
    agent.send(handing_in(held))
    for id in [held, log(agent, black_bag)] {
      expect agent.send(handing_in(id)) fails e and e.message == "That bag is already at the desk."
    }
  })
}

test "someone who was promoted after handing a bag in can't see or handle it" {
  play(() => {
    (agent, (ann, ann_id)) = (signed_in("admin"), invited("ann"))
    (held, kept) = (hold(ann, black_bag, "Green ribbon"), hold(ann, black_bag))
    agent.send(handing_in(held))
    agent.send(Server.desk_bags.add_detail(held, "Initials BT"))
    promote_in_earlier_release(ann_id)
    for reply in [
      ann.post_call(Server.desk.overview()),
      ann.post_call(Server.review.report(held)),
      ann.post_call(handing_in(kept)),
      ann.post_call(Server.desk_bags.change_shelf(held, Edit.of("A3", "B7"))),
      ann.post_call(correcting_at_desk(held, black_bag, red_bag)),
      ann.post_call(Server.desk_bags.add_detail(held, "A dent")),
    ] {
      expect reply.status() == 403
    }

    expect ann.send(Server.my_bags.one(held)).description == ["Green ribbon"]
    expect ann.send(Server.people.list()).size == 2
  })
}

test "a bag that's handed in makes room for one more report under way" {
  play(() => {
    (agent, ann) = (signed_in("admin"), joined("ann"))
    ids = List.filled(10, 0).map(_ => hold(ann, black_bag))
    expect hold(ann, black_bag) fails e and e.message.contains("10 reports under way")
    agent.send(handing_in(ids[0]))
    _ = hold(ann, black_bag)
    expect hold(ann, black_bag) fails e and e.message.contains("10 reports under way")
  })
}

test "a bag that's handed in still counts among the twenty reports in a day" {
  play(() => {
    (agent, ann) = (signed_in("admin"), joined("ann"))
    for _ in 0..20 { agent.send(handing_in(hold(ann, black_bag))) }
    expect hold(ann, black_bag) fails e and e.message.contains("20 reports in 24 hours")
    wait(25h)
    _ = hold(ann, black_bag)
  })
}
