import tasks
import test_tabs { css }
import server/scenarios { TestClient, becomes_true, checkpoint, kill, start, wait }
import ./account { joined, signed_in }
import ./desk
import ./earlier_data { disable_in_earlier_release, promote_in_earlier_release }
import ./helpers { approving, black_bag, confirming, hold, lose, reconsidering, red_bag, stages }
import ./mailbox { called_off_mail, mailed }
import ./main { play }
import ./mix_ups
import ./my_bags
import ./people { id_of, invited }
import ./review

with scenarios

fn disable(id: Str) {
  signed_in("admin").send(Server.people.set_disabled(id, true))
}

fn enable(id: Str) {
  signed_in("admin").send(Server.people.set_disabled(id, false))
}

fn match_count(traveler: TestClient, id: Str) -> Int {
  traveler.send(Server.my_bags.one(id)).match_count
}

test "a disabled claimant isn't suggested or approved, until they're enabled" with test_tabs {
  play(() => {
    (ann, (cy, cy_id), (agent, _)) = (joined("ann"), invited("cy"), invited("ed", :staff))
    (held, lost, _) = (hold(ann, black_bag), lose(cy, black_bag), lose(joined("di"), black_bag))
    ann_tab = ann.open_tab("/")
    expect ann_tab.texts(css(".news strong")) == ["2 possible matches"]
    approval = approving(held, lost)
    disable(cy_id)
    expect agent.send(approval) fails e and e.message == "That claimant's account is disabled."
    expect becomes_true(10s, () => ann_tab.texts(css(".news strong")) == ["1 possible match"])

    tab = agent.open_tab("/desk")
    expect tab.texts(css(".to-compare li small")) == ["ann has it. It may belong to di."]
    tab.click("All reports")
    expect tab.texts(css("tbody td:nth-child(3)")) == ["di", "cy Account disabled", "ann"]
    tab.visit("/desk/{lost}")
    expect tab.texts(css(".author .badge")) == ["Account disabled"]
    expect tab.count(css(".suggested")) == 0

    enable(cy_id)
    expect match_count(ann, held) == 2
    tab.visit("/desk/{held}")
    expect not tab.is_visible("Account disabled")
    tab.click("Introduce ann and cy")
    tab.click("Yes, introduce them")
    expect stages(signed_in("cy")) == [:introduced]
  })
}

test "an agent who was about to approve a claimant is told that they've been disabled"
    with test_tabs {
  play(() => {
    (ann, (cy, cy_id), (agent, _)) = (joined("ann"), invited("cy"), invited("ed", :staff))
    (held, _) = (hold(ann, black_bag), lose(cy, black_bag))
    tab = agent.open_tab("/desk/{held}")
    tab.click("Introduce ann and cy")
    tab.set_network(:late_request(5s))
    tab.click("Yes, introduce them")
    disable(cy_id)
    expect becomes_true(
      10s,
      () => tab.has_text(css("body"), "That claimant's account is disabled."),
    )
    wait(10s)  // for the late request to arrive
    expect stages(ann) == [:unmatched]
  })
}

test "disabling a claimant calls off their introduction, and its ruling outlasts that"
    with test_tabs {
  play(() => {
    (agent, ann, (cy, cy_id)) = (signed_in("admin"), joined("ann"), invited("cy"))
    (held, lost) = (hold(ann, black_bag), lose(cy, black_bag))
    agent.send(approving(held, lost))
    tab = ann.open_tab("/")
    expect tab.is_visible("This bag belongs to cy") and tab.is_visible("cy@example.com")
    wait(10s)
    since = checkpoint()
    disable(cy_id)
    expect mailed("ann", since) == [called_off_mail] and mailed("cy", since) == [called_off_mail]
    expect stages(ann) == [:unmatched] and tab.is_visible("Withdraw")
    expect not tab.screen().contains("cy") and not tab.screen().contains("disabled")

    desk_tab = agent.open_tab("/desk/{held}")
    expect desk_tab.has_text(css(".ruled-out"), "Ruled out by Admin")
    expect desk_tab.texts(css(".ruled-out .lost .author .badge")) == ["Account disabled"]

    enable(cy_id)
    expect stages(ann) == [:unmatched]
    agent.send(reconsidering(agent, held, lost))
    expect stages(ann) == [:suggested]
  })
}

test "in a swap, only the handover to the disabled traveler is called off" with test_tabs {
  play(() => {
    (agent, ann, (cy, cy_id)) = (signed_in("admin"), joined("ann"), invited("cy"))
    agent.send(approving(hold(ann, black_bag), lose(cy, black_bag)))
    red_held = hold(cy, red_bag)
    agent.send(approving(red_held, lose(ann, red_bag), red_bag))
    disable(cy_id)
    expect stages(ann) == [:unmatched, :introduced]

    desk_tab = agent.open_tab("/desk/{red_held}")
    expect desk_tab.texts(css(".approved .held .author a")) == ["cy"]
    expect desk_tab.texts(css(".approved .held .author .badge")) == ["Account disabled"]
    expect desk_tab.count(css(".approved .lost .badge")) == 0

    tab = ann.open_tab("/")
    expect tab.texts(css(".lost .partner a")) == ["cy@example.com"]
    expect tab.count(css(".held .partner")) == 0 and not tab.screen().contains("disabled")
    tab.click("I have my bag back")
    tab.click("Yes, it's back")
    expect stages(ann) == [:unmatched, :returned]
  })
}

test "a bag that's back stays so when its owner is disabled" {
  play(() => {
    (agent, ann, (cy, cy_id)) = (signed_in("admin"), joined("ann"), invited("cy"))
    (held, lost) = (hold(ann, black_bag), lose(cy, black_bag))
    agent.send(approving(held, lost))
    cy.send(confirming(cy, lost))
    wait(10s)
    since = checkpoint()
    disable(cy_id)
    expect mailed("ann", since).is_empty()
    expect [held, lost].all(id => agent.send(Server.review.report(id)).stage is :returned)
  })
}

test "every handover to a disabled claimant ends, and nobody else's" {
  play(() => {
    (agent, ann, bo, (cy, cy_id)) = (signed_in("admin"), joined("ann"), joined("bo"), invited("cy"))
    for (holder, owner) in [(ann, cy), (ann, bo), (bo, cy)] {
      agent.send(approving(hold(holder, black_bag), lose(owner, black_bag)))
    }

    disable(cy_id)
    expect stages(ann) == [:unmatched, :introduced] and stages(bo) == [:introduced, :unmatched]
  })
}

test "a disabled traveler's claim isn't drawn, but the bag that they hold is still introduced" {
  play(() => {
    (agent, ann, (cy, cy_id)) = (signed_in("admin"), joined("ann"), invited("cy"))
    _ = (hold(ann, black_bag), lose(cy, black_bag))
    (red_held, red_lost) = (hold(cy, red_bag), lose(ann, red_bag))
    disable(cy_id)
    expect ann.send(Server.mix_ups.mine()).is_empty()
    expect agent.send(Server.desk.overview()).mix_ups.is_empty()
    expect stages(ann) == [:unmatched, :suggested]
    agent.send(approving(red_held, red_lost, red_bag))

    enable(cy_id)
    expect ann.send(Server.mix_ups.mine()).map(it => it.is_loop) == [true]
    expect agent.send(Server.desk.overview()).mix_ups.map(it => it.is_loop) == [true]
  })
}

test "a claimant who is approved just as they're disabled isn't left introduced" {
  (approval_time, disabling_time) = each((0s, 0s), (1s, 0s), (0s, 1s))
  play(() => {
    (admin, ann, (cy, cy_id)) = (signed_in("admin"), joined("ann"), invited("cy"))
    approval = approving(hold(ann, black_bag), lose(cy, black_bag))
    racers = [
      invited("ed", :staff).0.with_slow_body(approval_time).new_call(approval),
      admin.with_slow_body(disabling_time).new_call(Server.people.set_disabled(cy_id, true)),
    ]
    simulate(only: [], () => {
      statuses = tasks.map_index(2, i => racers[i].send().status())
      [report] = ann.send(Server.my_bags.list()) else never
      expect report.stage is :unmatched
      expect statuses == if report.ruled_out_count == 1 { [200, 200] } else { [400, 200] }
    })
  })
}

test "an account that an earlier release disabled is treated alike, once this one starts"
    with test_tabs {
  play(() => {
    (agent, ann, (cy, cy_id)) = (signed_in("admin"), joined("ann"), invited("cy"))
    held = hold(ann, black_bag)
    agent.send(approving(held, lose(cy, black_bag)))
    _ = (hold(ann, red_bag), lose(cy, red_bag))
    wait(10s)
    since = checkpoint()
    disable_in_earlier_release(cy_id)
    expect stages(ann) == [:unmatched, :unmatched] and mailed("ann", since) == [called_off_mail]
    tab = agent.open_tab("/desk/{held}")
    expect tab.has_text(css(".ruled-out"), "Ruled out by the desk")
    expect tab.is_visible("Account disabled")

    kill()
    start([])
    enable(cy_id)
    expect stages(ann) == [:unmatched, :suggested] and mailed("ann", since) == [called_off_mail]
  })
}

test "a handover ends even if its claimant is disabled by an agent who can't work the desk" {
  play(() => {
    (ann, (bo, bo_id), (cy, cy_id)) = (joined("ann"), invited("bo"), invited("cy"))
    signed_in("admin").send(approving(hold(ann, black_bag), lose(cy, black_bag)))
    _ = lose(bo, red_bag)
    promote_in_earlier_release(bo_id)
    bo.send(Server.people.set_disabled(cy_id, true))
    expect stages(ann) == [:unmatched]
  })
}

test "an invitation that has been disabled can still be deleted" {
  play(() => {
    admin = signed_in("admin")
    admin.send(Server.people.invite("cy", "cy@example.com", :member))
    disable(id_of(admin, "cy"))
    admin.send(Server.people.withdraw(id_of(admin, "cy")))
    expect admin.send(Server.people.list()).size == 1
  })
}
