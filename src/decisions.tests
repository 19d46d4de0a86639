import calls
import tasks
import test_tabs { css }
import server/scenarios { becomes_true }
import ./account { joined, signed_in }
import ./helpers {
  approving, black_bag, calling_off, confirming, correcting, hold, lose, red_bag, stages,
  withdrawing,
}
import ./main { play }
import ./people { invited }
import ./my_bags
import ./desk

with scenarios

test "an agent introduces the holder to one claimant, and the other is back to waiting"
    with test_tabs {
  play(() => {
    (ann, bo, cy, (dee, _)) = (joined("ann"), joined("bo"), joined("cy"), invited("dee", :staff))
    (held, _, _) = (hold(ann, black_bag), lose(bo, black_bag), lose(cy, black_bag))
    (desk_tab, owner_tab) = (dee.open_tab("/desk/{held}"), cy.open_tab("/"))
    desk_tab.click("Introduce ann and cy")
    desk_tab.click("Yes, introduce them")
    expect desk_tab.count(css(".suggested")) == 0
    expect desk_tab.texts(css(".approved .author a")) == ["ann", "cy"]
    expect desk_tab.has_text(css(".approved footer"), "Approved by dee")
    expect becomes_true(10s, () => owner_tab.texts(css(".news strong")) == ["ann has your bag"])
    expect ann.open_tab("/").texts(css(".news strong")) == ["This bag belongs to cy"]
    expect stages(bo) == [:unmatched]

    desk_tab.click("Desk")
    expect desk_tab.texts(css(".stats dd"))[..3] == ["0", "1", "1"]
    expect desk_tab.texts(css(".handovers li small")) == ["ann has been introduced to cy."]
  })
}

test "of three agents who approve different owners at once, just one succeeds" {
  play(() => {
    held = hold(joined("ann"), black_bag)
    claimants = ["bo", "cy", "di"].map(name => joined(name))
    approvals = claimants.map(claimant => approving(held, lose(claimant, black_bag)))
    agents = ["ed", "flo", "gus"].map(name => invited(name, :staff).0)
    simulate(only: [], () => {
      replies = tasks.map_index(3, i => agents[i].post_call(approvals[i]))
      expect replies.count(reply => reply.status() == 200) == 1
      expect replies.count(reply => reply.contains("already has an approved owner")) == 2
      expect claimants.count(claimant => stages(claimant) == [:introduced]) == 1
    })
  })
}

test "one lost bag isn't matched to two held ones" {
  play(() => {
    (agent, lost) = (signed_in("admin"), lose(joined("ann"), black_bag))
    (first, second) = (hold(joined("bo"), black_bag), hold(joined("cy"), black_bag))
    agent.send(approving(first, lost))
    expect agent.send(approving(second, lost)) fails e
      and e.message.contains("already been introduced")
  })
}

test "only an agent approves, and only what was suggested" {
  play(() => {
    (agent, ann, bo) = (signed_in("admin"), joined("ann"), joined("bo"))
    (held, own_loss) = (hold(ann, black_bag), lose(ann, black_bag))
    (lost, red_loss) = (lose(bo, black_bag), lose(bo, red_bag))
    expect ann.send(approving(held, lost)) fails e and e.kind is :forbidden
    expect bo.send(approving(held, lost)) fails e and e.kind is :forbidden
    for wrong in [approving(held, red_loss), approving(held, own_loss), approving(lost, held)] {
      expect agent.send(wrong) fails e and e.message.starts_with("A match needs two travelers")
    }

    bo.send(withdrawing(lost, black_bag))
    expect agent.send(approving(held, lost)) fails e
      and e.message == "One of those reports has ended."
  })
}

test "a report that has an introduction can't be corrected or withdrawn" with test_tabs {
  play(() => {
    (ann, bo) = (joined("ann"), joined("bo"))
    (held, lost) = (hold(ann, black_bag), lose(bo, black_bag))
    expect ann.open_tab("/").is_visible("Withdraw")
    signed_in("admin").send(approving(held, lost))
    for (traveler, id) in [(ann, held), (bo, lost)] {
      expect not traveler.open_tab("/").is_visible("Withdraw")
      expect traveler.send(withdrawing(id, black_bag)) fails e
        and e.message.contains("introduction")
      expect traveler.send(correcting(id, black_bag, red_bag)) fails e
        and e.message.contains("introduction")
    }
  })
}

test "a match that's ruled out stays so through corrections, until an agent reconsiders"
    with test_tabs {
  play(() => {
    (agent, bo) = (signed_in("admin"), joined("bo"))
    (held, lost) = (hold(joined("ann"), black_bag), lose(bo, black_bag))
    tab = agent.open_tab("/desk/{held}")
    tab.click("Rule out ann and bo")
    expect tab.count(css(".suggested")) == 0
      and tab.has_text(css(".ruled-out"), "Ruled out by Admin")
    _ = bo.send(correcting(lost, black_bag, red_bag))
    _ = bo.send(correcting(lost, red_bag, black_bag))
    expect bo.open_tab("/").has_text(css(".news"), "1 earlier match was ruled out.")
    expect agent.send(approving(held, lost)) fails e
      and e.message == "That match has been ruled out."

    tab.reload()
    tab.click("Reconsider")
    expect tab.count(css(".suggested")) == 1 and stages(bo) == [:suggested]
  })
}

test "calling off an introduction hides the contacts, and frees the bag for its real owner"
    with test_tabs {
  play(() => {
    (agent, bo, cy) = (signed_in("admin"), joined("bo"), joined("cy"))
    (held, wrong, right) =
      (hold(joined("ann"), black_bag), lose(bo, black_bag), lose(cy, black_bag))
    agent.send(approving(held, wrong))
    (late_confirmation, late_call_off) = (confirming(bo, wrong), calling_off(agent, held))
    tab = agent.open_tab("/desk/{held}")
    tab.click("Call it off")
    tab.click("Yes, call it off")
    expect tab.texts(css(".suggested .author a")) == ["ann", "cy"]
    expect bo.send(Server.my_bags.one(wrong)).partner is none
    expect bo.send(late_confirmation) fails e and e.message.contains("called it off")

    agent.send(approving(held, right))
    expect agent.send(late_call_off) fails e and e.code == "changed_elsewhere"
    cy.send(confirming(cy, right))
    expect agent.send(calling_off(agent, held)) fails e and e.message.contains("already confirmed")
  })
}

test "if an owner confirms just as an agent calls it off, only one of them succeeds" {
  play(() => {
    (agent, ann, bo) = (signed_in("admin"), joined("ann"), joined("bo"))
    (held, lost) = (hold(ann, black_bag), lose(bo, black_bag))
    agent.send(approving(held, lost))
    racers = [(copy bo, confirming(bo, lost)), (copy agent, calling_off(agent, held))]
    simulate(only: [], () => {
      succeeded = tasks.map_index(2, i => racers[i].0.post_call(racers[i].1).status() == 200)
      expect succeeded[0] != succeeded[1]
      expect stages(ann) == stages(bo) and (stages(bo) == [:returned]) == succeeded[0]
    })
  })
}

test "if either report is withdrawn just as an agent approves, only one of them succeeds" {
  play(() => {
    (agent, ann, bo) = (signed_in("admin"), joined("ann"), joined("bo"))
    (held, lost) = (hold(ann, black_bag), lose(bo, black_bag))
    (traveler, id) = if each(true, false) { (copy ann, copy held) } else { (copy bo, copy lost) }
    racers = [(copy agent, approving(held, lost)), (copy traveler, withdrawing(id, black_bag))]
    simulate(only: [], () => {
      succeeded = tasks.map_index(2, i => racers[i].0.post_call(racers[i].1).status() == 200)
      expect succeeded[0] != succeeded[1]
      expect stages(traveler) == if succeeded[0] { [:introduced] } else { [:withdrawn] }
      expect (stages(ann) + stages(bo)).has(:introduced) == succeeded[0]
    })
  })
}

test "an approval is saved once, even if the server crashes or its disk fails" {
  set_time_limit(2m)
  play(() => {
    bo = joined("bo")
    approval = approving(hold(joined("ann"), black_bag), lose(bo, black_bag))
    same_call = signed_in("admin").with_header("idempotency-key", "approval")
    _ = simulate(() => same_call.post_call(approval))
    same_call.send(approval)
    expect stages(bo) == [:introduced]
  })
}

test "the desk lists first the handover that has waited longest" {
  play(() => {
    (agent, ann, bo) = (signed_in("admin"), joined("ann"), joined("bo"))
    (first, second) = (hold(ann, black_bag), hold(ann, red_bag))
    agent.send(approving(second, lose(bo, red_bag), red_bag))
    agent.send(approving(first, lose(bo, black_bag)))
    expect agent.send(Server.desk.overview()).handovers.map(it => it.id) == [second, first]
  })
}
