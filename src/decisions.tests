import tasks
import test_tabs { css }
import server/scenarios { becomes_true }
import ./account { joined, signed_in }
import ./descriptions
import ./helpers { approving, black_bag, hold, lose, red_bag, seen_pair, stages, withdrawing }
import ./main { play }
import ./people { invited }
import ./reports
import ./review

with scenarios

test "an agent introduces the holder to one claimant, and the other is back to waiting"
    with test_tabs {
  play(() => {
    (ann, bo, cy, (dee, _)) = (joined("ann"), joined("bo"), joined("cy"), invited("dee", :staff))
    (held, _, _) = (hold(ann, black_bag), lose(bo, black_bag), lose(cy, black_bag))
    (desk_tab, owner_tab) = (dee.open_tab("/desk/{held}"), cy.open_tab("/"))
    desk_tab.click("Introduce ann and cy")
    desk_tab.click("Yes, introduce them")
    expect desk_tab.count(css(".suggested")) == 0
    expect desk_tab.texts(css(".approved .author a")) == ["ann", "cy"]
    expect desk_tab.has_text(css(".approved footer"), "Approved by dee")
    expect becomes_true(10s, () => owner_tab.texts(css(".news strong")) == ["ann has your bag"])
    expect ann.open_tab("/").texts(css(".news strong")) == ["This bag belongs to cy"]
    expect stages(bo) == [:unmatched]

    desk_tab.click("Desk")
    expect desk_tab.texts(css(".stats dd"))[..3] == ["0", "1", "1"]
    expect desk_tab.texts(css(".handovers li small")) == ["ann has been introduced to cy."]
  })
}

test "of three agents who approve different owners at once, just one succeeds" {
  play(() => {
    simulate(only: [], () => {
      held = hold(joined("ann"), black_bag)
      claimants = ["bo", "cy", "di"].map(name => joined(name))
      approvals = claimants.map(claimant => approving(held, lose(claimant, black_bag)))
      agents = ["ed", "flo", "gus"].map(name => invited(name, :staff).0)
      replies = tasks.map_index(3, i => agents[i].post_call(approvals[i]))
      expect replies.count(reply => reply.status() == 200) == 1
      expect replies.count(reply => reply.contains("already has an approved owner")) == 2
      expect claimants.count(claimant => stages(claimant) == [:introduced]) == 1
    })
  })
}

test "one lost bag isn't matched to two held ones" {
  play(() => {
    (agent, lost) = (signed_in("admin"), lose(joined("ann"), black_bag))
    (first, second) = (hold(joined("bo"), black_bag), hold(joined("cy"), black_bag))
    agent.send(approving(first, lost))
    expect agent.send(approving(second, lost)) fails e
      and e.message.contains("already been introduced")
  })
}

test "only an agent approves, and only what was suggested" {
  play(() => {
    (agent, ann, bo) = (signed_in("admin"), joined("ann"), joined("bo"))
    (held, own_loss) = (hold(ann, black_bag), lose(ann, black_bag))
    (lost, red_loss) = (lose(bo, black_bag), lose(bo, red_bag))
    expect ann.send(approving(held, lost)) fails e and e.kind is :forbidden
    expect bo.send(approving(held, lost)) fails e and e.kind is :forbidden
    for wrong in [approving(held, red_loss), approving(held, own_loss), approving(lost, held)] {
      expect agent.send(wrong) fails e and e.message.starts_with("A match needs two travelers")
    }

    bo.send(withdrawing(lost, black_bag))
    expect agent.send(approving(held, lost)) fails e
      and e.message == "One of those reports has ended."
  })
}

test "an approval is refused if a description has grown since the agent read it" {
  play(() => {
    (agent, bo) = (signed_in("admin"), joined("bo"))
    (held, lost) = (hold(joined("ann"), black_bag), lose(bo, black_bag))
    bo.send(Server.descriptions.add(lost, "Or perhaps a strap"))
    expect agent.send(approving(held, lost)) fails e and e.code == "changed_elsewhere"
    agent.send(
      Server.decisions.approve(Seen.of(agent.send(Server.review.report(held)).suggested[0].pairing))
    )
  })
}

test "a report that has an introduction can't be corrected or withdrawn" with test_tabs {
  play(() => {
    (ann, bo) = (joined("ann"), joined("bo"))
    (held, lost) = (hold(ann, black_bag), lose(bo, black_bag))
    expect ann.open_tab("/").is_visible("Withdraw")
    signed_in("admin").send(approving(held, lost))
    for (traveler, id) in [(ann, held), (bo, lost)] {
      expect not traveler.open_tab("/").is_visible("Withdraw")
      expect traveler.send(withdrawing(id, black_bag)) fails e
        and e.message.contains("introduction")
      expect traveler.send(Server.reports.correct(id, calls.Edit.of(black_bag, red_bag))) fails e
        and e.message.contains("introduction")
    }
  })
}

test "an approval is saved once, even if the server crashes or its disk fails" {
  play(() => {
    bo = joined("bo")
    approval = approving(hold(joined("ann"), black_bag), lose(bo, black_bag))
    same_call = signed_in("admin").with_header("idempotency-key", "approval")
    _ = simulate(() => same_call.post_call(approval))
    same_call.send(approval)
    expect stages(bo) == [:introduced]
  })
}
