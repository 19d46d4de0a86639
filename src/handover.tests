import test_tabs { css }
import server/scenarios { becomes_true, kill, start, wait }
import ./account { joined, signed_in }
import ./helpers {
  approving, black_bag, calling_off, confirming, decide, hold, lose, rejecting, stages,
}
import ./main { play }
import ./my_bags
import ./desk

with scenarios

test "the owner confirms that the bag is back, which ends both reports" with test_tabs {
  play(() => {
    (ann, bo, agent) = (joined("ann"), joined("bo"), signed_in("admin"))
    agent.send(approving(hold(ann, black_bag), lose(bo, black_bag)))
    kill()
    start([])
    (holder, owner) = (ann.open_tab("/"), bo.open_tab("/"))
    expect not holder.is_visible("I have my bag back")
    owner.click("I have my bag back")
    owner.set_network(each(:ok, :lost_reply(1)))
    owner.click("Yes, it's back")
    for tab in [holder, owner] {
      expect becomes_true(45s, () => tab.texts(css(".ended .badge")) == ["Back home"])
      expect tab.count(css(".partner")) == 0
      tab.close()
    }

    expect agent.open_tab("/desk").texts(css(".stats dd")) == ["0", "0", "0", "1"]
  })
}

test "nobody but the approved owner can confirm, and a bag that's back isn't suggested again" {
  play(() => {
    (ann, bo, cy, agent) = (joined("ann"), joined("bo"), joined("cy"), signed_in("admin"))
    (held, lost, rival) = (hold(ann, black_bag), lose(bo, black_bag), lose(cy, black_bag))
    agent.send(approving(held, lost))
    confirmation = confirming(bo, lost)
    for other in [ann, cy, agent] {
      expect other.send(confirmation) fails e and e.kind is :not_found
    }

    expect ann.send(confirming(ann, held)) fails e and e.message.starts_with("Only its owner")
    expect cy.send(confirming(cy, rival)) fails e and e.message.contains("aren't introduced")

    bo.send(confirmation)
    expect (stages(ann), stages(bo), stages(cy)) == ([:returned], [:returned], [:unmatched])
    expect ann.send(Server.my_bags.one(held)).partner is none
    expect bo.send(confirmation) fails e and e.message == "That report has already ended."
  })
}

test "an owner whose introduction was replaced is stopped once, whichever button they press"
    with test_tabs {
  play(() => {
    (agent, bo) = (signed_in("admin"), joined("bo"))
    (first, second) = (hold(joined("ann"), black_bag), hold(joined("cy"), black_bag))
    lost = lose(bo, black_bag)
    agent.send(approving(first, lost))
    tab = bo.open_tab("/")
    tab.set_network(:offline)
    agent.send(calling_off(agent, first))
    agent.send(approving(second, lost))
    tab.set_network(:ok)
    wait(40s)
    decide(tab, each("I have my bag back", "It isn't my bag"))
    expect tab.has_text(css("body"), "has changed since") and stages(bo) == [:introduced]
    decide(tab, "It isn't my bag")
    expect stages(bo) == [:unmatched]
  })
}

test "the desk counts a returned bag for seven days" {
  play(() => {
    (bo, agent) = (joined("bo"), signed_in("admin"))
    lost = lose(bo, black_bag)
    agent.send(approving(hold(joined("ann"), black_bag), lost))
    bo.send(confirming(bo, lost))
    wait(167h)
    expect agent.send(Server.desk.overview()).returned_this_week == 1
    wait(2h)
    expect agent.send(Server.desk.overview()).returned_this_week == 0
  })
}

test "an owner who is shown the wrong bag says so, and the search goes on" with test_tabs {
  play(() => {
    (ann, bo, agent) = (joined("ann"), joined("bo"), signed_in("admin"))
    (held, second, lost) =
      (hold(ann, black_bag), hold(joined("cy"), black_bag), lose(bo, black_bag))
    agent.send(approving(held, lost))
    late_confirmation = confirming(bo, lost)
    expect ann.send(rejecting(ann, held)) fails e and e.kind is :forbidden

    tab = bo.open_tab("/")
    tab.click("It isn't my bag")
    tab.click("Yes, it isn't mine")
    expect tab.texts(css(".news strong")) == ["1 possible match"] and stages(ann) == [:unmatched]
    expect agent.open_tab("/desk/{held}").has_text(css(".ruled-out"), "Ruled out by bo")

    // A press that was meant for Ann's bag doesn't confirm Cy's.
    agent.send(approving(second, lost))
    expect bo.send(late_confirmation) fails e and e.code == "changed_elsewhere"
  })
}
