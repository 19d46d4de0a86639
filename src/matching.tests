import calls
import test_tabs { css }
import extra/data_table { Query }
import server/scenarios { becomes_true, wait }
import ../share/bags { Bag }
import ./account { joined, signed_in }
import ./descriptions
import ./desk
import ./helpers {
  black_bag, blue_bag, correcting, flight, hold, lose, red_bag, stages, withdrawing, yesterdays_bag,
}
import ./ledger
import ./main { play }
import ./review

with scenarios

test "a bag that differs in its flight, day, color or size isn't suggested" {
  play(() => {
    (ann, bo) = (joined("ann"), joined("bo"))
    _ = hold(ann, black_bag)
    _ = lose(bo, Bag { ..black_bag, flight: flight("BA118") })
    _ = lose(bo, yesterdays_bag)
    _ = lose(bo, Bag { ..black_bag, color: :gray })
    _ = lose(bo, Bag { ..black_bag, size: :large })
    expect stages(ann) == [:unmatched]

    _ = lose(bo, Bag { ..black_bag, flight: flight("ba 0117") })
    expect stages(ann) == [:suggested]
    expect stages(bo) == [:unmatched, :unmatched, :unmatched, :unmatched, :suggested]
  })
}

test "nobody is matched with themselves, or with someone on their own side" {
  play(() => {
    (ann, bo) = (joined("ann"), joined("bo"))
    _ = (hold(ann, black_bag), lose(ann, black_bag), lose(ann, red_bag), lose(bo, red_bag))
    expect stages(ann) == [:unmatched, :unmatched, :unmatched]
  })
}

test "a traveler's open page follows the matches as they come and go" with test_tabs {
  play(() => {
    (ann, bo, cy) = (joined("ann"), joined("bo"), joined("cy"))
    _ = lose(ann, black_bag)
    tab = ann.open_tab("/")
    expect tab.texts(css(".news strong")) == ["No match yet"]
    expect tab.texts(css(".steps [aria-current]")) == ["Reported"]

    (bos, _) = (hold(bo, black_bag), hold(cy, black_bag))
    expect becomes_true(10s, () => tab.texts(css(".news strong")) == ["2 possible matches"])
    expect tab.texts(css(".steps [aria-current]")) == ["Matched"]
    bo.send(withdrawing(bos, black_bag))
    expect becomes_true(10s, () => tab.texts(css(".news strong")) == ["1 possible match"])
  })
}

test "the desk lists each held bag that has a claimant, oldest first" with test_tabs {
  play(() => {
    (ann, bo, cy) = (joined("ann"), joined("bo"), joined("cy"))
    _ = (hold(cy, red_bag), hold(ann, black_bag), hold(bo, Bag { ..red_bag, size: :small }))
    _ = (lose(bo, black_bag), lose(cy, black_bag), lose(ann, red_bag))
    tab = signed_in("admin").open_tab("/")
    expect tab.address() == "/desk"
    expect tab.texts(css(".stats dd"))[..3] == ["2", "0", "1"]
    expect tab.texts(css(".to-compare li a"))
      == ["Large red bag · BA 117", "Medium black bag · BA 117"]
    expect tab.texts(css(".to-compare li small"))
      == ["cy has it. It may belong to ann.", "ann has it. It may belong to bo or cy."]
    expect ann.send(Server.desk.overview()) fails e and e.kind is :forbidden
  })
}

test "a report that's corrected and added to keeps its filing time, and its place in the queue"
    with test_tabs {
  play(() => {
    (ann, bo, cy) = (joined("ann"), joined("bo"), joined("cy"))
    red_one = Bag { ..black_bag, color: :red }
    anns = hold(ann, black_bag)
    wait(1h)
    cys = hold(cy, red_one)
    wait(1h)
    _ = ann.send(correcting(anns, black_bag, blue_bag))
    ann.send(Server.descriptions.add(anns, "A dent"))
    _ = (lose(bo, blue_bag), lose(bo, red_one))

    agent = signed_in("admin")
    queue = agent.send(Server.desk.overview()).to_compare
    expect queue.map(it => (it.id, minute_of(it.since))) == [(anns, "09:00"), (cys, "10:00")]
    expect agent.send(Server.review.report(anns)).subject.filed_at == queue[0].since
    expect agent.send(Server.ledger.page(Query {})).rows[3].filed_at == queue[0].since
    tab = agent.open_tab("/desk")
    expect tab.texts(css(".to-compare li a"))
      == ["Medium blue bag · BA 117", "Medium red bag · BA 117"]
    expect tab.texts(css(".to-compare li time")) == ["2 hours ago", "1 hour ago"]
  })
}

fn minute_of(at: Moment) -> Text { Text("{at}"[11..16]) }
