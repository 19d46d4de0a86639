import test_tabs { css }
import server/scenarios { becomes_true }
import ./account { joined, signed_in }
import ./helpers { approving, black_bag, hold, lose }
import ./main { play }

with scenarios

test "two travelers see how to reach each other once they're introduced, and nobody else does"
    with test_tabs {
  play(() => {
    (ann, bo, cy) = (joined("ann"), joined("bo"), joined("cy"))
    (held, lost, _) = (hold(ann, black_bag), lose(bo, black_bag), lose(cy, black_bag))
    (holder, owner) = (ann.open_tab("/"), bo.open_tab("/"))
    holder.type("Phone", "call me")
    holder.click("Save")
    expect holder.is_visible("Enter a phone number, such as +44 20 7946 0123.")
    holder.type("Phone", "+44 20 7946 0555")
    holder.type("Where you can meet", "Hotel Astoria")
    holder.click("Save")
    expect owner.count(css(".partner")) == 0

    signed_in("admin").send(approving(held, lost))
    anns: List<Text> = ["ann@example.com", "+44 20 7946 0555", "Hotel Astoria"]
    expect becomes_true(10s, () => owner.texts(css(".partner li")) == anns)
    expect becomes_true(10s, () => holder.texts(css(".partner li")) == ["bo@example.com"])
    expect cy.open_tab("/").count(css(".partner")) == 0
  })
}

test "a second report keeps the traveler's phone number" {
  play(() => {
    (ann, reach) = (joined("ann"), Reach { phone: "555 0123" })
    _ = ann.send(Server.contacts.change(Edit.of(Reach {}, reach)))
    _ = lose(ann, black_bag)
    expect ann.send(Server.contacts.mine()) == reach
  })
}
