import test_tabs { css }
import server/scenarios { becomes_true }
import ./account { joined, signed_in }
import ./helpers { approving, black_bag, hold, lose }
import ./main { play }

with scenarios

test "a traveler adds to their description, and what they said before stays" with test_tabs {
  play(() => {
    ann = joined("ann")
    _ = lose(ann, black_bag, "A green ribbon")
    tab = ann.open_tab("/")
    tab.click("Add more detail")
    tab.type("What else is on the outside?", " ")
    tab.click("Add")
    expect tab.is_visible("Describe the outside of the bag, in up to 500 characters.")
    tab.type("What else is on the outside?", "One wheel squeaks")
    tab.click("Add")
    expect tab.texts(css("blockquote")) == ["A green ribbon", "One wheel squeaks"]
  })
}

test "only its author adds to a description, and only up to ten entries" {
  play(() => {
    ann = joined("ann")
    adding = Server.descriptions.add(lose(ann, black_bag), "More")
    expect joined("bo").send(adding) fails e and e.kind is :not_found
    for _ in 0..9 { ann.send(adding) }
    expect ann.send(adding) fails e and e.message.contains("this one is full")
  })
}

test "an agent asks a claimant for more detail, and sees their answer come" with test_tabs {
  play(() => {
    (ann, bo) = (joined("ann"), joined("bo"))
    (held, lost) = (hold(ann, black_bag, "A panda sticker"), lose(bo, black_bag, "It's plain"))
    expect ann.send(Server.descriptions.ask_for_more(lost)) fails e and e.kind is :forbidden
    desk_tab = signed_in("admin").open_tab("/desk/{held}")
    desk_tab.click("Ask bo for more detail")
    expect desk_tab.is_visible("Asked for more detail")

    (tab, question) = (bo.open_tab("/"), "The desk needs more detail before it can decide.")
    expect tab.is_visible(question) and not ann.open_tab("/").is_visible(question)
    tab.type("What else is on the outside?", "My son stuck a panda on it")
    tab.click("Add")
    expect not tab.is_visible(question)
    expect becomes_true(10s, () => desk_tab.texts(css(".lost mark")) == ["panda"])
    expect not desk_tab.is_visible("Asked for more detail")
  })
}

test "an agent whose screen is behind can't ask for more once there's an introduction" {
  play(() => {
    (held, lost) = (hold(joined("ann"), black_bag), lose(joined("bo"), black_bag))
    agent = signed_in("admin")
    agent.send(approving(held, lost))
    expect agent.send(Server.descriptions.ask_for_more(each(held, lost))) fails e
      and e.message.contains("introduction")
  })
}
