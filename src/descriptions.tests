import test_tabs { css }
import server/scenarios
import ./account { joined }
import ./helpers { black_bag, lose }
import ./main { play }

with scenarios

test "a traveler adds to their description, and what they said before stays" with test_tabs {
  play(() => {
    ann = joined("ann")
    _ = lose(ann, black_bag, "A green ribbon")
    tab = ann.open_tab("/")
    tab.click("Add more detail")
    tab.type("What else is on the outside?", " ")
    tab.click("Add")
    expect tab.is_visible("Describe the outside of the bag, in up to 500 characters.")
    tab.type("What else is on the outside?", "One wheel squeaks")
    tab.click("Add")
    expect tab.texts(css("blockquote")) == ["A green ribbon", "One wheel squeaks"]
  })
}

test "only its author adds to a description, and only up to ten entries" {
  play(() => {
    ann = joined("ann")
    adding = Server.descriptions.add(lose(ann, black_bag), "More")
    expect joined("bo").send(adding) fails e and e.kind is :not_found
    for _ in 0..9 { ann.send(adding) }
    expect ann.send(adding) fails e and e.message.contains("this one is full")
  })
}
