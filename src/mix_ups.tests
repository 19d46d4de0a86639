import test_tabs { BrowserTab, css }
import server/scenarios { becomes_true }
import ../share/bags { Color }
import ./account { joined, signed_in }
import ./collection
import ./helpers {
  approving, black_bag, blue_bag, code_of, confirming, flight, green_bag, handing_in, hold, log,
  lose, red_bag, stages, yesterdays_bag,
}
import ./people { invited }
import ./main { play }
import ./desk

with scenarios

test "the desk follows a direct swap until both bags are home" with test_tabs {
  play(() => {
    (agent, ann, bo) = (signed_in("admin"), joined("ann"), joined("bo"))
    other_flight = Bag { ..red_bag, flight: flight("LH40") }
    (ann_held, ann_lost) = (hold(ann, black_bag), lose(ann, other_flight))
    (bo_held, bo_lost) = (hold(bo, other_flight), lose(bo, black_bag))
    tab = agent.open_tab("/desk")
    expect tab.texts(css(".mix-up h3")) == ["Direct swap"] and tab.count(css(".alert")) == 0
    expect tab.texts(css(".mix-up .eyebrow")) == ["Possible · Mar 1"]
    expect tab.texts(css(".mix-up li a")) == ["ann may have bo's bag", "bo may have ann's bag"]

    agent.send(approving(ann_held, bo_lost))
    agent.send(approving(bo_held, ann_lost, other_flight))
    bo.send(confirming(bo, bo_lost))
    expect becomes_true(10s, () => tab.texts(css(".tally")) == ["1 of 2 bags back home"])
    expect tab.texts(css(".mix-up .eyebrow")) == ["Confirmed · Mar 1"]
    expect tab.texts(css(".mix-up .badge")) == ["Back home", "Introduced"]
    ann.send(confirming(ann, ann_lost))
    expect becomes_true(10s, () => tab.count(css(".mix-up")) == 0)
  })
}

test "three bags that look alike are read as a three-way mix-up, by their details" with test_tabs {
  play(() => {
    (ann, bo, cy) = (joined("ann"), joined("bo"), joined("cy"))
    _ = (hold(ann, black_bag, "Panda sticker"), lose(ann, black_bag, "Green ribbon"))
    _ = (hold(bo, black_bag, "Rainbow strap"), lose(bo, black_bag, "A panda"))
    _ = (hold(cy, black_bag, "A ribbon"), lose(cy, black_bag, "A strap"))
    tab = signed_in("admin").open_tab("/desk")
    expect tab.texts(css(".mix-up h3")) == ["Three-way mix-up"]
    expect tab.texts(css(".mix-up li a"))
      == ["ann may have bo's bag", "bo may have cy's bag", "cy may have ann's bag"]
    expect tab.texts(css(".mix-up svg text")) == ["ann", "bo", "cy"]
      and tab.count(css(".arrow")) == 3

    expect tab.count(css(".rivals")) == 1

    tab.click("bo may have cy's bag")
    expect tab.texts(css(".suggested .lost .author a")) == ["cy", "ann"]
    expect tab.texts(css(".mix-up h3")) == ["Three-way mix-up"]
  })
}

test "a loop of four is numbered for a traveler, and a long name is cut short in its ring"
    with test_tabs {
  play(() => {
    travelers = ["Ann", "Bo", "Cy", "Bartholomew"].map(name => joined(name))
    bags = [black_bag, red_bag, blue_bag, green_bag]
    for i, traveler in travelers {
      _ = (lose(traveler, bags[i]), hold(traveler, bags[(i + 1) % 4]))
    }

    (desk_tab, tab) = (signed_in("admin").open_tab("/desk"), travelers[0].open_tab("/"))
    for screen in [desk_tab, tab] {
      expect screen.texts(css(".mix-up h3")) == ["Loop of 4 travelers"]
    }

    expect desk_tab.texts(css(".mix-up svg text")) == ["Ann", "Bo", "Cy", "Bart…"]
    expect tab.texts(css(".mix-up svg text")) == ["You", "2", "3", "4"]
  })
}

test "a swap is still drawn when a stranger's bag shares some words with one of its bags"
    with test_tabs {
  play(() => {
    (ann, bo) = (joined("ann"), joined("bo"))
    _ = (lose(ann, black_bag, "Name tag"), hold(ann, black_bag, "A panda"))
    _ = (lose(bo, black_bag, "Panda sticker, scuffed top handle"), hold(bo, black_bag, "Name tag"))
    (tab, legs) = (signed_in("admin").open_tab("/desk"), css(".mix-up li a"))
    swap: List<Text> = ["ann may have bo's bag", "bo may have ann's bag"]
    expect tab.texts(legs) == swap

    _ = hold(joined("cy"), black_bag, "Green ribbon on the top handle")
    _ = lose(joined("di"), black_bag, "Green ribbon on the top handle")
    tab.reload()
    expect tab.texts(legs) == swap and tab.count(css(".rivals")) == 1
  })
}

test "a chain that doesn't close is drawn with a gap, and stops at another day's bag"
    with test_tabs {
  play(() => {
    (ann, bo, cy) = (joined("ann"), joined("bo"), joined("cy"))
    _ = (hold(ann, black_bag), lose(bo, black_bag), hold(bo, red_bag), lose(cy, red_bag))
    _ = (hold(cy, yesterdays_bag), lose(ann, yesterdays_bag))
    tab = signed_in("admin").open_tab("/desk")
    expect tab.texts(css(".mix-up h3")) == ["Chain of 3 travelers"]
    expect tab.texts(css(".mix-up svg text")) == ["ann", "bo", "cy"]
      and tab.count(css(".arrow")) == 2
  })
}

test "a traveler sees their three-way mix-up, but only the names of those they've met"
    with test_tabs {
  play(() => {
    (ann, bo, cy) = (joined("ann"), joined("bo"), joined("cy"))
    (ann_held, _) = (hold(ann, black_bag), lose(ann, blue_bag))
    (bo_held, bo_lost) = (hold(bo, red_bag), lose(bo, black_bag))
    (_, cy_lost) = (hold(cy, blue_bag), lose(cy, red_bag))
    signed_in("admin").send(approving(bo_held, cy_lost, red_bag))
    tab = ann.open_tab("/")
    expect tab.texts(css(".mix-up h3")) == ["Three-way mix-up"]
    expect tab.texts(css(".mix-up li > :first-child")) == [
      "You may have Traveler 2's bag",
      "Traveler 2 took Traveler 3's bag",
      "Traveler 3 may have your bag",
    ]
    expect tab.count(css(".rivals")) == 0
    expect tab.count(css(".arrow .bag")) == 2  // Ann isn't told about the red bag.

    signed_in("admin").send(approving(ann_held, bo_lost))
    expect becomes_true(10s, () => tab.texts(css(".mix-up svg text")) == ["You", "bo", "3"])
    expect joined("di").send(Server.mix_ups.mine()).is_empty()
  })
}

test "of two ways to read a day, the desk is shown the one with what it has approved" {
  play(() => {
    (agent, ann, bo, cy) = (signed_in("admin"), joined("ann"), joined("bo"), joined("cy"))

    // Ann's bag may be with Bo. So may Cy's, and Cy is known to have Bo's.
    _ = (
      hold(ann, red_bag),
      lose(bo, red_bag),
      lose(ann, black_bag),
      hold(bo, black_bag),
      lose(cy, black_bag),
    )
    agent.send(approving(hold(cy, blue_bag), lose(bo, blue_bag), blue_bag))
    found = agent.send(Server.desk.overview()).mix_ups
    expect found.size == 1 and found[0].legs.map(leg => leg.holder) == [:named("cy"), :named("bo")]
  })
}

test "the desk is told when bags are too many to show, and is still shown the rest" with test_tabs {
  set_time_limit(2m)
  play(() => {
    (ann, bo) = (joined("ann"), joined("bo"))
    _ = (hold(ann, red_bag), lose(ann, red_bag), hold(bo, red_bag), lose(bo, red_bag))

    // 145 held bags look like 145 lost ones, which makes just over 20,000 pairs.
    for n in 0..29 {
      traveler = joined("t{n}")
      for _ in 0..5 { _ = (hold(traveler, black_bag), lose(traveler, black_bag)) }
    }

    tab = signed_in("admin").open_tab("/desk")
    expect tab.has_text(css(".alert"), "Too many bags from Mar 1 look alike")
    expect tab.texts(css(".mix-up li a")) == ["ann may have bo's bag", "bo may have ann's bag"]
    expect tab.texts(css(".stats dd"))[0] == "147"
    expect tab.texts(css(".to-compare li small"))[2]
      == "t0 has it. It may belong to t1, t1, t1, t1, t1, or someone else."

    // A bag's comparisons stop at 100, but the closest is among them, even if it came last.
    ann_held = hold(ann, black_bag, "A panda")
    _ = lose(bo, black_bag, "Panda stickers")
    tab.visit("/desk/{ann_held}")
    claimants = tab.texts(css(".suggested .lost .author a"))
    expect claimants.size == 100 and claimants[0] == "bo"
    expect tab.has_text(css(".alert"), "46 more matches have no more words in common")
  })
}

test "a logged bag begins a chain, in which the desk isn't counted as a traveler" with test_tabs {
  play(() => {
    ((ed, _), (flo, _)) = (invited("ed", :staff), invited("flo", :staff))
    (ann, bo) = (joined("ann"), joined("bo"))
    (lost, _, _) = (lose(ann, red_bag), hold(ann, black_bag), lose(bo, black_bag))
    held = log(ed, red_bag)
    (desk_tab, tab, legs) =
      (ed.open_tab("/desk"), ann.open_tab("/"), css(".mix-up li > :first-child"))
    expect tab.texts(css(".lost .news strong")) == ["1 possible match"]
    expect desk_tab.texts(legs) == ["The desk may have ann's bag", "ann may have bo's bag"]
    expect tab.texts(legs) == ["The desk may have your bag", "You may have Traveler 2's bag"]
    expect desk_tab.texts(css(".mix-up svg text")) == ["Desk", "ann", "bo"]
    for screen in [desk_tab, tab] {
      expect screen.texts(css(".mix-up h3")) == ["Chain of 2 travelers"]
    }

    ed.send(approving(held, lost, red_bag))
    expect becomes_true(10s, () => tab.texts(legs)[0] == "The desk has your bag")
    expect tab.texts(css(".mix-up .badge")) == ["Awaiting collection", "Possible match"]
    expect flo.send(Server.collection.give_out(held, code_of(ann, lost))) is :given_out
    expect becomes_true(10s, () => tab.texts(legs)[0] == "The desk had your bag")
    expect tab.texts(css(".tally")) == ["1 of 2 bags back home"]
  })
}

test "two logged bags aren't drawn as one chain through the desk" {
  play(() => {
    (agent, ann, bo) = (signed_in("admin"), joined("ann"), joined("bo"))
    _ = (log(agent, red_bag), log(agent, black_bag), lose(ann, red_bag), lose(bo, black_bag))
    expect stages(ann) + stages(bo) == [:suggested, :suggested]
    expect agent.send(Server.desk.overview()).mix_ups.is_empty()
  })
}

test "a traveler whose name is “the desk” isn't taken for the desk" with test_tabs {
  play(() => {
    (agent, ann, namesake) = (signed_in("admin"), joined("ann"), joined("td", name: "the desk"))
    _ = (
      hold(namesake, red_bag),
      lose(ann, red_bag),
      hold(ann, green_bag),
      lose(namesake, green_bag),
    )
    tab = agent.open_tab("/desk")
    expect tab.texts(css(".mix-up h3")) == ["Direct swap"] and tab.count(css(".mix-up .desk")) == 0
    expect agent.send(Server.desk.overview()).mix_ups[0].legs.map(leg => leg.holder)
      == [:named("the desk"), :named("ann")]
  })
}

test "a bag that's handed in keeps its place in a swap, where it names nobody to a traveler"
    with test_tabs {
  play(() => {
    (agent, ann, cy) = (signed_in("admin"), joined("ann"), joined("cy"))
    (black, cy_lost, ann_lost) = (hold(ann, black_bag), lose(cy, black_bag), lose(ann, red_bag))
    agent.send(approving(black, cy_lost))
    agent.send(approving(hold(cy, red_bag), ann_lost, red_bag))
    agent.send(handing_in(black))
    tabs = [agent.open_tab("/desk"), ann.open_tab("/"), cy.open_tab("/")]
    expect tabs.map(tab => tab.texts(css(".mix-up li > :first-child"))) == [
      ["ann took cy's bag", "cy took ann's bag"],
      ["You took someone's bag", "cy took your bag"],
      ["Someone took your bag", "You took ann's bag"],
    ]
    expect tabs[2].texts(css(".mix-up svg text")) == ["ann", "You"]

    ann.send(confirming(ann, ann_lost))
    for tab in tabs {
      expect becomes_true(10s, () => tab.texts(css(".tally")) == ["1 of 2 bags back home"])
      expect tab.texts(css(".mix-up h3")) == ["Direct swap"]
      expect tab.texts(css(".mix-up li:first-child small")) == ["At the desk"]
      expect tab.count(css(".mix-up small")) == 1
    }

    expect agent.send(Server.collection.give_out(black, code_of(cy, cy_lost))) is :given_out
    for tab in tabs {
      expect becomes_true(10s, () => tab.count(css(".mix-up")) == 0)
    }
  })
}

test "a traveler who has handed a bag in may have taken it, but no longer has it" with test_tabs {
  play(() => {
    (agent, ann, bo) = (signed_in("admin"), joined("ann"), joined("bo"))
    black = hold(ann, black_bag)
    _ = (lose(ann, red_bag), hold(bo, red_bag), lose(bo, black_bag))
    agent.send(handing_in(black))
    tabs = [agent.open_tab("/desk"), ann.open_tab("/"), bo.open_tab("/")]
    expect tabs.map(tab => tab.texts(css(".mix-up li > :first-child"))) == [
      ["ann may have taken bo's bag", "bo may have ann's bag"],
      ["You may have taken Traveler 2's bag", "Traveler 2 may have your bag"],
      ["Traveler 1 may have taken your bag", "You may have Traveler 1's bag"],
    ]
  })
}

// The numbers in an attribute of the drawing, to the nearest whole one.
fn numbers_in(tab: BrowserTab, selector: Str, attribute: Str) -> List<Int> {
  text = tab.attribute(css(selector), attribute) else ""
  parts = text.replace("(", " ").replace(")", " ").words().list()
  parts.filter_map(part => part.to_float()).filter_map(number => number.round().to_int())
}

test "each arrow runs from a bag's holder to its owner, with that bag on it" with test_tabs {
  play(() => {
    (ann, bo) = (joined("ann"), joined("bo"))
    signed_in("admin").send(approving(hold(ann, red_bag), lose(bo, red_bag), red_bag))
    _ = (hold(bo, black_bag), lose(ann, black_bag))
    tab = ann.open_tab("/")

    // Ann is on the left of a ring whose radius is 72. The bag that she took goes over the top.
    expect numbers_in(tab, ".you circle", "cx") == [-72]
    expect numbers_in(tab, ".arrow.introduced path", "d") == [-65, -30, 72, 72, 0, 0, 1, 62, -36]
    expect numbers_in(tab, ".arrow.introduced .bag", "transform") == [0, -72]
    expect numbers_in(tab, ".arrow.suggested .bag", "transform") == [0, 72]
    expect tab.attribute(css(".arrow.introduced .bag rect[fill]"), "fill") == Color.red.paint
  })
}
