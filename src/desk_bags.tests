import calls
import test_tabs { css }
import extra/data_table { Query }
import server/scenarios { wait }
import ./account { joined, signed_in }
import ./descriptions
import ./desk
import ./earlier_data { promote_in_earlier_release }
import ./helpers {
  approving, black_bag, blue_bag, closing, correcting_at_desk, hold, landed, log, lose, red_bag,
  stages, today,
}
import ./ledger
import ./main { play }
import ./people { invited }

with scenarios

test "an agent logs a found bag, which is compared like any other" with test_tabs {
  play(() => {
    ((ed, _), bo) = (invited("ed", :staff), joined("bo"))
    _ = lose(bo, black_bag, "A panda sticker")
    tab = ed.open_tab("/desk")
    tab.click("Log a found bag")
    tab.type("Flight number", "ba117")
    tab.click("Black")
    tab.click(css("input[value=medium]"))
    tab.type(css("textarea"), "Two pandas")
    tab.type("Shelf", "A3")
    tab.type("Day it landed", "2026-11-30")
    tab.click("Log this bag")
    expect tab.texts(css(".field-error")) == ["The desk only matches bags from the last 90 days."]

    tab.type("Day it landed", "2027-03-01")
    tab.click("Log this bag")
    expect tab.texts(css(".suggested .author a")) == ["the desk", "bo"]
    expect tab.texts(css(".suggested .by-desk mark")) == ["pandas"]
    expect tab.texts(css(".suggested button.link")) == ["Ask bo for more detail"]
    expect stages(bo) == [:suggested]
    tab.click("Desk")
    expect tab.texts(css(".to-compare li small")) == ["It's at the desk. It may belong to bo."]
  })
}

test "logging is refused with a bad shelf, a blank detail or a day that's out of range" {
  play(() => {
    agent = signed_in("admin")
    for (shelf, detail, days, status) in [
      (Text(" "), " A ribbon", 0, 400),
      (Text(""), "A ribbon", 0, 400),
      ("é".repeat(41), "A ribbon", 0, 400),
      (Text("A3"), " ", 0, 400),
      (Text("A3"), "A ribbon", -91, 400),
      (Text("A3"), "A ribbon", 2, 400),
      ("é".repeat(40), "A ribbon", -90, 200),
    ] {
      // The page's types can't hold these, so they're sent as anyone could send them.
      landed = today.plus_days(days) else never
      bag = `{"flight":"BA117","color":"black","size":"medium","landed":"` + "{landed}" + `"}`
      body = "\{\"found\":\{\"bag\":{bag},\"detail\":\"{detail}\",\"shelf\":\"{shelf}\"}}"
      expect agent.post("/_calls/desk_bags/log", body).status() == status
    }

    expect agent.send(Server.ledger.page(Query {})).total == 1
  })
}

test "a traveler can't log a bag, even if an earlier release made them an agent" {
  play(() => {
    (bo, bo_id) = invited("bo")
    expect log(bo, black_bag) fails e and e.kind is :forbidden
    _ = lose(bo, red_bag)
    promote_in_earlier_release(bo_id)
    expect log(bo, black_bag) fails e and e.kind is :forbidden
  })
}

test "logged bags have no limit, aren't their agent's reports, and outlast their account"
    with test_tabs {
  play(() => {
    (admin, (ed, ed_id), ann, bo) =
      (signed_in("admin"), invited("ed", :staff), joined("ann"), joined("bo"))
    ids = List.filled(25, 0).map(_ => log(ed, black_bag))
    ed.send(approving(hold(ann, red_bag), lose(bo, red_bag), red_bag))
    admin.send(Server.people.set_role(ed_id, :admin))
    expect lose(ed, black_bag) fails e and e.kind is :forbidden

    admin.send(Server.people.set_disabled(ed_id, true))
    _ = lose(bo, black_bag)
    expect admin.send(Server.desk.overview()).to_compare.map(it => it.id) == ids
    tab = admin.open_tab("/desk/{ids[0]}")
    expect tab.count(css(".suggested")) == 1 and tab.count(css(".held .others")) == 0
    expect not tab.is_visible("Account disabled")
    tab.click("All reports")
    expect tab.texts(css("tbody td:nth-child(3)"))[..4] == ["bo", "bo", "ann", "the desk"]
    expect not tab.is_visible("Account disabled")
  })
}

test "nobody is asked for more about a bag at the desk" {
  play(() => {
    agent = signed_in("admin")
    expect agent.send(Server.descriptions.ask_for_more(log(agent, black_bag))) fails e
      and e.message.contains("add to its detail yourself")
  })
}

test "the desk lists its bags from the earliest arrival, until their reports end" with test_tabs {
  play(() => {
    (agent, bo) = (signed_in("admin"), joined("bo"))
    tab = agent.open_tab("/desk")
    expect tab.is_visible("No bags are at the desk.")

    (black, red) = (log(agent, black_bag, shelf: "C1"), log(agent, red_bag, shelf: "A2"))
    _ = (log(agent, blue_bag, shelf: "B3"), hold(bo, blue_bag), lose(bo, blue_bag))
    agent.send(approving(red, lose(bo, red_bag), red_bag))
    tab.reload()
    shelves = css(".at-desk tbody td:nth-child(4)")
    expect tab.texts(shelves) == ["C1", "A2", "B3"]
    expect tab.texts(css(".at-desk tbody .badge"))
      == ["Unclaimed", "Awaiting collection", "Ready to compare"]

    agent.send(closing(black))
    tab.reload()
    expect tab.texts(shelves) == ["A2", "B3"]
    tab.click("Large red bag")
    expect tab.address() == "/desk/{red}"
  })
}

test "another agent corrects a disabled agent's bag, adds to it, moves it and closes it"
    with test_tabs {
  play(() => {
    ((ed, ed_id), (flo, _), bo) = (invited("ed", :staff), invited("flo", :staff), joined("bo"))
    id = log(ed, black_bag)
    _ = lose(bo, Bag { ..black_bag, color: :red })
    signed_in("admin").send(Server.people.set_disabled(ed_id, true))
    wait(1h)
    tab = flo.open_tab("/desk/{id}")
    tab.click("Correct")
    tab.click("Red")
    tab.click("Save")
    expect stages(bo) == [:suggested]
    expect tab.texts(css(".held .corrections li")) == ["Medium black bag · BA 117 · Mar 1"]

    tab.type("What else is on the outside?", "Initials BT")
    tab.click("Add detail")
    expect tab.texts(css(".by-desk blockquote")) == ["A ribbon", "Initials BT"]
    expect tab.value("Shelf") == "A3"
    tab.type("Shelf", "B7")
    tab.click("Change shelf")
    expect flo.send(Server.desk.overview()).at_desk.map(it => it.shelf) == ["B7"]

    tab.click("Close report")
    tab.click("Yes, close it")
    expect stages(bo) == [:unmatched] and not tab.is_visible("Change shelf")
    expect tab.texts(css(".receipts li")) == ["Taken in by ed · Mar 1, 2027, 9:00 AM"]
    expect flo.send(Server.desk_bags.change_shelf(id, Edit.of("B7", "C1"))) fails e
      and e.message == "That report has already ended."
  })
}

test "the desk corrects and adds within the usual limits, and only to a bag that it has" {
  play(() => {
    (agent, ann) = (signed_in("admin"), joined("ann"))
    (id, lost) = (log(agent, black_bag), lose(ann, black_bag))
    for _ in 0..9 { agent.send(Server.desk_bags.add_detail(id, "More")) }
    expect agent.send(Server.desk_bags.add_detail(id, "More")) fails e
      and e.message.contains("this one is full")
    expect agent.send(approving(id, lost)) fails e and e.code == "changed_elsewhere"

    long_ago = landed(91)
    expect agent.send(correcting_at_desk(id, black_bag, long_ago)) fails e
      and e.message.contains("last 90 days")
    bags = [black_bag, red_bag]
    for i in 0..5 {
      _ = agent.send(correcting_at_desk(id, bags[i % 2], bags[1 - i % 2]))
    }

    expect agent.send(correcting_at_desk(id, red_bag, black_bag)) fails e
      and e.message.ends_with("5 times. Close it, and log the bag again.")

    approved = log(agent, black_bag)
    agent.send(approving(approved, lost))
    expect agent.send(correcting_at_desk(approved, black_bag, red_bag)) fails e
      and e.message.contains("introduction")

    for other in [hold(ann, black_bag), lost] {
      for reply in [
        agent.post_call(Server.desk_bags.add_detail(other, "More")),
        agent.post_call(correcting_at_desk(other, black_bag, red_bag)),
        agent.post_call(Server.desk_bags.change_shelf(other, Edit.of("A3", "B7"))),
      ] {
        expect reply.contains("That bag isn't at the desk.")
      }
    }
  })
}

test "an agent whose screen is behind doesn't undo another's change of shelf" {
  play(() => {
    agent = signed_in("admin")
    id = log(agent, black_bag)
    _ = agent.send(Server.desk_bags.change_shelf(id, Edit.of("A3", "B7")))
    expect agent.send(Server.desk_bags.change_shelf(id, Edit.of("A3", "C1"))) fails e
      and e.code == "changed_elsewhere"
  })
}
