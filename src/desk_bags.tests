import test_tabs { css }
import extra/data_table { Query }
import server/scenarios
import ./account { joined, signed_in }
import ./descriptions
import ./desk
import ./earlier_data { promote_in_earlier_release }
import ./helpers { approving, black_bag, hold, log, lose, red_bag, stages, today }
import ./ledger
import ./main { play }
import ./people { invited }

with scenarios

test "an agent logs a found bag, which is compared like any other" with test_tabs {
  play(() => {
    ((ed, _), bo) = (invited("ed", :staff), joined("bo"))
    _ = lose(bo, black_bag, "A panda sticker")
    tab = ed.open_tab("/desk")
    tab.click("Log a found bag")
    tab.type("Flight number", "ba117")
    tab.click("Black")
    tab.click(css("input[value=medium]"))
    tab.type(css("textarea"), "Two pandas")
    tab.type("Shelf", "A3")
    tab.type("Day it landed", "2026-11-30")
    tab.click("Log this bag")
    expect tab.texts(css(".field-error")) == ["The desk only matches bags from the last 90 days."]

    tab.type("Day it landed", "2027-03-01")
    tab.click("Log this bag")
    expect tab.texts(css(".suggested .author a")) == ["the desk", "bo"]
    expect tab.texts(css(".suggested .by-desk mark")) == ["pandas"]
    expect tab.texts(css(".suggested button.link")) == ["Ask bo for more detail"]
    expect stages(bo) == [:suggested]
    tab.click("Desk")
    expect tab.texts(css(".to-compare li small")) == ["It's at the desk. It may belong to bo."]
  })
}

test "logging is refused with a bad shelf, a blank detail or a day that's out of range" {
  play(() => {
    agent = signed_in("admin")
    for (shelf, detail, days, status) in [
      (Text(" "), " A ribbon", 0, 400),
      (Text(""), "A ribbon", 0, 400),
      ("é".repeat(41), "A ribbon", 0, 400),
      (Text("A3"), " ", 0, 400),
      (Text("A3"), "A ribbon", -91, 400),
      (Text("A3"), "A ribbon", 2, 400),
      ("é".repeat(40), "A ribbon", -90, 200),
    ] {
      // The page's types can't hold these, so they're sent as anyone could send them.
      landed = today.plus_days(days) else never
      bag = `{"flight":"BA117","color":"black","size":"medium","landed":"` + "{landed}" + `"}`
      body = "\{\"found\":\{\"bag\":{bag},\"detail\":\"{detail}\",\"shelf\":\"{shelf}\"}}"
      expect agent.post("/_calls/desk_bags/log", body).status() == status
    }

    expect agent.send(Server.ledger.page(Query {})).total == 1
  })
}

test "a traveler can't log a bag, even if an earlier release made them an agent" {
  play(() => {
    (bo, bo_id) = invited("bo")
    expect log(bo, black_bag) fails e and e.kind is :forbidden
    _ = lose(bo, red_bag)
    promote_in_earlier_release(bo_id)
    expect log(bo, black_bag) fails e and e.kind is :forbidden
  })
}

test "logged bags have no limit, aren't their agent's reports, and outlast their account"
    with test_tabs {
  play(() => {
    (admin, (ed, ed_id), ann, bo) =
      (signed_in("admin"), invited("ed", :staff), joined("ann"), joined("bo"))
    ids = List.filled(25, 0).map(_ => log(ed, black_bag))
    ed.send(approving(hold(ann, red_bag), lose(bo, red_bag), red_bag))
    admin.send(Server.people.set_role(ed_id, :admin))
    expect lose(ed, black_bag) fails e and e.kind is :forbidden

    admin.send(Server.people.set_disabled(ed_id, true))
    _ = lose(bo, black_bag)
    expect admin.send(Server.desk.overview()).to_compare.map(it => it.id) == ids
    tab = admin.open_tab("/desk/{ids[0]}")
    expect tab.count(css(".suggested")) == 1 and tab.count(css(".held .others")) == 0
    expect not tab.is_visible("Account disabled")
    tab.click("All reports")
    expect tab.texts(css("tbody td:nth-child(3)"))[..4] == ["bo", "bo", "ann", "the desk"]
    expect not tab.is_visible("Account disabled")
  })
}

test "nobody is asked for more about a bag at the desk" {
  play(() => {
    agent = signed_in("admin")
    expect agent.send(Server.descriptions.ask_for_more(log(agent, black_bag))) fails e
      and e.message.contains("add to its detail yourself")
  })
}
