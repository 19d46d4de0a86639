import test_tabs { css, open_tab }
import server/scenarios { anonymous, kill, start, wait }
import ./account { join_by_form, joined, signed_in }
import ./helpers {
  approving, black_bag, closing, correcting, correcting_at_desk, flight, has_bag, hold, landed, log,
  lose, loss_of, red_bag, withdrawing, yesterdays_bag,
}
import ./main { play }
import ./my_bags
import ./people { invited }

with scenarios

test "a traveler reports the bag that they lost and the one that they took" with test_tabs {
  play(() => {
    tab = joined("ann").open_tab("/")
    tab.click("Report a bag")
    tab.type("Flight number", "ba0117")
    tab.click("I took a bag that isn't mine")
    tab.click(css(".lost label", text: "Red"))
    tab.click(css(".lost input[value=large]"))
    tab.click(css(".held label", text: "Black"))
    tab.click(css(".held input[value=small]"))
    tab.type(css(".lost textarea"), "A green ribbon")
    tab.type(css(".held textarea"), "A panda sticker")
    tab.type("Flight on its tag, if that's a different one", "lh 40")
    tab.click("Send report")
    expect tab.address() == "/"
    expect tab.texts(css(".report h2")) == ["Large red bag", "Small black bag"]
    expect tab.texts(css(".report .flight")) == ["BA 117 · Mar 1, 2027", "LH 40 · Mar 1, 2027"]
    expect tab.texts(css(".lost blockquote")) == ["A green ribbon"]
    expect tab.texts(css(".held blockquote")) == ["A panda sticker"]
  })
}

test "a visitor joins, and their second report starts from the first one's flight" with test_tabs {
  play(() => {
    tab = open_tab("/")
    expect tab.is_visible("Left the airport with the wrong bag?")
    join_by_form(tab, "ann")
    _ = lose(signed_in("ann"), yesterdays_bag)
    tab.reload()
    tab.click("Report the other bag")
    expect tab.value("Flight number") == "BA 117" and tab.value("Day it landed") == "2027-02-28"
    expect tab.is_checked("I took a bag that isn't mine")
      and not tab.is_checked("My bag is missing")
  })
}

test "a mistake in the form is explained, and what was typed stays" with test_tabs {
  play(() => {
    tab = joined("ann").open_tab("/report")
    tab.type("Flight number", "London")
    tab.click("Red")
    tab.type(css("textarea"), "A green ribbon")
    tab.click(css("input[value=large]"))
    tab.click("Send report")
    expect tab.has_text(css(".field-error"), "a flight number, such as BA 117")
    tab.type("Flight number", "BA117")
    tab.type("Day it landed", "2026-03-01")
    tab.click("Send report")
    expect tab.texts(css(".field-error")) == ["The desk only matches bags from the last 90 days."]
    expect tab.value("Flight number") == "BA117" and tab.is_checked("Red")
  })
}

test "a flight has to have landed, somewhere on Earth, in the last 90 days" {
  play(() => {
    ann = joined("ann")
    wait(1h)  // It's now just after midnight in Kiribati.
    for (days, is_accepted) in [(-91, false), (-90, true), (1, true), (2, false)] {
      bag = landed(-days)
      expect (ann.send(Server.reports.file(loss_of(bag))) fails _) != is_accepted
    }
  })
}

test "a report needs a bag, and a traveler's account" {
  play(() => {
    filing = loss_of(black_bag)
    expect joined("ann").send(Server.reports.file(Filing { ..filing, lost: none })) fails e
      and e.message.starts_with("Choose a bag")
    expect anonymous().send(Server.reports.file(filing)) fails e and e.kind is :signed_out
    expect signed_in("admin").send(Server.reports.file(filing)) fails e and e.kind is :forbidden
  })
}

test "a report is filed once, even if it's sent again after the server is killed" {
  play(() => {
    ann = joined("ann")
    same_call = ann.with_header("idempotency-key", "k1")
    ids = same_call.send(Server.reports.file(loss_of(black_bag)))
    kill()
    start([])
    expect same_call.send(Server.reports.file(loss_of(black_bag))) == ids
    expect ann.send(Server.my_bags.list()).size == 1
  })
}

test "a traveler corrects a report, and then withdraws it" with test_tabs {
  play(() => {
    ann = joined("ann")
    _ = lose(ann, black_bag)
    tab = ann.open_tab("/")
    tab.click("Correct")
    tab.type("Flight number", "ba 171")
    tab.click("Blue")
    tab.click("Save")
    expect tab.texts(css(".report h2")) == ["Medium blue bag"]
    expect tab.texts(css(".report .flight")) == ["BA 171 · Mar 1, 2027"]

    tab.click("Withdraw")
    tab.click("Yes, withdraw it")
    expect tab.count(css(".report")) == 0
    expect tab.texts(css(".ended .badge")) == ["Withdrawn"]
  })
}

test "canceling a correction saves nothing, and goes back to where it began" with test_tabs {
  play(() => {
    ((ed, _), bo) = (invited("ed", :staff), joined("Bo"))
    theirs = Bag { ..black_bag, flight: flight("AA6135") }
    (held, lost) = (log(ed, black_bag), lose(bo, theirs))
    (desk_tab, tab) = (ed.open_tab("/desk/{held}"), bo.open_tab("/"))
    desk_tab.click("Correct ours and approve Bo")
    expect desk_tab.texts(css("dialog h2"))
      == ["Correct our bag from BA 117 to AA 6135, and approve Bo?"]
    desk_tab.click("Cancel")

    for (screen, heading) in [
      (desk_tab, "Correct a bag at the desk"),
      (tab, "Correct the bag that you lost"),
    ] {
      address = screen.address()
      screen.click("Correct")
      expect screen.texts(css("h1")) == [heading]
      screen.click("Red")
      screen.click("Cancel")
      expect screen.address() == address
    }

    expect has_bag(ed, held, black_bag, 0) and has_bag(ed, lost, theirs, 0)
  })
}

test "either form for a correction explains a refusal, and keeps a change made elsewhere"
    with test_tabs {
  is_desks = each(true, false)
  play(() => {
    (agent, bo) = (signed_in("admin"), joined("bo"))
    (id, large_bag) = (
      if is_desks { log(agent, black_bag) } else { lose(bo, black_bag) },
      Bag { ..black_bag, size: :large },
    )
    tab = if is_desks { agent.open_tab("/desk/{id}/correct") } else { bo.open_tab("/correct/{id}") }
    tab.click("Red")
    tab.type("Day it landed", "2026-03-01")
    tab.click("Save")
    expect tab.texts(css(".field-error")) == ["The desk only matches bags from the last 90 days."]

    tab.type("Day it landed", "2027-03-01")
    _ = if is_desks {
      agent.send(correcting_at_desk(id, black_bag, large_bag))
    } else {
      bo.send(correcting(id, black_bag, large_bag))
    }

    wait(each(0s, 3s))
    tab.click("Save")
    expect has_bag(agent, id, large_bag, 1)
    tab.click("Save")
    expect has_bag(agent, id, Bag { ..large_bag, color: :red }, 2)
    expect tab.address() == if is_desks { "/desk/{id}" } else { "/" }
  })
}

test "a report isn't changed by a stranger, from a screen that's behind, or once it has ended" {
  play(() => {
    (ann, bo) = (joined("ann"), joined("bo"))
    id = lose(ann, black_bag)
    correction = correcting(id, black_bag, red_bag)
    expect bo.send(correction) fails e and e.kind is :not_found
    expect bo.send(withdrawing(id, black_bag)) fails e and e.kind is :not_found

    _ = ann.send(correction)
    expect ann.send(correction) fails e and e.code == "changed_elsewhere"
    expect ann.send(withdrawing(id, black_bag)) fails e and e.code == "changed_elsewhere"

    ann.send(withdrawing(id, red_bag))
    expect ann.send(correcting(id, red_bag, black_bag)) fails e
      and e.message == "That report has already ended."
  })
}

test "a correction can't move a flight into the future" {
  play(() => {
    ann = joined("ann")
    later = landed(-2)
    expect ann.send(correcting(lose(ann, black_bag), black_bag, later)) fails e
      and e.message == "That day hasn't come yet."
  })
}

test "a traveler has at most ten reports under way" {
  play(() => {
    ann = joined("ann")
    first = lose(ann, black_bag)
    for _ in 0..9 { _ = lose(ann, black_bag) }
    expect lose(ann, black_bag) fails e and e.message.contains("Withdraw one first")
    ann.send(withdrawing(first, black_bag))
    _ = lose(ann, black_bag)
  })
}

test "an agent closes a report, unless it has an introduction" with test_tabs {
  play(() => {
    (agent, ann) = (signed_in("admin"), joined("ann"))
    (lost, duplicate) = (lose(ann, black_bag), lose(ann, black_bag))
    agent.send(approving(hold(joined("bo"), black_bag), lost))
    expect ann.send(closing(lost)) fails e and e.kind is :forbidden
    expect agent.send(closing(lost)) fails e and e.message.contains("introduction")

    tab = agent.open_tab("/desk/{duplicate}")
    tab.click("Close report")
    tab.click("Yes, close it")
    expect ann.open_tab("/").texts(css(".ended .badge")) == ["Closed by the desk"]
    expect ann.send(Server.descriptions.add(duplicate, "A dent")) fails e
      and e.message.contains("ended")
  })
}

test "withdrawing doesn't get round the limit of twenty reports in a day" {
  play(() => {
    ann = joined("ann")
    for _ in 0..20 { ann.send(withdrawing(lose(ann, black_bag), black_bag)) }
    expect lose(ann, black_bag) fails e and e.message.contains("20 reports in 24 hours")
    wait(25h)
    _ = lose(ann, black_bag)
  })
}

test "a claimant can't go on correcting a report until it finds a bag" {
  play(() => {
    bo = joined("bo")
    id = lose(bo, black_bag)
    var bag = black_bag
    for color in Color.all[1..=5] { bag = bo.send(correcting(id, bag, Bag { ..bag, color })) }

    expect bo.send(correcting(id, bag, black_bag)) fails e
      and e.message.contains("corrected 5 times")

    // Saving the form with nothing changed isn't a correction.
    expect bo.send(correcting(id, bag, bag)) == bag
  })
}
