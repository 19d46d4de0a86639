// What stops an agent from deciding on something that changed while their screen was open.
import calls { ExportCall }
import test_tabs { BrowserTab, css }
import server/scenarios { TestClient, checkpoint, wait }
import ../share/bags { Bag, Side }
import ./account { joined, signed_in }
import ./decisions
import ./descriptions { EntryText }
import ./desk_bags
import ./helpers {
  approving, black_bag, blue_bag, calling_off, correcting, correcting_and_approving,
  correcting_at_desk, decide, green_bag, has_bag, hold, log, lose, reconsidering, red_bag,
  ruling_out, shown_pair, stages,
}
import ./mailbox { mailed }
import ./main { play }
import ./people { invited }
import ./review

with scenarios, test_tabs

const large_blue_bag = Bag { ..blue_bag, size: :large }

// These two give any open screen the time to follow.
fn correct(traveler: TestClient, id: Str, was: Bag, now: Bag) {
  _ = traveler.send(correcting(id, was, now))
  wait(3s)
}

fn add(traveler: TestClient, id: Str, text: EntryText) {
  traveler.send(Server.descriptions.add(id, text))
  wait(3s)
}

fn is_warned(tab: BrowserTab) -> Bool { tab.has_text(css("body"), "has changed since") }

test "an approval is stopped once if the claim changes while its question is open" {
  play(() => {
    bo = joined("bo")
    (held, lost) = (hold(joined("ann"), black_bag), lose(bo, black_bag))
    tab = signed_in("admin").open_tab("/desk/{held}")
    tab.click("Introduce ann and bo")
    bo.send(Server.descriptions.add(lost, "On second thought, no ribbon"))
    tab.click("Yes, introduce them")
    expect is_warned(tab) and stages(bo) == [:suggested]
    decide(tab, "Introduce ann and bo")
    expect stages(bo) == [:introduced]
  })
}

test "a decision is stopped once, even if the card went and came back" {
  (button, outcome) =
    each(("Introduce ann and bo", "Approved"), ("Rule out ann and bo", "Ruled out"))
  is_added_to = each(true, false)
  play(() => {
    bo = joined("bo")
    (held, lost) = (hold(joined("ann"), black_bag, "Panda"), lose(bo, black_bag, "Panda"))
    (tab, since) = (signed_in("admin").open_tab("/desk/{held}"), checkpoint())
    correct(bo, lost, black_bag, blue_bag)
    expect tab.count(css(".suggested")) == 0
    if is_added_to { add(bo, lost, "No panda after all") }
    correct(bo, lost, blue_bag, black_bag)
    decide(tab, button)
    expect is_warned(tab) and stages(bo) == [:suggested]
    expect mailed("ann", since).is_empty() and mailed("bo", since).is_empty()
    decide(tab, button)
    expect tab.has_text(css("footer"), "{outcome} by Admin")
  })
}

test "a decision isn't stopped if the screen was opened after the last change" {
  play(() => {
    bo = joined("bo")
    (held, lost) = (hold(joined("ann"), black_bag, "Panda"), lose(bo, black_bag, "Panda"))
    correct(bo, lost, black_bag, blue_bag)
    add(bo, lost, "No panda after all")
    correct(bo, lost, blue_bag, black_bag)
    decide(signed_in("admin").open_tab("/desk/{held}"), "Introduce ann and bo")
    expect stages(bo) == [:introduced]
  })
}

type Change = their_bag | their_bag_and_back | their_words | our_bag | our_words

test "a near miss is stopped once if either bag or description has changed since it was read" {
  change = Change.all[each(0..Change.all.size)]
  play(() => {
    (agent, bo) = (signed_in("admin"), joined("bo"))
    (held, lost) = (log(agent, black_bag), lose(bo, blue_bag))
    (tab, click, since) =
      (agent.open_tab("/desk/{held}"), correcting_and_approving(agent, held, lost), checkpoint())
    other_agent = invited("flo", :staff).0
    match change {
      :their_bag => _ = bo.send(correcting(lost, blue_bag, green_bag))
      :their_bag_and_back => for (was, now) in [(blue_bag, green_bag), (green_bag, blue_bag)] {
        _ = bo.send(correcting(lost, was, now))
      }
      :their_words => bo.send(Server.descriptions.add(lost, "A dent"))
      :our_bag => _ = other_agent.send(correcting_at_desk(held, black_bag, green_bag))
      :our_words => other_agent.send(Server.desk_bags.add_detail(held, "A dent"))
    }

    expect agent.send(click) fails e and e.code == "changed_elsewhere"

    // The screen has followed the change by now, but the agent may not have noticed.
    wait(10s)
    decide(tab, "Correct ours and approve bo")
    expect is_warned(tab)
    expect if change is :our_bag {
      has_bag(agent, held, green_bag, 1)
    } else {
      has_bag(agent, held, black_bag, 0)
    }

    expect stages(bo) == [:unmatched] and mailed("bo", since).is_empty()

    decide(tab, "Correct ours and approve bo")
    expect stages(bo) == [:awaiting_collection]
  })
}

test "a near miss that went and came back is stopped once" {
  play(() => {
    (agent, ann) = (signed_in("admin"), joined("ann"))
    held = log(agent, black_bag, "Panda sticker, yellow strap")
    lost = lose(ann, blue_bag, "Panda sticker")
    tab = agent.open_tab("/desk/{held}")
    correct(ann, lost, blue_bag, large_blue_bag)
    add(ann, lost, "No sticker after all")
    correct(ann, lost, large_blue_bag, green_bag)
    decide(tab, "Correct ours and approve ann")
    expect is_warned(tab) and agent.send(Server.review.report(held)).bag == black_bag
    decide(tab, "Correct ours and approve ann")
    expect agent.send(Server.review.report(held)).bag == green_bag
    expect stages(ann) == [:awaiting_collection]
  })
}

test "an approval is stopped once if a near miss has become a suggestion" {
  play(() => {
    (agent, ann) = (signed_in("admin"), joined("ann"))
    held = log(agent, black_bag, "Panda sticker, yellow strap")
    lost = lose(ann, blue_bag, "Panda sticker")
    tab = agent.open_tab("/desk/{held}")
    correct(ann, lost, blue_bag, black_bag)
    decide(tab, "Approve ann as the owner")
    expect is_warned(tab) and stages(ann) == [:suggested]
    decide(tab, "Approve ann as the owner")
    expect stages(ann) == [:awaiting_collection]
  })
}

type Replacement = same_owner | other_owner | new_ruling

test "undoing an approval or a ruling is stopped once if it was replaced under its card" {
  (replacement, is_card_seen_going) = (Replacement.all[each(0..3)], each(false, true))
  play(() => {
    (agent, flo) = (signed_in("admin"), invited("flo", :staff).0)
    held = hold(joined("ann"), black_bag)
    (bo_lost, cy_lost) = (lose(joined("bo"), black_bag), lose(joined("cy"), black_bag))
    is_ruling = replacement is :new_ruling
    flo.send(if is_ruling { ruling_out(held, bo_lost) } else { approving(held, bo_lost) })
    tab = agent.open_tab("/desk/{held}")
    if not is_card_seen_going { tab.set_network(:offline) }
    if not is_ruling { flo.send(calling_off(flo, held)) }
    flo.send(reconsidering(flo, held, bo_lost))
    wait(3s)
    flo.send(match replacement {
      :same_owner => approving(held, bo_lost)
      :other_owner => approving(held, cy_lost)
      :new_ruling => ruling_out(held, bo_lost)
    })

    tab.set_network(:ok)
    wait(40s)
    (button, card) = if is_ruling {
      ("Reconsider", ".ruled-out")
    } else {
      ("Call it off", ".approved")
    }

    decide(tab, button)
    if not is_card_seen_going {
      expect tab.has_text(
        css("body"),
        "That wasn't saved, because this has changed since you opened it.",
      )
      expect tab.count(css(card)) == 1
      decide(tab, button)
    }

    expect tab.count(css(card)) == 0
  })
}

test "a near miss's button asks first, and yes is only for the claimant whom it named" {
  play(() => {
    (agent, bo, di) = (signed_in("admin"), joined("bo"), joined("di"))
    held = log(agent, black_bag, "Panda sticker, yellow strap")
    _ = lose(bo, blue_bag, "Panda sticker")
    (tab, since) = (agent.open_tab("/desk/{held}"), checkpoint())
    tab.click("Correct ours and approve bo")
    expect tab.texts(css("dialog h2")) == ["Correct our bag from black to blue, and approve bo?"]
    tab.click("Cancel")
    expect mailed("bo", since).is_empty() and stages(bo) == [:unmatched]
    expect agent.send(Server.review.report(held)).bag == black_bag

    tab.click("Correct ours and approve bo")
    _ = lose(di, green_bag, "Panda sticker, yellow strap")
    wait(3s)
    expect tab.texts(css(".near-miss .lost .author a")) == ["di", "bo"]
    tab.click("Yes, correct it and approve them")
    expect agent.send(Server.review.report(held)).bag == blue_bag
    expect (stages(bo), stages(di)) == ([:awaiting_collection], [:unmatched])
  })
}

// ## Screens that are behind

test "an approval is refused if a description has grown since the agent read it" {
  play(() => {
    (agent, bo) = (signed_in("admin"), joined("bo"))
    (held, lost) = (hold(joined("ann"), black_bag), lose(bo, black_bag))
    bo.send(Server.descriptions.add(lost, "Or perhaps a strap"))
    expect agent.send(approving(held, lost)) fails e and e.code == "changed_elsewhere"
    agent.send(Server.decisions.approve(shown_pair(agent, held, lost)))
  })
}

test "the server refuses a screen that hasn't heard of a correction and its undoing" {
  play(() => {
    (agent, bo) = (signed_in("admin"), joined("bo"))
    (held, lost) = (hold(joined("ann"), black_bag), lose(bo, black_bag))
    seen = shown_pair(agent, held, lost)
    correct(bo, lost, black_bag, blue_bag)
    correct(bo, lost, blue_bag, black_bag)
    for decision in [Server.decisions.approve(seen), Server.decisions.rule_out(seen)] {
      expect agent.send(decision) fails e and e.code == "changed_elsewhere"
    }
  })
}

test "calling off is stopped once if the approval is replaced while the click is on its way" {
  play(() => {
    (agent, flo, cy) = (signed_in("admin"), invited("flo", :staff).0, joined("cy"))
    (held, cy_lost) = (hold(joined("ann"), black_bag), lose(cy, black_bag))
    flo.send(approving(held, lose(joined("bo"), black_bag)))
    tab = agent.open_tab("/desk/{held}")
    tab.set_network(:late_request(5s))
    decide(tab, "Call it off")
    flo.send(calling_off(flo, held))
    flo.send(approving(held, cy_lost))
    tab.set_network(:ok)
    wait(40s)
    expect is_warned(tab) and stages(cy) == [:introduced]
    decide(tab, "Call it off")
    expect stages(cy) == [:unmatched]
  })
}

test "a late Reconsider doesn't undo a newer ruling" {
  play(() => {
    (agent, held, lost) =
      (signed_in("admin"), hold(joined("ann"), black_bag), lose(joined("bo"), black_bag))
    agent.send(ruling_out(held, lost))
    click = reconsidering(agent, held, lost)
    agent.send(click)
    agent.send(ruling_out(held, lost))
    expect agent.send(click) fails e and e.code == "changed_elsewhere"
  })
}

// ## Any changes at all

// Our bag and Bo's are a suggestion, a near miss or neither, depending on which each is.
table Look   | bag: Bag {
  black      | black_bag
  blue       | blue_bag
  large_blue | large_blue_bag
}

// Bo and Flo are elsewhere. The other steps are the agent's own, at the screen.
type Step =
  | bo_corrects(Look)
  | bo_adds
  | flo_corrects(Look)
  | flo_adds
  | add_detail
  | click_first_button
  | click_last_button
  | rule_out_rival_later
  | reload

type Steps = List<Step> where it.size <= 10

// Both of these return whether anything changed.
fn try_correcting(person: TestClient, was: Bag, now: Bag, call: ExportCall<Bag>) -> Bool {
  person.post_call(call).status() == 200 and was != now
}

fn try_adding(person: TestClient, call: ExportCall<()>) -> Bool {
  person.post_call(call).status() == 200
}

// What a decision would change about a claim.
fn standing(agent: TestClient, lost: Str) -> (Bool, Int) {
  shown = agent.send(Server.review.report(lost))
  (shown.approved is none, shown.ruled_out.size)
}

// Takes the steps with the screen for a logged bag open, or the one for Bo's claim to it.
fn check_warnings(screen: Side, first_look: Look, steps: [Step]) {
  play(() => {
    (agent, flo) = (signed_in("admin"), invited("flo", :staff).0)
    (bo, rival) = (joined("bo"), joined("cy"))
    (held, lost) = (log(agent, black_bag), lose(bo, first_look.bag))
    tab = agent.open_tab("/desk/{if screen is :held { held } else { lost }}")
    buttons = "article:has(.author a[href$='{held}']):has(.author a[href$='{lost}']) footer button"
    var has_shown_pair = false, is_warning_due = false
    for step in steps {
      wait(3s)
      is_shown = tab.count(css(buttons)) > 0
      has_shown_pair = has_shown_pair or is_shown
      has_shown_claim = has_shown_pair or screen is :lost
      ours = agent.send(Server.review.report(held)).bag
      theirs = agent.send(Server.review.report(lost)).bag
      match step {
        :bo_corrects(look) => {
          call = correcting(lost, theirs, look.bag)
          if try_correcting(bo, theirs, look.bag, call) and has_shown_claim {
            is_warning_due = true
          }
        }
        :bo_adds => if try_adding(bo, Server.descriptions.add(lost, "A dent")) and has_shown_claim {
          is_warning_due = true
        }
        :flo_corrects(look) => {
          call = correcting_at_desk(held, ours, look.bag)
          if try_correcting(flo, ours, look.bag, call) and has_shown_pair { is_warning_due = true }
        }
        :flo_adds => {
          call = Server.desk_bags.add_detail(held, "A dent")
          if try_adding(flo, call) and has_shown_pair { is_warning_due = true }
        }
        :add_detail => if screen is :held {
          tab.type("What else is on the outside?", "A strap")
          tab.click("Add detail")
        }
        :click_first_button | :click_last_button => if is_shown {
          earlier = standing(agent, lost)
          place = if step is :click_first_button { "first" } else { "last" }
          decide(tab, css("{buttons}:{place}-of-type"))
          is_out_of_corrections = tab.has_text(css("body"), "corrected 5 times")
          expect is_warned(tab) == is_warning_due
          expect (standing(agent, lost) == earlier) == (is_warning_due or is_out_of_corrections)
          if is_warning_due or is_out_of_corrections { tab.click("Dismiss") }
          is_warning_due = false
        }

        // The rival's claim is new, so nothing has changed since it was shown.
        :rule_out_rival_later => if screen is :held and standing(agent, lost).0 {
          _ = lose(rival, ours)
          wait(11m, jumps: 5)
          tab.click("Rule out the desk and cy")
          expect not is_warned(tab)
        }
        :reload => {
          tab.reload()
          (has_shown_pair, is_warning_due) = (false, false)
        }
      }
    }
  })
}

test "a decision is stopped just when someone else has changed what the screen showed" (
  screen: Side,
  first_look: Look,
  steps: Steps,
) {
  set_time_limit(5m)
  check_warnings(screen, first_look, steps + [Step.click_last_button, :click_last_button])
}

test "each kind of decision is stopped by another's change, but not by the agent's own" {
  set_time_limit(5m)
  (first_look, history): (Look, List<Step>) =
    each((:black, []), (:blue, []), (:blue, [:click_last_button]), (:black, [:click_first_button]))

  change: List<Step> = each(
    [:add_detail],
    [:flo_adds, :add_detail],
    [:bo_adds, :rule_out_rival_later],
    [:flo_corrects(:large_blue), :flo_corrects(:black)],
  )
  check_warnings(:held, first_look, history + change + List.filled(3, Step.click_last_button))
}

test "a change to a claim on its own screen stops a decision, even if it had no match yet" {
  check_warnings(:lost, :large_blue, [:bo_corrects(:black), :click_last_button, :click_last_button])
}

// ## Any button at all

// Every button is tried, and not just those that are meant to approve.
test "nobody is approved until the agent says yes to a question that names them" {
  set_time_limit(5m)
  play(() => {
    agent = signed_in("admin")
    claimants = ["bogdan", "cyrille", "dimitra", "rival"].map(name => (copy name, joined(name)))
    (logged, kept) = (log(agent, black_bag, "Panda"), hold(joined("annika"), red_bag))
    claims = [
      lose(claimants[0].1, black_bag),
      lose(claimants[1].1, blue_bag),
      lose(claimants[2].1, red_bag),
    ]
    tab = agent.open_tab("/desk/{each(logged, kept, claims[0], claims[1], claims[2])}")
    buttons = tab.texts(css("main button"))
    tab.click(css("main button", text: buttons[each(0..buttons.size)]))
    expect approved(claimants).is_empty()
    if tab.count(css("dialog")) == 0 { return }
    question = tab.texts(css("dialog"))[0]

    // With five closer near misses, the first has no place left on the screen.
    for bag in [black_bag, red_bag] + List.filled(each(1, 5), green_bag) {
      _ = lose(claimants[3].1, bag, "Panda")
    }

    wait(3s)
    if tab.count(css("dialog")) > 0 { tab.click(css("dialog button", showing: "Yes")) }
    expect approved(claimants).all(name => question.contains(name))
  })
}

fn approved(claimants: [(Text, TestClient)]) -> List<Text> {
  claimants
    .filter(it => stages(it.1).any(stage => stage is :introduced | :awaiting_collection))
    .map(it => it.0)
}
