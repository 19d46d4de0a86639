// What stops an agent from deciding on something that changed while their screen was open.
import calls { Edit }
import test_tabs { BrowserTab, css }
import server/scenarios { TestClient, checkpoint, wait }
import ../share/bags { Bag }
import ./account { joined, signed_in }
import ./decisions
import ./descriptions { EntryText }
import ./helpers { black_bag, hold, log, lose, shown_pair, stages }
import ./main { play }
import ./news { mailed }
import ./reports
import ./review

with scenarios, test_tabs

const blue_bag = Bag { ..black_bag, color: :blue }
const green_bag = Bag { ..black_bag, color: :green }
const large_blue_bag = Bag { ..blue_bag, size: :large }

// These two give any open screen the time to follow.
fn correct(traveler: TestClient, id: Str, was: Bag, now: Bag) {
  _ = traveler.send(Server.reports.correct(id, Edit.of(was, now)))
  wait(3s)
}

fn add(traveler: TestClient, id: Str, text: EntryText) {
  traveler.send(Server.descriptions.add(id, text))
  wait(3s)
}

fn is_warned(tab: BrowserTab) -> Bool { tab.has_text(css("body"), "has changed since") }

// Clicks a button, and says yes if there's a question.
fn decide(tab: BrowserTab, button: Str) {
  tab.click(button)
  if tab.count(css("dialog")) > 0 { tab.click(css("dialog button", showing: "Yes")) }
}

test "a decision is stopped once, even if the card went and came back" {
  (button, outcome) =
    each(("Introduce ann and bo", "Approved"), ("Rule out ann and bo", "Ruled out"))
  is_added_to = each(true, false)
  play(() => {
    bo = joined("bo")
    (held, lost) = (hold(joined("ann"), black_bag, "Panda"), lose(bo, black_bag, "Panda"))
    (tab, since) = (signed_in("admin").open_tab("/desk/{held}"), checkpoint())
    correct(bo, lost, black_bag, blue_bag)
    expect tab.count(css(".suggested")) == 0
    if is_added_to { add(bo, lost, "No panda after all") }
    correct(bo, lost, blue_bag, black_bag)
    decide(tab, button)
    expect is_warned(tab) and stages(bo) == [:suggested]
    expect mailed("ann", since).is_empty() and mailed("bo", since).is_empty()
    decide(tab, button)
    expect tab.has_text(css("footer"), "{outcome} by Admin")
  })
}

test "it isn't stopped if the screen was opened after the last change" {
  play(() => {
    bo = joined("bo")
    (held, lost) = (hold(joined("ann"), black_bag, "Panda"), lose(bo, black_bag, "Panda"))
    correct(bo, lost, black_bag, blue_bag)
    add(bo, lost, "No panda after all")
    correct(bo, lost, blue_bag, black_bag)
    decide(signed_in("admin").open_tab("/desk/{held}"), "Introduce ann and bo")
    expect stages(bo) == [:introduced]
  })
}

test "a near miss that went and came back is stopped once" {
  play(() => {
    (agent, ann) = (signed_in("admin"), joined("ann"))
    held = log(agent, black_bag, "Panda sticker, yellow strap")
    lost = lose(ann, blue_bag, "Panda sticker")
    tab = agent.open_tab("/desk/{held}")
    correct(ann, lost, blue_bag, large_blue_bag)
    add(ann, lost, "No sticker after all")
    correct(ann, lost, large_blue_bag, green_bag)
    decide(tab, "Correct ours and approve ann")
    expect is_warned(tab) and agent.send(Server.review.report(held)).bag == black_bag
    decide(tab, "Correct ours and approve ann")
    expect agent.send(Server.review.report(held)).bag == green_bag
    expect stages(ann) == [:awaiting_collection]
  })
}

test "so is a near miss that has become a suggestion" {
  play(() => {
    (agent, ann) = (signed_in("admin"), joined("ann"))
    held = log(agent, black_bag, "Panda sticker, yellow strap")
    lost = lose(ann, blue_bag, "Panda sticker")
    tab = agent.open_tab("/desk/{held}")
    correct(ann, lost, blue_bag, black_bag)
    decide(tab, "Approve ann as the owner")
    expect is_warned(tab) and stages(ann) == [:suggested]
    decide(tab, "Approve ann as the owner")
    expect stages(ann) == [:awaiting_collection]
  })
}

test "the server refuses a screen that hasn't heard of a correction and its undoing" {
  play(() => {
    (agent, bo) = (signed_in("admin"), joined("bo"))
    (held, lost) = (hold(joined("ann"), black_bag), lose(bo, black_bag))
    seen = shown_pair(agent, held, lost)
    correct(bo, lost, black_bag, blue_bag)
    correct(bo, lost, blue_bag, black_bag)
    for decision in [Server.decisions.approve(seen), Server.decisions.rule_out(seen)] {
      expect agent.send(decision) fails e and e.code == "changed_elsewhere"
    }
  })
}
