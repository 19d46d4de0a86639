import tasks
import test_tabs { css }
import server/scenarios { TestClient, becomes_true, checkpoint, kill, start, wait }
import ./account { joined, signed_in }
import ./desk
import ./earlier_data { promote_in_earlier_release }
import ./helpers {
  approving, black_bag, calling_off, code_of, confirming, handing_in, hold, log, lose,
  reconsidering, red_bag, rejecting, stages, wrong_code,
}
import ./mailbox { first_mail, mail_about_black_bag, mailed, ready_to_collect_mail }
import ./main { play }
import ./my_bags
import ./people { invited }
import ./review

with scenarios

test "an approved owner is mailed, and their page has a code in place of a way to confirm"
    with test_tabs {
  play(() => {
    (agent, bo) = (signed_in("admin"), joined("bo"))
    (held, lost) = (log(agent, black_bag, "A panda", "Shelf A3"), lose(bo, black_bag))
    (desk_tab, since) = (agent.open_tab("/desk/{held}"), checkpoint())
    desk_tab.click("Approve bo as the owner")
    desk_tab.click("Yes, approve them")
    desk_tab.click("Desk")
    expect desk_tab.texts(css(".handovers li small")) == ["It's at the desk, for bo to collect."]

    (tab, code) = (bo.open_tab("/"), code_of(bo, lost))
    expect tab.texts(css(".news strong")) == ["Your bag is at the luggage desk"]
    expect tab.texts(css(".code")) == [code]
      and code.size == 6
      and code.bytes.all(it => it.is_digit())
    expect tab.texts(css(".report button"))
      == ["Get a new code", "It isn't my bag", "Add more detail"]
    expect not tab.screen().contains("A3") and not tab.screen().contains("panda")
    expect bo.send(confirming(bo, lost)) fails e and e.message.contains("Give your code")

    tab.click("Get a new code")
    expect code_of(bo, lost) != code and tab.texts(css(".code")) == [code_of(bo, lost)]
    expect mailed("bo", since) == [ready_to_collect_mail]
    expect first_mail("bo", since) == mail_about_black_bag(ready_to_collect_mail)

    tab.click("It isn't my bag")
    tab.click("Yes, it isn't mine")
    expect tab.count(css(".code")) == 0 and stages(bo) == [:unmatched]
  })
}

test "an owner is told what refusing their bag will end, whether it's at the desk or not"
    with test_tabs {
  play(() => {
    ((ed, _), ann, bo) = (invited("ed", :staff), joined("Ann"), joined("Bo"))
    (ann_lost, ann_held, bo_lost) = (lose(ann, red_bag), hold(ann, black_bag), lose(bo, black_bag))
    logged = log(ed, red_bag)
    ed.send(approving(logged, ann_lost, red_bag))
    tab = ann.open_tab("/")
    expect tab.texts(css(".lost .steps li"))
      == ["Reported", "Matched", "At the desk", "Back with you"]
    expect tab.texts(css(".lost .steps [aria-current]")) == ["At the desk"]
    tab.click("It isn't my bag")
    expect tab.texts(css("dialog p"))
      == ["Your code will stop working, and the desk goes on looking."]
    tab.click("Cancel")

    expect type_code(ed, logged, code_of(ann, ann_lost)) is :given_out
    for screen in [tab, ed.open_tab("/desk")] {
      mark = css(".mix-up li:first-child small")
      expect becomes_true(10s, () => screen.texts(mark) == ["Collected at the desk"])
    }

    ed.send(approving(ann_held, bo_lost))
    bo_tab = bo.open_tab("/")
    bo_tab.click("It isn't my bag")
    expect bo_tab.texts(css("dialog p"))
      == ["This ends your introduction to Ann, and the desk goes on looking."]
  })
}

test "only the approved owner of a bag at the desk can get a new code" {
  play(() => {
    (agent, ann, bo, cy) = (signed_in("admin"), joined("ann"), joined("bo"), joined("cy"))
    (held, lost, rival) = (log(agent, black_bag), lose(bo, black_bag), lose(cy, black_bag))
    agent.send(approving(held, lost))
    code = code_of(bo, lost)
    for other in [agent, cy] {
      for id in [held, lost] {
        expect other.send(Server.collection.new_code(id)) fails e and e.kind is :not_found
      }
    }

    expect cy.send(Server.collection.new_code(rival)) fails e
      and e.message.contains("no bag for you")
    agent.send(approving(hold(ann, black_bag), rival))
    expect cy.send(Server.collection.new_code(rival)) fails e
      and e.message.contains("no bag for you")
    expect code_of(bo, lost) == code and cy.send(Server.my_bags.one(rival)).pickup is none
  })
}

test "codes are drawn from all million" {
  codes = List.filled(200, 0).map(_ => draw_code())
  expect Set.of(codes).size > 190 and Set.of(codes.map(code => code / 100_000)).size == 10
}

// Logs a bag and approves the traveler as its owner. Returns the held bag's id and the lost bag's.
fn awaiting(agent: TestClient, owner: TestClient) -> (Text, Text) {
  (held, lost) = (log(agent, black_bag), lose(owner, black_bag))
  agent.send(approving(held, lost))
  (held, lost)
}

fn type_code(agent: TestClient, held_id: Str, code: Str) -> Attempt {
  agent.send(Server.collection.give_out(held_id, code))
}

fn tries_left(agent: TestClient, held_id: Str) -> Int? {
  agent.send(Server.review.report(held_id)).custody?.tries_left
}

test "a code is six digits, with any spaces" {
  expect read_code(each("012345", "012 345", " 0 1 2 3 4 5 ")) == 12_345
  expect read_code(
    each("", "      ", "12345", "1234567", "abcdef", "+12345", "-12345", "123-456", "١٢٣")
  ) is none
}

test "one agent takes a bag in, and another gives it out on its owner's code" with test_tabs {
  play(() => {
    ((ed, _), (flo, _), ann) = (invited("ed", :staff), invited("flo", :staff), joined("ann"))
    (held, lost) = awaiting(ed, ann)
    code = code_of(ann, lost)
    wait(2h)
    tab = flo.open_tab("/desk/{held}")
    tab.type("The owner's code", "{code[..3]} {code[3..]}")
    tab.click("Give it out")
    expect tab.is_visible("That code is right. Give the bag to its owner.")
    expect tab.texts(css(".custody strong")) == ["A3"]
    expect tab.texts(css(".receipts li"))
      == ["Taken in by ed · Mar 1, 2027, 9:00 AM", "Given out by flo · Mar 1, 2027, 11:00 AM"]
    expect [held, lost].all(id => flo.send(Server.review.report(id)).stage is :returned)
    expect ann.send(Server.my_bags.one(lost)).pickup is none
    expect ann.send(Server.collection.new_code(lost)) fails e
      and e.message.contains("already ended")
    tab.click("Desk")
    expect tab.is_visible("No bags are at the desk.")
    expect tab.texts(css(".stats dd")) == ["0", "0", "0", "1"]
  })
}

test "an owner's report links to where their code goes, just while their bag awaits collection"
    with test_tabs {
  play(() => {
    (agent, bo, link) = (signed_in("admin"), joined("bo"), "Give the bag out")
    (held, lost) = (hold(joined("ann"), black_bag), lose(bo, black_bag))
    tab = agent.open_tab("/desk/{lost}")
    expect not tab.is_visible(link)
    agent.send(approving(held, lost))
    tab.reload()
    expect not tab.is_visible(link)

    agent.send(handing_in(held))
    tab.reload()
    tab.click(link)
    expect tab.address() == "/desk/{held}" and not tab.is_visible(link)
    tab.type("The owner's code", code_of(bo, lost))
    tab.click("Give it out")
    tab.visit("/desk/{lost}")
    expect tab.is_visible("Back home") and not tab.is_visible(link)
  })
}

test "what isn't six digits isn't a try, and nor is a wrong code that's sent again" with test_tabs {
  play(() => {
    (agent, bo) = (signed_in("admin"), joined("bo"))
    (held, lost) = awaiting(agent, bo)
    (tab, code) = (agent.open_tab("/desk/{held}"), code_of(bo, lost))
    for typed in ["12345", "abcdef"] {
      tab.type("The owner's code", typed)
      tab.click("Give it out")
      expect tab.texts(css(".field-error")) == ["Enter the code's six digits."]
    }

    for n, left in ["4 tries left", "3 tries left", "2 tries left", "1 try left"] {
      tab.type("The owner's code", wrong_code(code, n + 1))
      tab.set_network(if n == 0 { :lost_reply(1) } else { :ok })
      tab.click("Give it out")
      expect becomes_true(45s, () => tab.is_visible(left) and tab.value("The owner's code") == "")
      expect tab.has_text(css(".toasts"), "That code is wrong.")
    }

    expect stages(bo) == [:awaiting_collection]
    expect type_code(agent, held, code) is :given_out and stages(bo) == [:returned]
  })
}

test "five wrong tries lock a code, even across a restart, until its owner gets a new one"
    with test_tabs {
  play(() => {
    ((ed, _), (flo, _), bo) = (invited("ed", :staff), invited("flo", :staff), joined("bo"))
    (held, lost) = awaiting(ed, bo)
    code = code_of(bo, lost)
    for n in 1..=3 { expect type_code(ed, held, wrong_code(code, n)) is :wrong }
    kill()
    start([])
    for n in 4..=5 { expect type_code(flo, held, wrong_code(code, n)) is :wrong }
    expect type_code(flo, held, code) fails e and e.message.contains("locked")

    (tab, desk_tab) = (bo.open_tab("/"), ed.open_tab("/desk/{held}"))
    for screen in [tab, desk_tab] { expect screen.has_text(css(".alert"), "This code is locked") }
    tab.click("Get a new code")
    expect tab.count(css(".alert")) == 0
    expect becomes_true(10s, () => desk_tab.is_visible("5 tries left"))
    expect type_code(ed, held, code) is :wrong
    expect type_code(ed, held, code_of(bo, lost)) is :given_out and stages(bo) == [:returned]
  })
}

type CallingOff = disabled | by_agent | by_owner

test "a code dies however its approval is called off, and the bag stays at the desk" {
  play(() => {
    (agent, (bo, bo_id), cy) = (signed_in("admin"), invited("bo"), joined("cy"))
    ((held, lost), rival) = (awaiting(agent, bo), lose(cy, black_bag))
    dead_code = code_of(bo, lost)
    match each(CallingOff.disabled, :by_agent, :by_owner) {
      :disabled => agent.send(Server.people.set_disabled(bo_id, true))
      :by_agent => agent.send(calling_off(agent, held))
      :by_owner => bo.send(rejecting(bo, lost))
    }

    expect agent.send(Server.desk.overview()).at_desk.map(it => it.stage) == [:suggested]
    expect type_code(agent, held, dead_code) fails e and e.message.contains("no approved owner")
    agent.send(approving(held, rival))
    expect type_code(agent, held, dead_code) is :wrong
    expect type_code(agent, held, code_of(cy, rival)) is :given_out and stages(cy) == [:returned]
  })
}

test "an owner who is approved again gets a new code, with five tries" {
  play(() => {
    (agent, bo) = (signed_in("admin"), joined("bo"))
    (held, lost) = awaiting(agent, bo)
    first_code = code_of(bo, lost)
    expect type_code(agent, held, wrong_code(first_code)) is :wrong
    agent.send(calling_off(agent, held))
    agent.send(reconsidering(agent, held, lost))
    agent.send(approving(held, lost))
    expect tries_left(agent, held) == 5 and type_code(agent, held, first_code) is :wrong
  })
}

test "a code is only good for its own bag, and only from an agent who may work the desk" {
  play(() => {
    (agent, (bo, bo_id), cy) = (signed_in("admin"), invited("bo"), joined("cy"))
    ((bos, lost), (cys, _)) = (awaiting(agent, bo), awaiting(agent, cy))
    code = code_of(bo, lost)
    expect type_code(agent, cys, code) is :wrong
    expect type_code(agent, lost, code) fails e and e.message == "That bag isn't at the desk."
    expect type_code(bo, bos, code) fails e and e.kind is :forbidden
    promote_in_earlier_release(bo_id)
    expect type_code(bo, bos, code) fails e and e.kind is :forbidden
    expect (tries_left(agent, bos), tries_left(agent, cys)) == (5, 4)
  })
}

test "of two agents who type the right code at once, one gives the bag out" {
  play(() => {
    (agents, bo) = (["ed", "flo"].map(name => invited(name, :staff).0), joined("bo"))
    (held, lost) = awaiting(agents[0], bo)
    typing = Server.collection.give_out(held, code_of(bo, lost))
    simulate(only: [], () => {
      replies = tasks.map_index(2, i => agents[i].post_call(typing))
      winner =
        replies.find_where(reply => reply.contains("given_out")) else panic("nobody gave it out")
      expect replies[1 - winner].contains("That report has already ended.")
      expect agents[0].send(Server.review.report(held)).custody?.given_out?.agent
        == ["ed", "flo"][winner]
    })
  })
}

test "agents who guess at once get five tries between them" {
  play(() => {
    (agent, bo) = (signed_in("admin"), joined("bo"))
    (held, lost) = awaiting(agent, bo)
    code = code_of(bo, lost)
    simulate(only: [], () => {
      replies = tasks.map_index(
        8,
        i => agent.post_call(Server.collection.give_out(held, wrong_code(code, i + 1))),
      )
      expect replies.count(reply => reply.status() == 200) == 5
      expect replies.count(reply => reply.contains("locked")) == 3
    })
  })
}
