import test_tabs { css }
import server/scenarios { becomes_true, checkpoint, wait }
import ./account { joined, signed_in }
import ./helpers { approving, black_bag, code_of, confirming, hold, log, lose, stages }
import ./main { play }
import ./my_bags
import ./news { mailed }

with scenarios

test "an approved owner is mailed, and their page has a code in place of a way to confirm"
    with test_tabs {
  play(() => {
    (agent, bo) = (signed_in("admin"), joined("bo"))
    (held, lost) = (log(agent, black_bag, "A panda", "Shelf A3"), lose(bo, black_bag))
    (desk_tab, since) = (agent.open_tab("/desk/{held}"), checkpoint())
    desk_tab.click("Approve bo as the owner")
    desk_tab.click("Yes, approve them")
    desk_tab.click("Desk")
    expect desk_tab.texts(css(".handovers li small")) == ["It's at the desk, for bo to collect."]

    (tab, code) = (bo.open_tab("/"), code_of(bo, lost))
    expect tab.texts(css(".news strong")) == ["Your bag is at the luggage desk"]
    expect tab.texts(css(".code")) == [code]
      and code.size == 6
      and code.bytes.all(it => it.is_digit())
    expect tab.texts(css(".report button"))
      == ["Get a new code", "It isn't my bag", "Add more detail"]
    expect not tab.screen().contains("A3") and not tab.screen().contains("panda")
    expect bo.send(confirming(bo, lost)) fails e and e.message.contains("Give your code")

    tab.click("Get a new code")
    expect code_of(bo, lost) != code and tab.texts(css(".code")) == [code_of(bo, lost)]
    expect mailed("bo", since) == ["Your bag is at the luggage desk."]
    expect since.outgoing_calls("MAIL bo@example.com")[0].body
        .lines()
        .filter(line => not line.is_blank())
      == [
        "Your bag is at the luggage desk.",
        "This is about the medium black bag from BA 117. Sign in to see more:",
        "https://app.example",
      ]

    tab.click("It isn't my bag")
    tab.click("Yes, it isn't mine")
    expect tab.count(css(".code")) == 0 and stages(bo) == [:unmatched]
  })
}

test "only the approved owner of a bag at the desk can get a new code" {
  play(() => {
    (agent, ann, bo, cy) = (signed_in("admin"), joined("ann"), joined("bo"), joined("cy"))
    (held, lost, rival) = (log(agent, black_bag), lose(bo, black_bag), lose(cy, black_bag))
    agent.send(approving(held, lost))
    code = code_of(bo, lost)
    for other in [agent, cy] {
      for id in [held, lost] {
        expect other.send(Server.collection.new_code(id)) fails e and e.kind is :not_found
      }
    }

    expect cy.send(Server.collection.new_code(rival)) fails e
      and e.message.contains("no bag for you")
    agent.send(approving(hold(ann, black_bag), rival))
    expect cy.send(Server.collection.new_code(rival)) fails e
      and e.message.contains("no bag for you")
    expect code_of(bo, lost) == code and cy.send(Server.my_bags.one(rival)).pickup is none
  })
}

test "codes are drawn from all million" {
  codes = List.filled(200, 0).map(_ => draw_code())
  expect Set.of(codes).size > 190 and Set.of(codes.map(code => code / 100_000)).size == 10
}
