import test_tabs { css }
import extra/data_table { Query }
import server/scenarios { TestClient, wait }
import ../share/bags { Bag }
import ./account { joined, signed_in }
import ./helpers { black_bag, blue_bag, flight, hold, lose, red_bag, withdrawing }
import ./main { play }

with scenarios

test "the desk searches, filters and sorts all the reports" with test_tabs {
  play(() => {
    tab = signed_in("admin").open_tab("/reports")
    expect tab.is_visible("Nobody has reported a bag yet.")

    (ann, bo, cy) = (joined("ann"), joined("bo"), joined("cy"))
    _ = (
      lose(bo, black_bag),
      hold(cy, black_bag),
      lose(ann, Bag { ..red_bag, flight: flight("LH40") }),
    )
    bo.send(withdrawing(hold(bo, red_bag), red_bag))
    tab.reload()
    travelers = css("tbody td:nth-child(3)")
    expect tab.texts(travelers) == ["bo", "ann", "cy", "bo"]
    expect tab.texts(css("tbody .eyebrow")) == ["Held", "Lost", "Held", "Lost"]
    expect tab.texts(css("tbody .badge"))
      == ["Withdrawn", "No match yet", "Possible match", "Possible match"]

    tab.type(css("input[type=search]"), each("lh40", "LH 40", "LH0040", "lh-40", "red ann"))
    wait(1s)
    expect tab.texts(travelers) == ["ann"]
    tab.visit("/reports?filter=side:held,stage:suggested")
    expect tab.texts(travelers) == ["cy"]
    tab.visit("/reports?sort=traveler&page_size=3")
    expect tab.texts(travelers) == ["ann", "bo", "bo"]
    tab.click("Medium black bag")
    expect tab.is_visible("Lost by bo")
  })
}

test "bags are sorted by color and then size, and flights by their number" with test_tabs {
  play(() => {
    ann = joined("ann")
    _ = lose(ann, Bag { ..blue_bag, size: :small, flight: flight("LH40") })
    _ = lose(ann, Bag { ..red_bag, flight: flight("AF9") })
    _ = lose(ann, Bag { ..red_bag, size: :small })
    (tab, bags) = (signed_in("admin").open_tab("/reports"), css("tbody a"))
    tab.click(css("th button", text: "Bag"))
    expect tab.texts(bags) == ["Small red bag", "Large red bag", "Small blue bag"]
    tab.click(css("th button", text: "Bag"))
    expect tab.texts(bags) == ["Small blue bag", "Large red bag", "Small red bag"]
    tab.click(css("th button", text: "Flight"))
    expect tab.texts(bags) == ["Large red bag", "Small red bag", "Small blue bag"]
  })
}

type Digits = Int where 1 <= it <= 9_999

test "a flight is found by each way of writing it that a report's form takes" (number: Digits) {
  set_time_limit(2m)
  airline = each("BA", "u2", "Ezy")
  play(() => {
    (agent, ann) = (signed_in("admin"), joined("ann"))
    id = lose(ann, Bag { ..black_bag, flight: flight("{airline}{number}") })
    _ = lose(ann, Bag { ..black_bag, flight: flight("ZZ{number}") })
    for gap in ["", " ", "-", " - "] {
      for width in [1, 4] {
        typed = "{airline}{gap}{number.zero_pad(width)}"
        expect found_ids(agent, typed) == [copy id]
        expect found_ids(agent, "black bag {typed}") == [copy id]
        expect found_ids(agent, "{typed} red").is_empty()
      }
    }
  })
}

fn found_ids(agent: TestClient, search: Str) -> List<Text> {
  agent.send(Server.ledger.page(Query { search })).rows.map(line => line.id)
}
