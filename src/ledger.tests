import test_tabs { css }
import server/scenarios { wait }
import ../share/bags { Bag }
import ./account { joined, signed_in }
import ./helpers { black_bag, flight, hold, lose, red_bag, withdrawing }
import ./main { play }

with scenarios

test "the desk searches, filters and sorts all the reports" with test_tabs {
  play(() => {
    tab = signed_in("admin").open_tab("/reports")
    expect tab.is_visible("Nobody has reported a bag yet.")

    (ann, bo, cy) = (joined("ann"), joined("bo"), joined("cy"))
    _ = (
      lose(bo, black_bag),
      hold(cy, black_bag),
      lose(ann, Bag { ..red_bag, flight: flight("LH40") }),
    )
    bo.send(withdrawing(hold(bo, red_bag), red_bag))
    tab.reload()
    travelers = css("tbody td:nth-child(3)")
    expect tab.texts(travelers) == ["bo", "ann", "cy", "bo"]
    expect tab.texts(css("tbody .eyebrow")) == ["Held", "Lost", "Held", "Lost"]
    expect tab.texts(css("tbody .badge"))
      == ["Withdrawn", "No match yet", "Possible match", "Possible match"]

    tab.type(css("input[type=search]"), each("lh40", "LH 40", "LH0040", "lh-40", "red ann"))
    wait(1s)
    expect tab.texts(travelers) == ["ann"]
    tab.visit("/reports?filter=side:held,stage:suggested")
    expect tab.texts(travelers) == ["cy"]
    tab.visit("/reports?sort=traveler&page_size=3")
    expect tab.texts(travelers) == ["ann", "bo", "bo"]
    tab.click("Medium black bag")
    expect tab.is_visible("Lost by bo")
  })
}
