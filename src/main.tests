// Scenes run the real main on a simulated network, disk and clock.
import test_tabs { BrowserTab, css, open_tab }
import server/scenarios { TestClient, becomes_true }
import ../share/bags { Bag }
import ./account { join_by_form, joined, sign_in_by_form, signed_in }
import ./helpers { approving, black_bag, hold, log, lose, red_bag }

// Starts the server and runs a scene.
pub fn play(scene: fn()) {
  settings: [Str] = [
    "ADMIN_EMAIL=admin@example.com",
    "ADMIN_PASSWORD=a-password",
    "SMTP={scenarios.mail_relay_address("smtp")}",
    "MAIL_FROM=app@example.com",
    "SITE_URL=https://app.example",
  ]

  scenarios.run(main, settings: settings, scene)
}

// Ann has Bo's bag and has been introduced to him. He may have hers. Returns the id of Bo's report
// of that bag.
fn half_settled_swap(ann: TestClient, bo: TestClient) -> Text {
  long_word = "Donaudampfschifffahrt".repeat(8)
  signed_in("admin").send(approving(hold(ann, black_bag), lose(bo, black_bag)))
  _ = lose(ann, red_bag, "{long_word}")
  hold(bo, red_bag, "{long_word}")
}

// Joins, and begins the report that both of README.md's travelers file.
fn join_and_begin_report(tab: BrowserTab, name: Str) {
  join_by_form(tab, name)
  tab.click("Report a bag")
  tab.type("Flight number", "BA117")
}

fn send_report(tab: BrowserTab, description: Str) {
  tab.click("Black")
  tab.click(css("input[value=medium]"))
  tab.type(css("textarea"), description)
  tab.click("Send report")
}

test "README.md's example gets Bo's bag back to him" with scenarios, test_tabs {
  play(() => {
    tab = open_tab("/")
    join_and_begin_report(tab, "Ann")
    tab.click("My bag is missing")
    tab.click("I took a bag that isn't mine")
    send_report(tab, "A panda sticker")
    tab.click("Sign out")

    join_and_begin_report(tab, "Bo")
    send_report(tab, "Panda stickers")
    expect tab.is_visible("1 possible match")
    tab.click("Sign out")

    sign_in_by_form(tab, "admin", "a-password")
    tab.click("Medium black bag · BA 117")
    expect tab.texts(css("mark")) == ["panda", "sticker", "Panda", "stickers"]
    tab.click(css("button", text: "Introduce them"))
    tab.click("Yes, introduce them")
    tab.click("Sign out")

    sign_in_by_form(tab, "bo", "a-password")
    expect tab.is_visible("Ann has your bag")
      and tab.texts(css(".partner a")) == ["Ann@example.com"]
    tab.click("I have my bag back")
    tab.click("Yes, it's back")
    expect tab.texts(css(".ended .badge")) == ["Back home"]
  })
}

test "three travelers sort out a three-way mix-up, from first report to last bag"
    with scenarios, test_tabs {
  play(() => {
    (names, colors) = (["ann", "bo", "cy"], ["Red", "Blue", "Green"])
    tabs = names.map(name => joined(name).open_tab("/report"))
    for i, tab in tabs {
      tab.type("Flight number", "BA117")
      tab.click("I took a bag that isn't mine")
      for (side, color) in [("lost", colors[i]), ("held", colors[(i + 1) % 3])] {
        tab.click(css(".{side} label", text: color))
        tab.click(css(".{side} input[value=medium]"))
        tab.type(css(".{side} textarea"), "A ribbon")
      }

      tab.click("Send report")
    }

    desk = signed_in("admin").open_tab("/desk")
    for i, holder in names {
      owner = names[(i + 1) % 3]
      desk.click("{holder} may have {owner}'s bag")
      desk.click("Introduce {holder} and {owner}")
      desk.click("Yes, introduce them")
    }

    for i, tab in tabs {
      expect becomes_true(10s, () => tab.texts(css(".tally")) == ["{i} of 3 bags back home"])
      holder = names[(i + 2) % 3]
      expect becomes_true(10s, () => tab.texts(css(".lost .partner a")) == ["{holder}@example.com"])
      tab.click("I have my bag back")
      tab.click("Yes, it's back")
    }

    desk.click("Desk")
    expect desk.texts(css(".stats dd")) == ["0", "0", "0", "3"]
  })
}

test "each screen fits a phone, even with long names and words" with scenarios, test_tabs {
  set_time_limit(2m)
  play(() => {
    ann = joined("Annabella-Featherstonehaugh-Cholmondeley")
    held = half_settled_swap(ann, joined("bo"))
    (logged, lost) = (
      log(signed_in("admin"), red_bag, shelf: "WWWWWWWWWWWWWWWWWWWWWWWWWWWWWWWWWWWWWWWW"),
      lose(ann, red_bag),
    )
    signed_in("admin").send(approving(logged, lost, red_bag))
    near_miss = log(signed_in("admin"), Bag { ..red_bag, color: :gray })
    (traveler, agent) = (ann.open_tab("/"), signed_in("admin").open_tab("/desk"))
    screens = [
      (copy traveler, "/"),
      (traveler, "/report"),
      (copy agent, "/desk"),
      (copy agent, "/reports"),
      (copy agent, "/people"),
      (copy agent, "/log"),
      (copy agent, "/desk/{logged}"),
      (copy agent, "/desk/{lost}"),
      (copy agent, "/desk/{near_miss}"),
      (agent, "/desk/{held}"),
    ]
    for (tab, address) in screens {
      tab.resize(360, 740)
      tab.visit(address)
      expect not tab.overflows_horizontally(css("html"))
    }
  })
}

test "no random clicking breaks a page" with scenarios, test_tabs {
  set_time_limit(2m)
  play(() => {
    ann = joined("ann")
    _ = half_settled_swap(ann, joined("bo"))
    signed_in("admin")
      .send(approving(log(signed_in("admin"), red_bag), lose(ann, red_bag), red_bag))
    _ = log(signed_in("admin"), Bag { ..red_bag, color: :gray })
    person = if each(true, false) { ann } else { signed_in("admin") }
    person.open_tab("/").run_random_steps(40)
  })
}
