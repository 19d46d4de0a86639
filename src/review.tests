import calls
import test_tabs { css }
import extra/data_table { Query }
import server/scenarios { wait }
import ./account { joined, signed_in }
import ./descriptions { EntryText }
import ./desk
import ./earlier_data { promote_in_earlier_release }
import ./helpers {
  black_bag, correcting, handing_in, hold, log, lose, red_bag, ruling_out, stages, withdrawing,
  yesterdays_bag,
}
import ./main { play }
import ./people { invited }
import ./ledger
import ./desk_bags

with scenarios

test "an agent reads the holder's detail beside each claim, with the closest first" with test_tabs {
  play(() => {
    _ = hold(joined("ann"), black_bag, "A green ribbon and a panda sticker")
    _ = lose(joined("bo"), black_bag, "A dented corner")
    _ = lose(joined("cy"), black_bag, "Panda stickers, green bow")
    tab = signed_in("admin").open_tab("/desk")
    tab.click("Medium black bag · BA 117")
    expect tab.texts(css(".suggested .lost .author a")) == ["cy", "bo"]
    expect tab.texts(css(".suggested .lost blockquote"))
      == ["Panda stickers, green bow", "A dented corner"]
    expect tab.texts(css(".suggested .held mark")) == ["green", "panda", "sticker"]
    expect tab.texts(css(".suggested footer p")) == ["3 words in common", "0 words in common"]
  })
}

test "a claimant who withdraws and guesses again leaves both guesses" with test_tabs {
  play(() => {
    (held, bo) = (hold(joined("ann"), black_bag), joined("bo"))
    bo.send(withdrawing(lose(bo, black_bag, "A red strap"), black_bag))
    _ = (lose(bo, black_bag, "A ribbon"), hold(bo, red_bag))
    tab = signed_in("admin").open_tab("/desk/{held}")
    expect tab.texts(css(".others a")) == ["lost bag 1"]
    tab.click("lost bag 1")
    expect tab.texts(css("blockquote")) == ["A red strap"] and tab.is_visible("Withdrawn")
  })
}

test "a claimant who corrects their way to a bag leaves each bag that they tried" with test_tabs {
  play(() => {
    (held, bo) = (hold(joined("ann"), black_bag), joined("bo"))
    lost = lose(bo, red_bag)
    for (was, now) in [(red_bag, yesterdays_bag), (yesterdays_bag, black_bag)] {
      _ = bo.send(correcting(lost, was, now))
    }

    tab = signed_in("admin").open_tab("/desk/{held}")
    expect tab.texts(css(".lost .corrections li"))
      == ["Large red bag · BA 117 · Mar 1", "Medium black bag · BA 117 · Feb 28"]
    expect tab.count(css(".held .corrections")) == 0
  })
}

test "a claimant can't open the comparison, even if an earlier release made them an agent" {
  play(() => {
    (ann, (bo, bo_id)) = (joined("ann"), invited("bo"))
    (held, unrelated, lost) = (hold(ann, black_bag), hold(ann, yesterdays_bag), lose(bo, black_bag))
    expect bo.send(Server.review.report(held)) fails e and e.kind is :forbidden

    promote_in_earlier_release(bo_id)
    for id in [held, unrelated] {
      expect bo.send(Server.review.report(id)) fails e and e.message.contains("can't work the desk")
    }

    expect bo.send(Server.desk.overview()) fails e and e.kind is :forbidden
    expect bo.send(Server.ledger.page(Query {})) fails e and e.kind is :forbidden

    // Nor can he move his claim, or get to the desk by withdrawing it.
    moving = correcting(lost, black_bag, yesterdays_bag)
    expect bo.send(moving) fails e and e.kind is :forbidden
    bo.send(withdrawing(lost, black_bag))
    expect bo.send(Server.review.report(held)) fails e and e.kind is :forbidden
  })
}

test "a claimant who was made an agent can't read the detail once either day is corrected" {
  play(() => {
    (ann, (bo, bo_id)) = (joined("ann"), invited("bo"))
    (held, lost) = (hold(ann, black_bag, "A panda"), lose(bo, black_bag))
    (traveler, id) = if each(true, false) { (copy bo, lost) } else { (ann, copy held) }
    _ = traveler.send(correcting(id, black_bag, yesterdays_bag))
    promote_in_earlier_release(bo_id)
    expect bo.send(Server.review.report(held)) fails e and e.kind is :forbidden
  })
}

test "a claimant who was made an agent can't read a bag that a correction later matches" {
  play(() => {
    (ann, (bo, bo_id)) = (joined("ann"), invited("bo"))
    (held, _) = (hold(ann, yesterdays_bag, "A panda"), lose(bo, black_bag))
    promote_in_earlier_release(bo_id)
    reply = bo.post_call(Server.review.report(held))
    _ = ann.send(correcting(held, yesterdays_bag, black_bag))
    expect stages(bo) == [:suggested] and not reply.contains("panda")
  })
}

test "a ruling stays on both screens through a correction, and can still be reconsidered"
    with test_tabs {
  is_withdrawn = each(true, false)
  play(() => {
    ((ed, _), cy) = (invited("ed", :staff), joined("cy"))
    (held, first_claim) = (log(ed, black_bag), lose(cy, black_bag, "A strap"))
    ed.send(ruling_out(held, first_claim))
    expect ed.open_tab("/desk/{held}").count(css(".ruled-out .bag-now")) == 0
    _ = cy.send(correcting(first_claim, black_bag, red_bag))
    _ = lose(cy, black_bag, "A panda")
    if is_withdrawn { cy.send(withdrawing(first_claim, red_bag)) }

    tabs = [held, first_claim].map(id => ed.open_tab("/desk/{id}"))
    expect tabs[0].texts(css(".suggested .lost blockquote")) == ["A panda"]
    for tab in tabs {
      expect tab.is_visible("Ruled out") and tab.has_text(css(".ruled-out"), "Ruled out by ed")
      expect tab.texts(css(".ruled-out .lost blockquote")) == ["A strap"]
      expect tab.texts(css(".ruled-out .bag-now")) == [
        "It's now a medium black bag · BA 117 · Mar 1",
        "It's now a large red bag · BA 117 · Mar 1",
      ]
    }

    if is_withdrawn { return }
    tabs[each(0, 1)].click("Reconsider")
    wait(3s)
    expect tabs.all(tab => tab.count(css(".ruled-out")) == 0)
    expect tabs[0].texts(css(".suggested .lost blockquote")) == ["A panda"]
  })
}

// ## Long descriptions

test "the desk's entries come after the traveler's among the 200 words that count" with test_tabs {
  (own_count, shared): (Int, List<Text>) = each((199, ["Panda"]), (200, []))
  play(() => {
    agent = signed_in("admin")
    held = hold(joined("ann"), black_bag, List.filled(own_count, "a").join(" "))
    agent.send(handing_in(held))
    agent.send(Server.desk_bags.add_detail(held, "Panda sticker"))
    _ = lose(joined("bo"), black_bag, "Panda sticker")
    tab = agent.open_tab("/desk/{held}")
    expect tab.texts(css(".suggested footer p"))
      == [if shared.is_empty() { "0 words in common" } else { "1 word in common" }]
    for side in ["held", "lost"] { expect tab.texts(css(".suggested .{side} mark")) == shared }
    expect tab.texts(css(".suggested .by-desk blockquote")) == ["Panda sticker"]
  })
}

table Alphabet | first_letter: Int {
  latin        | 0x61
  chinese      | 0x4E00
  rare_chinese | 0x20000
}

table Gap | text: Str {
  space   | " "
  hyphen  | "-"
  emoji   | "🧳"
}

type WordSize = Int where 1 <= it <= 30

// All that the limits allow, in words that begin to repeat after `variety` of them.
fn full_description(
  alphabet: Alphabet,
  word_size: WordSize,
  variety: Int,
  gap: Gap,
) -> List<EntryText> {
  words_each = 500 / (word_size + 1)
  List.filled_by(10, entry => {
    words = List.filled_by(
      words_each,
      n => nth_word((entry * words_each + n) % variety, alphabet, word_size),
    )
    EntryText.of(words.join(gap.text)) else never
  })
}

fn nth_word(n: Int, alphabet: Alphabet, word_size: Int) -> Text {
  letter_count = if alphabet is :latin { 26 } else { 2_500 }
  var word = "", rest = n
  for _ in 0..word_size {
    word.push_char(Char.of(alphabet.first_letter + rest % letter_count) else never)
    rest /= letter_count
  }

  word
}

// Each link in a day's drawings costs as much as its count, and a screen has 100 comparisons.
test "however a description is written, little of it is counted, and its marks take little room" (
  alphabet: Alphabet,
  word_size: WordSize,
  is_varied: Bool,
  gap: Gap,
) {
  entries = full_description(alphabet, word_size, if is_varied { 2_500 } else { 1 }, gap)
  play(() => {
    (agent, ann, bo) = (signed_in("admin"), joined("ann"), joined("bo"))
    (held, lost) = (hold(ann, black_bag, entries[0]), lose(bo, black_bag, entries[0]))
    for entry in entries[1..] {
      ann.send(Server.descriptions.add(held, entry))
      bo.send(Server.descriptions.add(lost, entry))
    }

    expect agent.send(Server.review.report(held)).suggested[0].shared_count <= 200

    // It has the held bag's description by itself, and then the two side by side.
    room = 3 * entries.sum(it => it.size) + 6_000
    expect agent.post_call(Server.review.report(held)).body.size < room
  })
}
