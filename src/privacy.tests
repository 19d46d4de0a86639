// Each test plays a whole story twice on the real server, changing only a secret, and fails if an
// outsider is sent anything different. Unlike the proofs, these cover the mutations too.
import calls { Edit, ExportCall, Seen }
import server/scenarios { Reply, TestClient, anonymous, checkpoint }
import server/two_worlds
import ../share/bags { Bag, Side }
import ./account { joined, mailed_code, signed_in }
import ./collection
import ./contacts { Reach }
import ./decisions { Pairing }
import ./descriptions
import ./desk_bags { FoundBag, Shelf }
import ./handover { Handover }
import ./helpers {
  approving, as_filed, black_bag, blue_bag, calling_off, closing, code_of, confirming, correcting,
  correcting_at_desk, flight, green_bag, guessing_near_miss, handing_in, hold, holding_of, lose,
  loss_of, reconsidering, red_bag, rejecting, ruling_out, seen_pair, shown_pair, stages,
  withdrawing,
}
import ./main { play }
import ./people
import ./reports
import ./reset

with scenarios

// Reads all that a traveler can, and draws a refusal from each mutation about a match. A traveler
// is never told the other report's id, but here they've guessed it.
fn pry(outsider: TestClient, held_id: Str, lost_id: Str) {
  _ = (outsider.send(Server.my_bags.list()), outsider.send(Server.mix_ups.mine()))
  decided = Seen.of(Pairing { ..seen_pair(held_id, lost_id).value, decided_at: Moment.epoch() })
  expect outsider.send(approving(held_id, lost_id)) fails _
  expect outsider.send(ruling_out(held_id, lost_id)) fails _
  expect outsider.send(Server.decisions.call_off(decided)) fails _
  expect outsider.send(Server.decisions.reconsider(decided)) fails _
  for id in [held_id, lost_id] {
    _ = (outsider.post_call(Server.my_bags.one(id)), outsider.post_call(Server.review.report(id)))

    // These are out of date, so even the report's own traveler is refused.
    handover = Seen.of(Handover { lost_id: id, introduced_at: Moment.epoch() })
    expect outsider.send(Server.handover.confirm(handover)) fails _
    expect outsider.send(Server.handover.reject(handover)) fails _
    expect outsider.send(correcting(id, red_bag, blue_bag)) fails _
    expect outsider.send(withdrawing(id, red_bag)) fails _
    _ = outsider.post_call(Server.collection.new_code(id))
  }

  found = FoundBag { bag: black_bag, detail: "Initials BT", shelf: "A3" }
  for reply in [
    outsider.post_call(Server.desk_bags.log(found)),
    outsider.post_call(handing_in(held_id)),
    outsider.post_call(Server.desk_bags.change_shelf(held_id, Edit.of("A3", "B7"))),
    outsider.post_call(correcting_at_desk(held_id, black_bag, red_bag)),
    outsider.post_call(Server.desk_bags.add_detail(held_id, "Initials BT")),
    outsider.post_call(Server.collection.give_out(held_id, "000000")),
    outsider.post_call(
      guessing_near_miss(as_filed(held_id, black_bag), as_filed(lost_id, blue_bag))
    ),
  ] {
    expect reply.status() == 403
  }
}

fn newest_id(traveler: TestClient) -> Text {
  copy (traveler.send(Server.my_bags.list()).last() else panic("no reports")).id
}

test "a holder's detail stays secret from a claimant, through all that can happen to a match" {
  set_time_limit(10m)
  play_match(:held, each(false, true))
}

test "a claimant's description stays secret from a holder, through all that can happen to a match" {
  set_time_limit(10m)
  play_match(:lost, each(false, true))
}

// Ann has Bo's bag. The outsider's words fit the secret in one world, and those of their rival Cy
// do in the other, so the desk draws a different mix-up in each. The secret is either the first
// entry of a description, or an answer to the desk's request for more.
fn play_match(secret_side: Side, is_added_later: Bool) {
  two_worlds.run(play, worlds => {
    (agent, ann, bo, cy) = (signed_in("admin"), joined("ann"), joined("bo"), joined("cy"))
    (author, outsider) = if secret_side is :held { (ann, bo) } else { (bo, ann) }
    _ = (hold(bo, red_bag), lose(ann, red_bag))
    (guess_id, rival_id) = if secret_side is :held {
      (lose(bo, black_bag, "A green ribbon"), lose(cy, black_bag, "Panda stickers"))
    } else {
      (hold(ann, black_bag, "A green ribbon"), hold(cy, black_bag, "Panda stickers"))
    }

    if is_added_later {
      _ = author.send(filing(secret_side, "It's plain"))
      agent.send(Server.descriptions.ask_for_more(newest_id(author)))
    }

    _ = worlds.secretly_either(
      owner: author,
      outsiders: [outsider],
      () => describe(author, secret_side, is_added_later, "A green ribbon"),
      () => describe(author, secret_side, is_added_later, "Two big panda stickers"),
    )

    secret_id = newest_id(author)
    (held, lost) = if secret_side is :held { (secret_id, guess_id) } else { (guess_id, secret_id) }
    second_guess = outsider.send(filing(if secret_side is :held { :lost } else { :held }, "Pandas"))
    outsider.send(withdrawing(second_guess[0], black_bag))
    for turn in Turn.all {
      take_turn(turn, agent, bo, held, lost)
      pry(outsider, held, lost)

      // In one world, these are the secret's very words.
      guess = outsider.post_call(Server.descriptions.add(guess_id, "A green ribbon"))
      expect guess.status() == if turn is :returned { 400 } else { 200 }
      if turn is :asked_for_more {
        outsider.send(Server.descriptions.add(guess_id, "Two of them"))
      }
    }

    agent.send(closing(rival_id))
    expect stages(outsider) == [:suggested, :returned, :withdrawn] and stages(cy) == [:closed]
  })
}

test "a traveler who guesses another's very words is sent just what a wrong guess gets" {
  set_time_limit(10m)
  (secret_side, guess_side): (Side, Side) = each((:held, :lost), (:lost, :held))
  two_worlds.run(play, worlds => {
    (ann, bo) = (joined("ann"), joined("bo"))
    _ = worlds.secretly_either(
      owner: ann,
      outsiders: [bo],
      () => ann.post_call(filing(secret_side, "Green ribbon")),
      () => ann.post_call(filing(secret_side, "Yellow strap")),
    )

    first = bo.send(filing(guess_side, "Plain"))[0]
    bo.send(Server.descriptions.add(first, "Red ribbon"))
    bo.send(Server.descriptions.add(first, "Green ribbon"))
    second = bo.send(filing(guess_side, "Green ribbon"))[0]
    expect bo.send(Server.my_bags.list()).map(it => (it.stage, it.description))
      == [(:suggested, ["Plain", "Red ribbon", "Green ribbon"]), (:suggested, ["Green ribbon"])]

    // A guess can also be brought to a bag by a correction, or taken back.
    _ = bo.send(correcting(second, black_bag, red_bag))
    _ = bo.send(correcting(second, red_bag, black_bag))
    bo.send(withdrawing(second, black_bag))
    pry(bo, newest_id(ann), first)
  })
}

fn filing(side: Side, text: EntryText) -> ExportCall<List<Text>> {
  Server.reports.file(
    if side is :held { holding_of(black_bag, text) } else { loss_of(black_bag, text) }
  )
}

fn describe(author: TestClient, side: Side, is_added: Bool, text: EntryText) -> Reply {
  if not is_added { return author.post_call(filing(side, text)) }
  author.post_call(Server.descriptions.add(newest_id(author), text))
}

// All that can happen to one match, in an order in which it can.
type Turn = suggested | asked_for_more | ruled_out | introduced | called_off | rejected | returned

fn take_turn(turn: Turn, agent: TestClient, owner: TestClient, held: Str, lost: Str) {
  if turn is :introduced | :rejected | :returned {
    agent.send(reconsidering(agent, held, lost))
    agent.send(Server.decisions.approve(shown_pair(agent, held, lost)))
  }

  match turn {
    :suggested | :introduced => {}
    :asked_for_more => for id in [held, lost] { agent.send(Server.descriptions.ask_for_more(id)) }
    :ruled_out => agent.send(Server.decisions.rule_out(shown_pair(agent, held, lost)))
    :called_off => agent.send(calling_off(agent, held))
    :rejected => owner.send(rejecting(owner, lost))
    :returned => owner.send(confirming(owner, lost))
  }
}

// Ann, Bo and Cy are in a three-way mix-up, in which Ann may have Bo's bag or he may have hers.
// Each of them is introduced to Cy, but never to the other.
test "a stranger's name and address stay secret, through all that can happen around them" {
  set_time_limit(10m)
  is_holder = each(true, false)

  // Signing in is left out, since Bo would try it with Ann's real password, which is in the scene.
  two_worlds.run(
    play,
    worlds => {
      (agent, bo, cy, since) = (signed_in("admin"), joined("bo"), joined("cy"), checkpoint())

      // The two names differ in their length and their order, and one is also Cy's.
      _ = worlds.secretly_either(
        owner: agent,
        outsiders: [bo],
        () => agent.post_call(Server.people.invite("Ann Ashby", "ann@example.com", :member)),
        () => agent.post_call(Server.people.invite("cy", "zoe@example.com", :member)),
      )

      is_zoe = agent.send(Server.people.list()).any(person => person.email == "zoe@example.com")
      mailbox = if is_zoe { "zoe" } else { "ann" }
      anonymous().send(Server.reset.set_password(mailed_code(mailbox, since), "a-password"))
      ann = signed_in(mailbox)
      (holder, owner) = if is_holder { (ann, bo) } else { (bo, ann) }
      (held, lost) = (hold(holder, black_bag), lose(owner, black_bag))
      (red_held, red_lost) = (hold(owner, red_bag), lose(cy, red_bag))
      (blue_held, blue_lost) = (hold(cy, blue_bag), lose(holder, blue_bag))
      pry(bo, held, lost)

      for (held_id, lost_id, claimant) in [
        (red_held, red_lost, copy cy),
        (blue_held, blue_lost, copy holder),
      ] {
        for turn in Turn.all {
          take_turn(turn, agent, claimant, held_id, lost_id)
          _ = (bo.send(Server.my_bags.list()), bo.send(Server.mix_ups.mine()))
        }
      }

      expect bo.send(Server.mix_ups.mine())[0].legs.size == 3
      for turn in [Turn.asked_for_more, :ruled_out] {
        take_turn(turn, agent, owner, held, lost)
        pry(bo, held, lost)
      }

      // In the end Ann is introduced to Bo's rival.
      (rival_held, rival_lost) = if is_holder {
        (copy held, lose(cy, black_bag))
      } else {
        (hold(cy, black_bag), copy lost)
      }

      agent.send(reconsidering(agent, held, lost))
      pry(bo, held, lost)
      agent.send(Server.decisions.approve(shown_pair(agent, rival_held, rival_lost)))
      pry(bo, held, lost)
    },
    except: ["POST /_calls/account/sign_in"],
  )
}

// Pries, and also guesses at the desk's words for a bag that has been handed in.
fn pry_at_desk(outsider: TestClient, held_id: Str, lost_id: Str) {
  pry(outsider, held_id, lost_id)
  expect outsider.send(Server.descriptions.add(held_id, "Initials BT")) fails _
}

// Ann has handed in a bag that Bo claims. In one world the desk's words are Bo's, and in the other
// they're his rival Cy's, and fill the description.
test "a shelf and the desk's words stay secret from both travelers, until the bag is collected" {
  set_time_limit(10m)
  two_worlds.run(play, worlds => {
    (agent, ann, bo, cy) = (signed_in("admin"), joined("ann"), joined("bo"), joined("cy"))
    (held, lost) = (hold(ann, black_bag), lose(bo, black_bag, "Initials BT"))
    _ = (lose(cy, black_bag, "Panda stickers"), hold(bo, red_bag), lose(ann, red_bag))
    _ = worlds.secretly_either(
      owner: agent,
      outsiders: [ann, bo],
      () => take_in(agent, held, "A3", ["Initials BT"]),
      () => take_in(agent, held, "Back room", List.filled(9, "Two big panda stickers")),
    )

    for outsider in [ann, bo] { pry_at_desk(outsider, held, lost) }
    agent.send(Server.decisions.approve(shown_pair(agent, held, lost)))
    for outsider in [ann, bo] { pry_at_desk(outsider, held, lost) }
    expect agent.send(Server.collection.give_out(held, code_of(bo, lost))) is :given_out
  })
}

fn take_in(agent: TestClient, held_id: Str, shelf: Shelf, entries: [EntryText]) -> Reply {
  reply = agent.post_call(handing_in(held_id, shelf: shelf))
  for entry in entries { agent.send(Server.desk_bags.add_detail(held_id, entry)) }
  reply
}

// Typing a code is left out, since it's meant to tell whether that's right.
test "nobody but its owner can tell what a code is, not even an admin" {
  set_time_limit(10m)
  two_worlds.run(
    play,
    worlds => {
      (admin, ann, bo, cy) = (signed_in("admin"), joined("ann"), joined("bo"), joined("cy"))
      (held, lost, _) = (hold(ann, black_bag), lose(bo, black_bag), lose(cy, black_bag))
      admin.send(handing_in(held))
      admin.send(approving(held, lost))
      replacing = Server.collection.new_code(lost)
      _ = worlds.secretly(owner: bo, outsiders: [admin, ann, cy], () => bo.post_call(replacing))
    },
    except: ["POST /_calls/collection/give_out"],
  )
}

test "once a bag is handed in, neither traveler can tell how to reach the other" {
  set_time_limit(10m)
  is_holders = each(true, false)
  two_worlds.run(play, worlds => {
    (agent, ann, bo) = (signed_in("admin"), joined("ann"), joined("bo"))
    (held, lost) = (hold(ann, black_bag), lose(bo, black_bag))
    agent.send(approving(held, lost))
    agent.send(handing_in(held))
    (owner, outsider) = if is_holders { (ann, bo) } else { (bo, ann) }
    giving_phone = Server.contacts.change(Edit.of(Reach {}, Reach { phone: "555 0123" }))
    _ = worlds.secretly(owner: owner, outsiders: [outsider], () => owner.post_call(giving_phone))
    pry_at_desk(outsider, held, lost)
  })
}

const far_bag = Bag { ..blue_bag, size: :small, flight: flight("AA6135") }

// Bo's bag is a near miss for the desk's in one world, and nothing like it in the other. As a match
// it would begin a chain through him to Cy.
test "a claimant can't tell that the desk has a near miss for their bag" {
  set_time_limit(10m)
  two_worlds.run(play, worlds => {
    (agent, bo, cy) = (signed_in("admin"), joined("bo"), joined("cy"))
    (lost, _, _) = (lose(bo, blue_bag), hold(bo, red_bag), lose(cy, red_bag))
    found = FoundBag { bag: black_bag, detail: "A ribbon", shelf: "A3" }
    _ = worlds.secretly_either(
      owner: agent,
      outsiders: [bo, cy],
      () => agent.post_call(Server.desk_bags.log(found)),
      () => agent.post_call(Server.desk_bags.log(FoundBag { ..found, bag: far_bag })),
    )

    pry(bo, agent.send(Server.desk.overview()).at_desk[0].id, lost)
    bo.send(Server.descriptions.add(lost, "A dent"))
    _ = bo.send(correcting(lost, blue_bag, green_bag))
    bo.send(withdrawing(lose(bo, blue_bag), blue_bag))
  })
}

test "a traveler who has handed a bag in can't tell that it has a near miss" {
  set_time_limit(10m)
  two_worlds.run(play, worlds => {
    (agent, ann, bo) = (signed_in("admin"), joined("ann"), joined("bo"))
    (held, _, _) = (hold(ann, black_bag), lose(ann, red_bag), hold(bo, red_bag))
    agent.send(handing_in(held))
    _ = worlds.secretly_either(
      owner: bo,
      outsiders: [ann],
      () => bo.post_call(Server.reports.file(loss_of(blue_bag))),
      () => bo.post_call(Server.reports.file(loss_of(far_bag))),
    )

    pry_at_desk(ann, held, newest_id(bo))
  })
}
