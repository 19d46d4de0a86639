import calls { Edit }
import server/access_test { Customer }
import server/scenarios { anonymous }
import server/two_worlds
import ../share/bags { Bag }
import ./account { joined, signed_in }
import ./collection
import ./contacts { Reach }
import ./helpers {
  approving, black_bag, calling_off, confirming, correcting, correcting_and_approving, hold,
  holding_of, log, lose, loss_of, red_bag, rejecting, ruling_out, withdrawing,
}
import ./main { play }
import ./people { invited }
import ./reports
import ./roles { Role }
import ./descriptions
import ./my_bags

// This fails if a user can see or change what's another's, or use what's only for staff. It finds
// each export by itself. What's meant to be shared is listed here.
test "each route keeps users apart" with scenarios {
  set_time_limit(5m)
  access_test.run(play, set_up_users, [
    :shared("/_calls/account/join"),
    :shared("/_calls/reset/*"),

    // A report's matches are other people's reports. The tests below check what else these tell.
    :shared_reply("/_calls/my_bags/list /_calls/my_bags/one /_calls/mix_ups/mine"),
  ])
}

// `access_test` lets a `:shared` route send anything. Each of these plays a scene twice, changing
// only a secret, and fails if any route then sends an outsider something different.
test "only staff can tell what a member's email address is" with scenarios {
  set_time_limit(5m)
  two_worlds.run(play, worlds => {
    (admin, (bo, _)) = (signed_in("admin"), invited("bo"))
    _ = worlds.secretly_either(
      owner: admin,
      outsiders: [bo, anonymous()],
      () => admin.post_call(Server.people.invite("Ann", "ann@example.com", :member)),
      () => admin.post_call(Server.people.invite("Ann", "amy@example.com", :member)),
    )
  })
}

// Bo has guessed the detail in one world and not in the other, and is introduced in both.
test "a claimant can't tell what the holder recorded, before an introduction or after"
    with scenarios {
  set_time_limit(5m)
  is_introduced = each(false, true)
  two_worlds.run(play, worlds => {
    (ann, bo) = (joined("ann"), joined("bo"))
    lost = lose(bo, black_bag, "A green ribbon")

    // Whether Bo is in a swap would depend on the detail, if it were used to choose between him and
    // Cy.
    _ = (lose(joined("cy"), black_bag, "Panda stickers"), hold(bo, red_bag), lose(ann, red_bag))
    _ = worlds.secretly_either(
      owner: ann,
      outsiders: [bo, anonymous()],
      () => ann.post_call(Server.reports.file(holding_of(black_bag, "A green ribbon"))),
      () => ann.post_call(Server.reports.file(holding_of(black_bag, "Two panda stickers"))),
    )

    if is_introduced {
      signed_in("admin").send(approving(ann.send(Server.my_bags.list())[1].id, lost))
    }

    bo.send(withdrawing(lose(bo, black_bag, "Panda stickers"), black_bag))
    _ = bo.send(correcting(lose(bo, red_bag), red_bag, black_bag))
  })
}

test "a holder can't tell what the claimant described" with scenarios {
  set_time_limit(5m)
  two_worlds.run(play, worlds => {
    (ann, bo) = (joined("ann"), joined("bo"))
    held = hold(ann, black_bag, "A green ribbon")
    _ = worlds.secretly_either(
      owner: bo,
      outsiders: [ann],
      () => bo.post_call(Server.reports.file(loss_of(black_bag, "A green ribbon"))),
      () => bo.post_call(Server.reports.file(loss_of(black_bag, "Two panda stickers"))),
    )

    signed_in("admin").send(approving(held, bo.send(Server.my_bags.list())[0].id))
  })
}

test "a traveler can't tell what's been reported unless it matches their bag" with scenarios {
  set_time_limit(5m)
  two_worlds.run(play, worlds => {
    (ann, bo) = (joined("ann"), joined("bo"))
    _ = lose(bo, black_bag)
    filing = Server.reports.file(holding_of(red_bag))
    _ = worlds.secretly(owner: ann, outsiders: [bo, anonymous()], () => ann.post_call(filing))
  })
}

test "a claimant who hasn't been introduced can't tell how to reach the holder" with scenarios {
  set_time_limit(5m)
  two_worlds.run(play, worlds => {
    (ann, bo, cy) = (joined("ann"), joined("bo"), joined("cy"))
    (held, _) = (hold(ann, black_bag), lose(bo, black_bag))
    giving_phone = Server.contacts.change(Edit.of(Reach {}, Reach { phone: "555 0123" }))
    _ = worlds.secretly(owner: ann, outsiders: [bo, anonymous()], () => ann.post_call(giving_phone))
    _ = bo.send(Server.my_bags.list())
    signed_in("admin").send(approving(held, lose(cy, black_bag)))
  })
}

// Ann and Cy swapped bags. Signing in is left out, since Ann would try it with Cy's real password.
test "a disabled traveler looks to others like one whose claim was called off and withdrawn"
    with scenarios {
  set_time_limit(5m)
  two_worlds.run(
    play,
    worlds => {
      (admin, ann, (cy, cy_id)) = (signed_in("admin"), joined("ann"), invited("cy"))
      (held, lost) = (hold(ann, black_bag), lose(cy, black_bag))
      admin.send(approving(held, lost))
      admin.send(approving(hold(cy, red_bag), lose(ann, red_bag), red_bag))
      call_off = calling_off(admin, held)
      _ = worlds.secretly_either(
        owner: admin,
        outsiders: [ann],
        () => admin.post_call(Server.people.set_disabled(cy_id, true)),
        () => {
          admin.send(call_off)
          cy.post_call(withdrawing(lost, black_bag))
        },
      )

      for call in [approving(held, lost), ruling_out(held, lost), call_off] {
        expect ann.send(call) fails e and e.kind is :forbidden
      }
    },
    except: ["POST /_calls/account/sign_in"],
  )
}

const only_for_staff = """
  /_calls/people/* /_calls/decisions/* /_calls/desk/* /_calls/review/* /_calls/reports/close
  /_calls/descriptions/ask_for_more /_calls/ledger/* /_calls/desk_bags/*
  /_calls/collection/give_out
  """

// What an agent may use comes after `except`, so a route that's added later is for admins too.
const only_for_admins = """
  /_calls/people/* except /_calls/people/list /_calls/people/invite /_calls/people/withdraw
  /_calls/people/set_disabled
  """

// This is called for each of two users, on one server. It gives `access_test` something for each
// export to work on.
fn set_up_users(name: Str) -> Customer {
  (user, signed_out, admin) = (joined(name), joined("old-{name}"), signed_in("admin"))
  expect signed_out.post("/_calls/sign_out", "").status() == 204
  user.send(Server.descriptions.add(lose(user, black_bag, "{name}'s ribbon"), "{name}'s dent"))

  _ = user.send(Server.contacts.change(Edit.of(Reach {}, Reach { whereabouts: "{name}'s hotel" })))

  // Each user has bags of their own color, so that the two are never matched with each other.
  bag = Bag { ..black_bag, color: if name == access_test.names[0] { :green } else { :blue } }
  holder = joined("holder-{name}")
  (found, mistaken, awaited) = (lose(user, bag), lose(user, bag), lose(user, bag))
  for lost in [found, mistaken, awaited] { admin.send(approving(hold(holder, bag), lost, bag)) }
  user.send(confirming(user, found))
  user.send(rejecting(user, mistaken))
  at_desk = lose(user, bag)
  admin.send(approving(log(admin, bag), at_desk, bag))
  user.send(Server.collection.new_code(at_desk))

  small_bag = Bag { ..bag, size: :small }
  admin.send(correcting_and_approving(admin, log(admin, small_bag), lose(user, bag)))

  // This match and this near miss are left undecided, so that the test has its own to approve.
  _ = (hold(holder, bag), lose(user, bag), log(admin, small_bag))
  ((clerk, _), (leaver, leaver_id)) =
    (invited("clerk-{name}", :staff), invited("left-{name}", :staff))

  // Only an account with no reports can be given a role.
  (_, recruit_id) = invited("recruit-{name}")
  for role in [Role.admin, :staff] { admin.send(Server.people.set_role(recruit_id, role)) }
  Customer {
    people: [user],
    staff: [copy admin, copy clerk],  // They may see every user's data.
    staff_only: [only_for_staff],
    refused: [(signed_out, "/_calls/account/my_name"), (clerk, only_for_admins)],
    leavers: [(leaver, admin.new_call(Server.people.set_disabled(leaver_id, true)))],
  }
}
