import tasks
import test_tabs
import server/scenarios { TestClient, anonymous, checkpoint }
import ./account { mailed_code, signed_in }
import ./earlier_data { promote_in_earlier_release }
import ./helpers { black_bag, hold, lose, loss_of, withdrawing }
import ./main { play }
import ./my_bags
import ./people
import ./reports
import ./reset
import ./roles { Role }

// Returns someone whom the admin has invited, and their account's id.
pub fn invited(name: Str, role: Role = :member) -> (TestClient, Text) {
  (admin, since) = (signed_in("admin"), checkpoint())
  admin.send(Server.people.invite(name, "{name}@example.com", role))
  anonymous().send(Server.reset.set_password(mailed_code(name, since), "a-password"))
  (signed_in(name), id_of(admin, name))
}

pub fn id_of(staff: TestClient, name: Str) -> Text {
  everyone = staff.send(Server.people.list())
  copy (everyone.first_where(it => it.email == "{name}@example.com") else panic("not listed")).id
}

fn role_of(staff: TestClient, id: Str) -> Role? {
  staff.send(Server.people.list()).first_where(it => it.id == id)?.role
}

test "an admin invites someone as staff, and disables them" with scenarios, test_tabs {
  play(() => {
    (office, since) = (signed_in("admin").open_tab("/account"), checkpoint())
    office.click("People")
    office.type("Their name", "ann")
    office.type("Their email", "ann@example.com")
    office.type("Their role", "desk agent")
    office.click("Invite")
    anonymous().send(Server.reset.set_password(mailed_code("ann", since), "a-password"))

    ann = signed_in("ann")
    expect ann.send(Server.people.list()).size == 2
    office.click("Disable ann@example.com")
    expect ann.send(Server.people.list()) fails e and e.kind is :signed_out
  })
}

test "an admin who is made an agent can no longer give roles" with scenarios {
  play(() => {
    ((ann, ann_id), (_, bo_id)) = (invited("ann", :admin), invited("bo"))
    signed_in("admin").send(Server.people.set_role(ann_id, :staff))
    expect ann.send(Server.people.set_role(bo_id, :staff)) fails e and e.kind is :forbidden
  })
}

test "staff can't give a role, or change their equals or an admin" with scenarios {
  play(() => {
    ((ann, _), _) = (invited("ann", :staff), invited("bo", :staff))
    inviting = Server.people.invite("cy", "cy@example.com", :staff)
    expect ann.send(inviting) fails e and e.kind is :forbidden
    for person in ann.send(Server.people.list()) {
      expect ann.send(Server.people.set_disabled(person.id, true)) fails e and e.kind is :forbidden
    }
  })
}

test "an admin can disable another, even the first, but not themselves" with scenarios {
  play(() => {
    ((ann, ann_id), first) = (invited("ann", :admin), signed_in("admin"))
    ann.send(Server.people.set_disabled(id_of(ann, "admin"), true))
    expect first.send(Server.people.list()) fails e and e.kind is :signed_out
    expect ann.send(Server.people.set_disabled(ann_id, true)) fails e and e.kind is :forbidden
  })
}

test "someone who has worked the desk is never a traveler again" with scenarios {
  play(() => {
    (admin, (bo, bo_id)) = (signed_in("admin"), invited("bo"))
    for role in [Role.staff, :admin, :staff] {
      admin.send(Server.people.set_role(bo_id, role))
      expect admin.send(Server.people.set_role(bo_id, :member)) fails e
        and e.message.contains("Disable the account instead")
      expect role_of(admin, bo_id) == role
      expect lose(bo, black_bag) fails e and e.kind is :forbidden
    }

    admin.send(Server.people.set_disabled(bo_id, true))
    expect lose(bo, black_bag) fails e and e.kind is :signed_out
    expect admin.send(Server.people.set_role(bo_id, :member)) fails e
      and e.message.contains("Disable the account instead")
    admin.send(Server.people.set_disabled(bo_id, false))
    expect hold(signed_in("bo"), black_bag) fails e and e.kind is :forbidden
  })
}

test "inviting an agent again doesn't make them a traveler" with scenarios {
  play(() => {
    admin = signed_in("admin")
    for role in [Role.member, :member, :staff, :admin, :staff] {
      admin.send(Server.people.invite("bo", "bo@example.com", role))
    }

    expect admin.send(Server.people.invite("bo", "bo@example.com", :member)) fails e
      and e.message.contains("can't be made a traveler")
    expect role_of(admin, id_of(admin, "bo")) == :staff
  })
}

test "People asks before it gives a traveler a desk role, and offers no way back"
    with scenarios, test_tabs {
  play(() => {
    (admin, (_, bo_id)) = (signed_in("admin"), invited("bo"))
    (role, label, other_role, other_label): (Role, Str, Role, Str) =
      each((:staff, "desk agent", :admin, "admin"), (:admin, "admin", :staff, "desk agent"))
    office = admin.open_tab("/people")
    office.click("Make bo@example.com {label}")
    expect role_of(admin, bo_id) == :member
    office.click("Cancel")
    expect role_of(admin, bo_id) == :member
    office.click("Make bo@example.com {label}")
    office.click("Yes, make them {label}")
    expect role_of(admin, bo_id) == role and not office.is_visible("Make bo@example.com traveler")

    office.click("Make bo@example.com {other_label}")
    expect role_of(admin, bo_id) == other_role
    expect not office.is_visible("Make bo@example.com traveler")
  })
}

test "an account that has ever reported a bag is refused any desk role" with scenarios {
  play(() => {
    (admin, (ann, ann_id)) = (signed_in("admin"), invited("ann"))
    id = if each(true, false) { lose(ann, black_bag) } else { hold(ann, black_bag) }
    if each(true, false) { ann.send(withdrawing(id, black_bag)) }
    for role in [Role.staff, :admin] {
      expect admin.send(Server.people.set_role(ann_id, role)) fails e
        and e.message.contains("Invite them at another address")
    }

    expect role_of(admin, ann_id) == :member
    expect ann.send(Server.people.list()) fails e and e.kind is :forbidden
  })
}

// A slow request was identified, with the role that its sender had then, before the other began.
test "if a first report is filed just as its traveler is promoted, only one goes through"
    with scenarios {
  (filing_time, promotion_time) = each((0s, 0s), (1s, 0s), (0s, 1s))
  play(() => {
    (admin, (bo, bo_id)) = (signed_in("admin"), invited("bo"))
    racers = [
      bo.with_slow_body(filing_time).new_call(Server.reports.file(loss_of(black_bag))),
      admin.with_slow_body(promotion_time).new_call(Server.people.set_role(bo_id, :staff)),
    ]
    simulate(only: [], () => {
      statuses = tasks.map_index(2, i => racers[i].send().status())
      has_reported = not bo.send(Server.my_bags.list()).is_empty()
      expect role_of(admin, bo_id) == if has_reported { Role.member } else { Role.staff }
      expect statuses == if has_reported { [200, 400] } else { [403, 200] }
    })
  })
}

test "an agent whom an earlier release promoted after they'd filed can only be disabled"
    with scenarios {
  play(() => {
    (admin, (ann, ann_id)) = (signed_in("admin"), invited("ann"))
    _ = lose(ann, black_bag)
    promote_in_earlier_release(ann_id)
    for role in Role.all {
      expect admin.send(Server.people.set_role(ann_id, role)) fails e and e.kind is :invalid
    }

    expect ann.send(Server.people.list()).size == 2
    admin.send(Server.people.set_disabled(ann_id, true))
    expect ann.send(Server.people.list()) fails e and e.kind is :signed_out
  })
}
