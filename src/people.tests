import test_tabs { open_tab }
import server/scenarios { TestClient, anonymous, checkpoint }
import ./account { mailed_code, signed_in }
import ./helpers { black_bag, hold, lose }
import ./main { play }
import ./people
import ./reports
import ./reset
import ./roles { Role }

// Returns someone whom the admin has invited, and their account's id.
pub fn invited(name: Str, role: Role = :member) -> (TestClient, Text) {
  (admin, since) = (signed_in("admin"), checkpoint())
  admin.send(Server.people.invite(name, "{name}@example.com", role))
  anonymous().send(Server.reset.set_password(mailed_code(name, since), "a-password"))
  (signed_in(name), id_of(admin, name))
}

fn id_of(staff: TestClient, name: Str) -> Text {
  everyone = staff.send(Server.people.list())
  copy (everyone.first_where(it => it.email == "{name}@example.com") else panic("not listed")).id
}

fn role_of(staff: TestClient, id: Str) -> Role? {
  staff.send(Server.people.list()).first_where(it => it.id == id)?.role
}

test "an admin invites someone as staff, and disables them" with scenarios, test_tabs {
  play(() => {
    (office, since) = (signed_in("admin").open_tab("/account"), checkpoint())
    office.click("People")
    office.type("Their name", "ann")
    office.type("Their email", "ann@example.com")
    office.type("Their role", "desk agent")
    office.click("Invite")
    anonymous().send(Server.reset.set_password(mailed_code("ann", since), "a-password"))

    ann = signed_in("ann")
    expect ann.send(Server.people.list()).size == 2
    office.click("Disable ann@example.com")
    expect ann.send(Server.people.list()) fails e and e.kind is :signed_out
  })
}

test "an admin who is made an agent can no longer give roles" with scenarios {
  play(() => {
    ((ann, ann_id), (_, bo_id)) = (invited("ann", :admin), invited("bo"))
    signed_in("admin").send(Server.people.set_role(ann_id, :staff))
    expect ann.send(Server.people.set_role(bo_id, :staff)) fails e and e.kind is :forbidden
  })
}

test "staff can't give a role, or change their equals or an admin" with scenarios {
  play(() => {
    ((ann, _), _) = (invited("ann", :staff), invited("bo", :staff))
    inviting = Server.people.invite("cy", "cy@example.com", :staff)
    expect ann.send(inviting) fails e and e.kind is :forbidden
    for person in ann.send(Server.people.list()) {
      expect ann.send(Server.people.set_disabled(person.id, true)) fails e and e.kind is :forbidden
    }
  })
}

test "an admin can disable another, even the first, but not themselves" with scenarios {
  play(() => {
    ((ann, ann_id), first) = (invited("ann", :admin), signed_in("admin"))
    ann.send(Server.people.set_disabled(id_of(ann, "admin"), true))
    expect first.send(Server.people.list()) fails e and e.kind is :signed_out
    expect ann.send(Server.people.set_disabled(ann_id, true)) fails e and e.kind is :forbidden
  })
}

test "someone who has worked the desk is never a traveler again" with scenarios {
  play(() => {
    (admin, (bo, bo_id)) = (signed_in("admin"), invited("bo"))
    for role in [Role.staff, :admin, :staff] {
      admin.send(Server.people.set_role(bo_id, role))
      expect admin.send(Server.people.set_role(bo_id, :member)) fails e
        and e.message.contains("Disable the account instead")
      expect role_of(admin, bo_id) == role
      expect lose(bo, black_bag) fails e and e.kind is :forbidden
    }

    admin.send(Server.people.set_disabled(bo_id, true))
    expect lose(bo, black_bag) fails e and e.kind is :signed_out
    expect admin.send(Server.people.set_role(bo_id, :member)) fails e
      and e.message.contains("Disable the account instead")
    admin.send(Server.people.set_disabled(bo_id, false))
    expect hold(signed_in("bo"), black_bag) fails e and e.kind is :forbidden
  })
}

test "inviting an agent again doesn't make them a traveler" with scenarios {
  play(() => {
    admin = signed_in("admin")
    for role in [Role.member, :member, :staff, :admin, :staff] {
      admin.send(Server.people.invite("bo", "bo@example.com", role))
    }

    expect admin.send(Server.people.invite("bo", "bo@example.com", :member)) fails e
      and e.message.contains("can't be made a traveler")
    expect role_of(admin, id_of(admin, "bo")) == :staff
  })
}

test "People asks before it gives a traveler a desk role, and offers no way back"
    with scenarios, test_tabs {
  play(() => {
    (admin, (_, bo_id)) = (signed_in("admin"), invited("bo"))
    (role, label, other_role, other_label): (Role, Str, Role, Str) =
      each((:staff, "desk agent", :admin, "admin"), (:admin, "admin", :staff, "desk agent"))
    office = admin.open_tab("/people")
    office.click("Make bo@example.com {label}")
    expect role_of(admin, bo_id) == :member
    office.click("Cancel")
    expect role_of(admin, bo_id) == :member
    office.click("Make bo@example.com {label}")
    office.click("Yes, make them {label}")
    expect role_of(admin, bo_id) == role and not office.is_visible("Make bo@example.com traveler")

    office.click("Make bo@example.com {other_label}")
    expect role_of(admin, bo_id) == other_role
    expect not office.is_visible("Make bo@example.com traveler")
  })
}
