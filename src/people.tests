import test_tabs { css, open_tab }
import server/scenarios { TestClient, anonymous, checkpoint }
import ./account { joined, mailed_code, signed_in }
import ./helpers/deeds { asked, take_down }
import ./main { play }
import ./people
import ./reset
import ./roles { Role }

// Returns someone whom the admin has invited, and their account's id.
pub fn invited(name: Str, role: Role = :resident) -> (TestClient, Text) {
  (admin, since) = (signed_in("admin"), checkpoint())
  admin.send(Server.people.invite(name, "{name}@example.com", role))
  anonymous().send(Server.reset.set_password(mailed_code(name, since), "a-password"))
  (signed_in(name), id_of(admin, name))
}

fn id_of(staff: TestClient, name: Str) -> Text {
  everyone = staff.send(Server.people.list())
  copy (everyone.first_where(it => it.email == "{name}@example.com") else panic("not listed")).id
}

test "an admin invites someone as staff, demotes them, and disables them"
    with scenarios, test_tabs {
  play(() => {
    (office, since) = (signed_in("admin").open_tab("/account"), checkpoint())
    office.click("Staff desk")
    office.click("People")
    office.type("Their name", "ann")
    office.type("Their email", "ann@example.com")
    office.type("Their role", "Scientist")
    office.click("Invite")
    anonymous().send(Server.reset.set_password(mailed_code("ann", since), "a-password"))

    ann = signed_in("ann")
    expect ann.send(Server.people.list()).size == 2
    office.click("Change ann@example.com")
    office.click("Make resident")
    expect ann.send(Server.people.list()) fails e and e.kind is :forbidden
    office.click("Change ann@example.com")
    office.click("Disable")
    expect ann.send(Server.people.list()) fails e and e.kind is :signed_out
  })
}

test "staff can't give a role, or change their equals or an admin" with scenarios {
  play(() => {
    ((ann, _), _) = (invited("ann", :scientist), invited("bo", :scientist))
    inviting = Server.people.invite("cy", "cy@example.com", :scientist)
    expect ann.send(inviting) fails e and e.kind is :forbidden
    for person in ann.send(Server.people.list()) {
      expect ann.send(Server.people.set_disabled(person.id, true)) fails e and e.kind is :forbidden
    }
  })
}

test "an admin can disable another, even the first, but not themselves" with scenarios {
  play(() => {
    ((ann, ann_id), first) = (invited("ann", :admin), signed_in("admin"))
    ann.send(Server.people.set_disabled(id_of(ann, "admin"), true))
    expect first.send(Server.people.list()) fails e and e.kind is :signed_out
    expect ann.send(Server.people.set_disabled(ann_id, true)) fails e and e.kind is :forbidden
  })
}

test "a duty officer can disable a resident, but can't touch a scientist's account" with scenarios {
  play(() => {
    ((dee, _), (_, ann_id)) = (invited("dee", :duty_officer), invited("ann"))
    signed_in("admin").send(Server.people.invite("sam", "sam@example.com", :scientist))
    sam_id = id_of(dee, "sam")
    dee.send(Server.people.set_disabled(ann_id, true))
    for call in [
      Server.people.set_disabled(sam_id, true),
      Server.people.withdraw(sam_id),
      Server.people.invite("sam", "sam@example.com", :resident),
    ] {
      expect dee.send(call) fails e and e.kind is :forbidden
    }
  })
}

// People choose their own names, so an abuser can take a neighbor's or an admin's.
test "a question leads staff to the very account that asked it, whatever name that goes by"
    with scenarios, test_tabs {
  (name, is_taken_down) = (each("ann", "Admin", "bo"), each(false, true))
  play(() => {
    (admin, _, abuser) = (signed_in("admin"), joined("ann"), joined("bo", posing_as: name))
    id = asked(abuser, "Something rude?")
    if is_taken_down { take_down(admin, id) }
    tab = admin.open_tab(if is_taken_down { "/desk/questions" } else { "/desk/questions/{id}" })
    tab.click(css("main a", text: name))
    expect tab.texts(css("tbody td:nth-child(2)")) == ["bo@example.com"]

    for button in ["Change bo@example.com", "Disable"] { tab.click(button) }
    expect asked(abuser, "And another?") fails e and e.kind is :signed_out
    tab.click("Show everyone")
    expect tab.count(css("tbody tr")) == 3
  })
}
