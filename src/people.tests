import test_tabs { open_tab }
import server/scenarios { TestClient, anonymous, checkpoint }
import ./account { join_by_form, mailed_code, signed_in }
import ./main { play }
import ./people
import ./reset
import ./roles { Role }

// Returns someone whom the founder has invited, and their account's id.
pub fn invited(name: Str, role: Role = :viewer) -> (TestClient, Text) {
  (admin, since) = (signed_in("admin"), checkpoint())
  admin.send(Server.people.invite(name, "{name}@example.com", role))
  anonymous().send(Server.reset.set_password(mailed_code(name, since), "a-password"))
  (signed_in(name), id_of(admin, name))
}

fn id_of(staff: TestClient, name: Str) -> Text {
  everyone = staff.send(Server.people.list())
  copy (everyone.first_where(it => it.email == "{name}@example.com") else panic("not listed")).id
}

test "a founder invites another, demotes them, and disables them" with scenarios, test_tabs {
  play(() => {
    (office, since) = (signed_in("admin").open_tab("/account"), checkpoint())
    office.click("People")
    office.type("Their name", "ann")
    office.type("Their email", "ann@example.com")
    office.type("Their role", "founder")
    office.click("Invite")
    anonymous().send(Server.reset.set_password(mailed_code("ann", since), "a-password"))

    ann = signed_in("ann")
    expect ann.send(Server.people.list()).size == 2
    office.click("Change ann@example.com")
    office.click("Make bookkeeper")
    expect ann.send(Server.people.list()) fails e and e.kind is :forbidden
    office.click("Change ann@example.com")
    office.click("Disable")
    expect ann.send(Server.people.list()) fails e and e.kind is :signed_out
  })
}

test "a bookkeeper can't invite anyone, give a role or disable anyone" with scenarios {
  play(() => {
    ((ann, _), _) = (invited("ann", :bookkeeper), invited("bo", :viewer))
    inviting = Server.people.invite("cy", "cy@example.com", :viewer)
    expect ann.send(inviting) fails e and e.kind is :forbidden
    for person in signed_in("admin").send(Server.people.list()) {
      expect ann.send(Server.people.set_role(person.id, :founder)) fails e and e.kind is :forbidden
      expect ann.send(Server.people.set_disabled(person.id, true)) fails e and e.kind is :forbidden
    }
  })
}

test "a founder can disable another, even the first, but not themselves" with scenarios {
  play(() => {
    ((ann, ann_id), first) = (invited("ann", :founder), signed_in("admin"))
    ann.send(Server.people.set_disabled(id_of(ann, "admin"), true))
    expect first.send(Server.people.list()) fails e and e.kind is :signed_out
    expect ann.send(Server.people.set_disabled(ann_id, true)) fails e and e.kind is :forbidden
  })
}

test "someone who joins waits until a founder lets them in" with scenarios, test_tabs {
  play(() => {
    tab = open_tab("/")
    join_by_form(tab, "ann")
    expect tab.is_visible("A founder has to let you in before you can see the books.")
    office = signed_in("admin").open_tab("/people")
    office.click("Change ann@example.com")
    office.click("Make bookkeeper")
    tab.reload()
    expect tab.is_visible("Start month")
  })
}
