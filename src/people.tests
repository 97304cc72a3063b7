import calls { Seen }
import test_tabs { open_tab }
import server/scenarios { TestClient, anonymous, checkpoint }
import ./account { mailed_code, signed_in }
import ./helpers { add_desk, column, refusal }
import ./main { play }
import ./people
import ./reset
import ./roles { Role }
import ./desks

// Returns someone whom the admin has invited, and their account's id.
pub fn invited(name: Str, role: Role = :member, desk_id: Text? = none) -> (TestClient, Text) {
  (admin, since) = (signed_in("admin"), checkpoint())
  admin.send(Server.people.invite(name, "{name}@example.com", role, desk_id))
  anonymous().send(Server.reset.set_password(mailed_code(name, since), "a-password"))
  (signed_in(name), id_of(admin, name))
}

fn id_of(planner: TestClient, name: Str) -> Text {
  everyone = planner.send(Server.people.list())
  copy (everyone.first_where(it => it.email == "{name}@example.com") else panic("not listed")).id
}

test "an admin invites someone as a planner, demotes them, and disables them"
    with scenarios, test_tabs {
  play(() => {
    (office, since) = (signed_in("admin").open_tab("/account"), checkpoint())
    office.click("People")
    office.click("Add someone")
    office.type("Their name", "ann")
    office.type("Their email", "ann@example.com")
    office.type("Their role", "Planner")
    office.click("Add")
    anonymous().send(Server.reset.set_password(mailed_code("ann", since), "a-password"))

    ann = signed_in("ann")
    expect ann.send(Server.people.list()).size == 2
    office.click("More for ann")
    office.click("Make staff")
    expect ann.send(Server.people.list()) fails e and e.kind is :forbidden
    office.click("More for ann")
    office.click("Disable")
    expect ann.send(Server.people.list()) fails e and e.kind is :signed_out
  })
}

test "a planner can't give a role, or change their equals or an admin" with scenarios {
  play(() => {
    ((ann, _), _) = (invited("ann", :planner), invited("bo", :planner))
    inviting = Server.people.invite("cy", "cy@example.com", :planner)
    expect ann.send(inviting) fails e and e.kind is :forbidden
    for person in ann.send(Server.people.list()) {
      expect ann.send(Server.people.set_disabled(person.id, true)) fails e and e.kind is :forbidden
    }
  })
}

test "an admin can disable another, even the first, but not themselves" with scenarios {
  play(() => {
    ((ann, ann_id), first) = (invited("ann", :admin), signed_in("admin"))
    ann.send(Server.people.set_disabled(id_of(ann, "admin"), true))
    expect first.send(Server.people.list()) fails e and e.kind is :signed_out
    expect ann.send(Server.people.set_disabled(ann_id, true)) fails e and e.kind is :forbidden
  })
}

test "a planner adds someone with no email, moves them and removes them" with scenarios, test_tabs {
  play(() => {
    planner = signed_in("admin")
    _ = (add_desk(planner, "Spa", 1), add_desk(planner, "Kitchen", 3))
    tab = planner.open_tab("/people")
    tab.click("Add someone")
    tab.type("Their name", "Bilal")
    tab.type("Their desk", "Spa")
    tab.click("Add")
    expect column(tab, 2) == ["No desk", "Spa"] and column(tab, 4) == ["Active", "No account"]

    tab.click("Desk of Bilal")
    tab.click("Kitchen")
    tab.click("Desks")
    expect column(tab, 1) == ["Spa", "Kitchen"] and column(tab, 3) == ["0", "1"]

    tab.visit("/people")
    tab.click("More for Bilal")
    tab.click("Remove…")
    tab.click("Remove")
    expect column(tab, 3) == ["Admin"]
    expect planner.send(Server.desks.list()).all(desk => desk.headcount == 0)
  })
}

test "a desk stays while anyone works at it, and someone who is disabled leaves it" with scenarios {
  play(() => {
    planner = signed_in("admin")
    spa = add_desk(planner, "Spa", 1)
    (_, ann_id) = invited("ann", desk_id: spa)
    removal = Server.desks.remove(spa, Seen.of(planner.send(Server.desks.list())[0].details))
    expect refusal(planner, removal).starts_with("People still work at that desk.")

    planner.send(Server.people.set_disabled(ann_id, true))
    posting = Server.people.set_desk(ann_id, spa)
    expect refusal(planner, posting) == "That person has been removed or disabled."
    planner.send(removal)
    planner.send(Server.people.set_disabled(ann_id, false))
    expect refusal(planner, posting) == "That desk has been removed."
  })
}
