import calls { Seen }
import test_tabs { BrowserTab, css, open_tab }
import server/scenarios { TestClient, anonymous, checkpoint, wait }
import ./account
import ./desk_requests
import ./helpers {
  add_desk, column, Hotel, invited, mailed_code, open_hotel, refusal, signed_in, wait_until,
}
import ./main { play }
import ./people
import ./reset
import ./roles { Role }
import ./desks

// Ann hasn't opened her invitation to spa@example.com. It's 2 March, and two sheets are out.
fn hotel_with_ann_invited() -> Hotel {
  (hotel, since) = (open_hotel(), checkpoint())
  hotel.add_fasting(hotel.spa, ["Cy"])
  _ = hotel.planner.send(Server.people.invite("Ann", "spa@example.com", :member, hotel.spa))
  _ = mailed_code("spa", since)
  hotel.planner.send(Server.desk_requests.ask_for_open_days(hotel.id_of("Ann")))
  hotel.publish(1)
  wait_until("13:00", day: 2)
  hotel.publish(2)
  hotel
}

fn add_by_form(tab: BrowserTab, name: Str, email: Str, desk: Str) {
  tab.click("Add someone")
  tab.type("Their name", name)
  tab.type("Their email", email)
  tab.type("Their desk", desk)
  tab.click("Add")
}

// Either it's refused, or one person is added as they were entered, or that's who is invited there.
fn check_addition(adder: TestClient, name: Str, email: Str, role: Role, desk_id: Text?) {
  before = adder.send(Server.people.list())
  reply = if email.is_empty() {
    adder.post_call(Server.people.add_without_account(name, desk_id))
  } else {
    adder.post_call(Server.people.invite(name, email, role, desk_id))
  }

  after = adder.send(Server.people.list())
  expect reply.status() < 500 and before.all(person => after.has(person))

  added = after.filter(person => not before.has(person)).map(it => (copy it.name, copy it.desk_id))
  holder =
    before.first_where(it => it.account is not :absent and it.email == email.trim().lower_ascii())
  if holder is some(person) {
    expect added.is_empty()
    if person.name != name { expect reply.status() >= 400 }
  } else {
    expect added == if reply.status() < 400 { [(Text(name), desk_id)] } else { [] }
  }
}

type Invitee = waiting | expired | disabled

test "an admin invites someone as a planner, demotes them, and disables them"
    with scenarios, test_tabs {
  play(() => {
    (office, since) = (signed_in("admin").open_tab("/account"), checkpoint())
    office.click("People")
    office.click("Add someone")
    office.type("Their name", "ann")
    office.type("Their email", "ann@example.com")
    office.type("Their role", "Planner")
    office.click("Add")
    anonymous().send(Server.reset.set_password(mailed_code("ann", since), "a-password"))

    ann = signed_in("ann")
    expect ann.send(Server.people.list()).size == 2
    office.click("More for ann")
    office.click("Make staff")
    expect ann.send(Server.people.list()) fails e and e.kind is :forbidden
    office.click("More for ann")
    office.click("Disable")
    expect ann.send(Server.people.list()) fails e and e.kind is :signed_out
  })
}

test "a planner can't give a role, or change their equals or an admin" with scenarios {
  play(() => {
    ((ann, _), _) = (invited("ann", :planner), invited("bo", :planner))
    inviting = Server.people.invite("cy", "cy@example.com", :planner)
    expect ann.send(inviting) fails e and e.kind is :forbidden
    for person in ann.send(Server.people.list()) {
      expect ann.send(Server.people.set_disabled(person.id, true)) fails e and e.kind is :forbidden
    }
  })
}

test "an admin can disable another, even the first, but not themselves" with scenarios {
  play(() => {
    ((ann, ann_id), first) = (invited("ann", :admin), signed_in("admin"))
    first_id = ann.send(Server.people.list()).first_where(it => it.name == "Admin")?.id else never
    ann.send(Server.people.set_disabled(first_id, true))
    expect first.send(Server.people.list()) fails e and e.kind is :signed_out
    expect ann.send(Server.people.set_disabled(ann_id, true)) fails e and e.kind is :forbidden
  })
}

test "a planner adds someone with no email, moves them and removes them" with scenarios, test_tabs {
  play(() => {
    planner = signed_in("admin")
    _ = (add_desk(planner, "Spa", 1), add_desk(planner, "Kitchen", 3))
    tab = planner.open_tab("/people")
    tab.click("Add someone")
    tab.type("Their name", "Bilal")
    tab.type("Their desk", "Spa")
    tab.click("Add")
    expect column(tab, 2) == ["No desk", "Spa"] and column(tab, 4) == ["Active", "No account"]

    tab.click("Desk of Bilal")
    tab.click("Kitchen")
    tab.click("Desks")
    expect column(tab, 1) == ["Spa", "Kitchen"] and column(tab, 3) == ["0", "1"]

    tab.visit("/people")
    tab.click("More for Bilal")
    tab.click("Remove…")
    tab.click("Remove")
    expect column(tab, 3) == ["Admin"]
    expect planner.send(Server.desks.list()).all(desk => desk.headcount == 0)
  })
}

test "a desk stays while anyone works at it, and someone who is disabled leaves it" with scenarios {
  play(() => {
    planner = signed_in("admin")
    spa = add_desk(planner, "Spa", 1)
    (_, ann_id) = invited("ann", desk_id: spa)
    removal = Server.desks.remove(spa, Seen.of(planner.send(Server.desks.list())[0].details))
    expect refusal(planner, removal).starts_with("People still work at that desk.")

    planner.send(Server.people.set_disabled(ann_id, true))
    posting = Server.people.set_desk(ann_id, spa)
    expect refusal(planner, posting) == "That person has been removed or disabled."
    planner.send(removal)
    planner.send(Server.people.set_disabled(ann_id, false))
    expect refusal(planner, posting) == "That desk has been removed."
  })
}

// ## An address that's already invited

test "adding someone at an address that's invited is refused, and names who was"
    with scenarios, test_tabs {
  play(() => {
    hotel = hotel_with_ann_invited()
    (everyone, since) = (hotel.planner.send(Server.people.list()), checkpoint())
    tab = hotel.planner.open_tab("/people")
    add_by_form(tab, "Bo", "SPA@example.com", "Spa")
    wait(1m)
    expect (hotel.times(1), hotel.times(2)) == ("Cy 18:20, Ann 18:40", "Ann 18:21, Cy 18:41")
    expect hotel.planner.send(Server.people.list()) == everyone
    expect tab.texts(css("dialog .field-error"))
      == ["Ann has already been invited at that address."]
    expect since.outgoing_calls("MAIL spa@example.com").is_empty()
  })
}

test "adding the same person again only sends a new link, and removing them frees the address"
    with scenarios, test_tabs {
  play(() => {
    hotel = hotel_with_ann_invited()
    (everyone, since) = (hotel.planner.send(Server.people.list()), checkpoint())
    tab = hotel.planner.open_tab("/people")
    add_by_form(tab, "Ann", "spa@example.com", "Kitchen")
    expect tab.is_visible(
      "Ann was already invited, so we've sent a new link. Nothing else has changed."
    )
    _ = mailed_code("spa", since)
    expect hotel.planner.send(Server.people.list()) == everyone

    for step in ["More for Ann", "Remove…", "Remove"] { tab.click(step) }
    add_by_form(tab, "Bo", "spa@example.com", "Spa")
    hotel.ask_for("Bo", day: 3)
    expect hotel.times(3) == "Cy 18:22, Bo 18:42"
    expect (hotel.place(3, "Cy").waited, hotel.place(3, "Bo").waited) == (20, 0)
    expect (hotel.times(1), hotel.times(2)) == ("Cy 18:20, Ann 18:40", "Ann 18:21, Cy 18:41")
  })
}

test "a refusal names whoever is invited, whatever their rank, and leaves their link working"
    with scenarios {
  play(() => {
    ((planner, _), admin, since) = (invited("pat", :planner), signed_in("admin"), checkpoint())
    _ = admin.send(Server.people.invite("Ann", "spa@example.com", :admin))
    code = mailed_code("spa", since)
    for adder in [admin, planner] {
      expect refusal(adder, Server.people.invite("ann", "Spa@example.com"))
        == "Ann has already been invited at that address."
    }

    anonymous().send(Server.reset.set_password(code, "a-password"))
    expect signed_in("spa").send(Server.account.me()).name == "Ann"
  })
}

// A role is kept with the account, where no claim can see it.
test "however someone is added, everyone else keeps their name, desk and role" with scenarios {
  set_time_limit(5m)
  play(() => {
    (hotel, (planner, _)) = (open_hotel(), invited("pat", :planner))
    _ = hotel.planner.send(
      Server.people.invite("Ann", "spa@example.com", each(Role.member, :admin), hotel.spa)
    )
    match each(Invitee.waiting, :expired, :disabled) {
      :waiting => {}
      :expired => wait(24h * 8)
      :disabled => hotel.planner.send(Server.people.set_disabled(hotel.id_of("Ann"), true))
    }

    emails = [
      "spa@example.com", "SPA@Example.com", " spa@example.com ", "pat@example.com",
      "bo@example.com", "",
    ]
    for adder in [hotel.planner, planner] {
      for name in ["Ann", "ann", "Bo"] {
        for email in emails {
          check_addition(adder, name, email, :member, none)
          check_addition(adder, name, email, :member, hotel.kitchen)
          check_addition(adder, name, email, :planner, hotel.spa)
        }
      }
    }
  })
}
