import calls { Edit, Seen }
import time
import server/access_test { Customer }
import server/scenarios { TestClient, anonymous }
import server/two_worlds
import ../share/hours { Hours, shift }
import ./changes { Slot }
import ./day_settings
import ./days
import ./helpers { add_desk, fasting_at, invited, joined, march, open_hotel, signed_in }
import ./main { play }
import ./people
import ./requests
import ./roster { RosterChange }
import ./sheet_view { Sheet }
import ./sheets
import ./desks

// This fails if a user can see or change what's another's, or use what's only for planners. It
// finds each export by itself.
test "each route keeps users apart" with scenarios {
  set_time_limit(5m)
  access_test.run(play_in_hotel, set_up_users, [
    :shared("/_calls/account/join"),
    :shared("/_calls/reset/*"),
  ])
}

// Each test of a secret plays a scene twice, changing only that secret, and fails if any route then
// sends an outsider something different.
test "only planners can tell what a member's email address is" with scenarios {
  set_time_limit(5m)
  two_worlds.run(play, worlds => {
    (admin, (bo, bo_id)) = (signed_in("admin"), invited("bo"))
    sheet = open_hotel().sheet(1)
    _ = worlds.secretly_either(
      owner: admin,
      outsiders: [bo, anonymous()],
      () => admin.post_call(Server.people.invite("Ann", "ann@example.com", :member)),
      () => admin.post_call(Server.people.invite("Ann", "amy@example.com", :member)),
    )

    for outsider in [bo, anonymous()] { guess_as_planner(outsider, sheet, bo_id) }
  })
}

test "a colleague at the same desk can't tell whether someone has asked" with scenarios {
  set_time_limit(5m)
  two_worlds.run(play, worlds => {
    hotel = open_hotel()
    ((ann, ann_id), bo) = (invited("ann", desk_id: hotel.spa), fasting_at(hotel.spa, "bo"))
    (sheet, asking) = (hotel.sheet(1), Server.requests.ask(march(1), :iftar))
    _ = worlds.secretly(owner: ann, outsiders: [bo, anonymous()], () => ann.post_call(asking))
    for outsider in [bo, anonymous()] { guess_as_planner(outsider, sheet, ann_id) }
  })
}

test "a colleague at the same desk can't tell whether someone has withdrawn a run of days"
    with scenarios {
  set_time_limit(5m)
  two_worlds.run(play, worlds => {
    hotel = open_hotel()
    [ann, bo, _] = ["ann", "bo", "cy"].map(name => fasting_at(hotel.spa, name)) else never
    (sheet, ann_id) = (hotel.sheet(2), hotel.id_of("ann"))
    withdrawing = Server.requests.withdraw_run(march(2), march(3))
    _ = worlds.secretly(owner: ann, outsiders: [bo, anonymous()], () => ann.post_call(withdrawing))
    for outsider in [bo, anonymous()] { guess_as_planner(outsider, sheet, ann_id) }
  })
}

test "before anything is published, a colleague can't tell whether someone has a shift"
    with scenarios {
  set_time_limit(5m)
  two_worlds.run(play, worlds => {
    hotel = open_hotel()
    (_, ann) = (fasting_at(hotel.spa, "bo"), fasting_at(hotel.spa, "ann"))
    (sheet, bo_id) = (hotel.sheet(1), hotel.id_of("bo"))
    giving = Server.roster.set(hotel.roster_change(["bo"], shift("09:00", "17:00")))
    _ = worlds.secretly(
      owner: hotel.planner,
      outsiders: [ann, anonymous()],
      () => hotel.planner.post_call(giving),
    )

    for outsider in [ann, anonymous()] { guess_as_planner(outsider, sheet, bo_id) }
  })
}

// At the same desk, a colleague's own time can depend on it.
test "nobody at another desk can tell whether someone has a break" with scenarios {
  set_time_limit(5m)
  two_worlds.run(play, worlds => {
    hotel = open_hotel()
    ((ann, ann_id), bo) = (invited("ann", desk_id: hotel.spa), fasting_at(hotel.kitchen, "bo"))
    (mal, sheet, asking) = (joined("mal"), hotel.sheet(1), Server.requests.ask(march(1), :iftar))
    _ = worlds.secretly(owner: ann, outsiders: [bo, mal], () => ann.post_call(asking))
    hotel.publish(1)
    for outsider in [bo, mal] { guess_as_planner(outsider, sheet, ann_id) }
  })
}

// two_worlds can't make up these calls. A planner would learn from them whether the sheet is still
// `guess`, and whether that person has the break at sunset.
fn guess_as_planner(outsider: TestClient, guess: Sheet, person_id: Str) {
  Sheet { date, evening, .. } = guess
  slot = Seen.of(Slot { date, evening, person_id, turn: :wave(0) })
  _ = outsider.post_call(Server.days.add(date, "18:20", 20))
  _ = outsider.post_call(Server.day_settings.preview_evening(date, evening))
  _ = outsider.post_call(Server.day_settings.set_evening(date, Edit.of(evening, evening)))
  _ = outsider.post_call(Server.day_settings.take_back(Seen.of(guess)))
  _ = outsider.post_call(Server.sheets.publish(Seen.of(guess)))
  _ = outsider.post_call(Server.changes.move(slot, 0))
  _ = outsider.post_call(Server.changes.swap(slot, slot))
  _ = outsider.post_call(Server.changes.remove(slot))
  _ = outsider.post_call(Server.roster.preview(marking_off(person_id)))
  _ = outsider.post_call(Server.roster.set(marking_off(person_id)))
}

fn marking_off(person_id: Str) -> RosterChange {
  RosterChange {
    person_ids: [person_id],
    first_date: march(1),
    last_date: march(1),
    weekdays: [1],
    hours: :off,
  }
}

const only_for_planners = """
  /_calls/days/* /_calls/desk_requests/* /_calls/desks/* /_calls/people/* /_calls/sheets/*
  /_calls/changes/* /_calls/day_settings/* /_calls/roster/* /_calls/waiting/*
  """

// List what a lower role may use after `except`, so that a route that's added later is refused too.
const only_for_admins = """
  /_calls/people/* except /_calls/people/list /_calls/people/invite /_calls/people/remove
  /_calls/people/set_disabled /_calls/people/set_desk /_calls/people/add_without_account
  """

fn play_in_hotel(scene: fn()) {
  play(() => {
    // Both users' desks are there from the start, so that they publish sheets of the same shape.
    hotel = open_hotel()
    for name in access_test.names {
      desk_id = add_desk(hotel.planner, "Desk of {name}", 1)
      _ = hotel.planner.send(Server.people.add_without_account("Colleague", desk_id))
    }

    scene()
  })
}

// This is called for each of two users, on one server. If the test can't make an export work, it
// prints a line to add here, and a release waits for that.
fn set_up_users(name: Str) -> Customer {
  (signed_out, admin) = (joined("old-{name}"), signed_in("admin"))
  desk = admin.send(Server.desks.list()).first_where(it => it.details.name == "Desk of {name}")
  (user, user_id) = invited(name, desk_id: desk?.id)
  for hours in [Hours.off, :unset, shift("10:00", "23:00")] {
    change = RosterChange { ..marking_off(user_id), hours }
    _ = admin.send(Server.roster.set(change, admin.send(Server.roster.preview(change)).digest))
  }

  user.send(Server.requests.ask(march(1), :iftar))
  expect signed_out.post("/_calls/sign_out", "").status() == 204
  ((planner, _), (leaver, leaver_id)) =
    (invited("planner-{name}", :planner), invited("left-{name}", :planner))
  change_own_sheet(admin, user, user_id, march(if name == access_test.names[0] { 2 } else { 3 }))
  Customer {
    people: [user],
    staff: [copy admin, copy planner],  // They may see every user's data.
    staff_only: [only_for_planners],
    refused: [(signed_out, "/_calls/account/me"), (planner, only_for_admins)],
    leavers: [(leaver, admin.new_call(Server.people.set_disabled(leaver_id, true)))],
  }
}

// The test's own search doesn't get as far as these calls.
fn change_own_sheet(planner: TestClient, user: TestClient, person_id: Str, date: time.Date) {
  sheet = planner.send(Server.sheets.page(date)).sheet
  planner.send(Server.sheets.publish(Seen.of(sheet)))
  user.send(Server.requests.ask(date, :iftar))
  slot = Slot { date, evening: sheet.evening, person_id, turn: :wave(0) }
  planner.send(Server.changes.move(Seen.of(slot), 1))
  planner.send(Server.changes.remove(Seen.of(Slot { ..slot, turn: :wave(1) })))
  planner.send(Server.days.add(march(9), "18:25", 20))
  planner.send(Server.day_settings.remove(march(9)))
}
