import test_tabs { css, role }
import server/scenarios { kill, start }
import ../share/hours { shift }
import ./day_settings
import ./helpers { column, fasting_at, march, open_hotel, refusal, wait_until }
import ./main { play }
import ./my_breaks

test "a shift is given on the chosen weekdays that have a sunset, and outlasts a restart"
    with scenarios {
  play(() => {
    hotel = open_hotel()
    hotel.add_fasting(hotel.spa, ["ann", "bo", "cy"])
    night = shift("14:00", "06:00")
    change = RosterChange {
      ..hotel.roster_change(["ann", "bo"], night, last_day: 7),
      weekdays: [1, 3],
    }

    expect hotel.planner.send(Server.roster.set(change)) == 2
    kill()
    start([])
    for name in ["ann", "bo"] { expect hotel.hours_at_spa(name) == [night, :unset, night] }
    expect hotel.hours_at_spa("cy") == [Hours.unset, :unset, :unset]

    wait_until("13:00", day: 2)
    marking_off = Server.roster.set(hotel.roster_change(["ann"], :off, last_day: 3))
    expect refusal(hotel.planner, marking_off) == "2027-03-01 is over, so its shifts can't change."
    expect hotel.hours_at_spa("ann") == [night, :unset, night]
  })
}

// A Shift of the wrong length can't be made, so this writes the call by hand.
test "a shift lasts from 1 minute to 16 hours" with scenarios {
  play(() => {
    hotel = open_hotel()
    hotel.add_fasting(hotel.spa, ["ann"])
    sent = `{"change": {"person_ids": ["ID"], "first_date": "2027-03-01", "last_date": "2027-03-01", "weekdays": [1], "hours": {"shift": {"start": "14:00", "end": "END"}}}}`.replace(
      "ID",
      hotel.id_of("ann"),
    )
    for (end, status) in [("14:01", 200), ("06:00", 200), ("06:01", 400), ("14:00", 400)] {
      reply = hotel.planner.post("/_calls/roster/set", sent.replace("END", end))
      expect reply.status() == status
    }

    expect hotel.hours_at_spa("ann")[0] == shift("14:00", "06:00")
  })
}

test "a run can cover every date there is, and name someone twice" with scenarios {
  play(() => {
    hotel = open_hotel()
    hotel.add_fasting(hotel.spa, ["ann"])
    change = RosterChange {
      ..hotel.roster_change(["ann", "ann"], :off),
      first_date: time.Date.of(0, 1, 1) else never,
      last_date: time.Date.of(9999, 12, 31) else never,
    }

    expect hotel.planner.send(Server.roster.set(change)) == 3
    hotel.set_hours(["ann"], :unset)
    expect hotel.hours_at_spa("ann") == [Hours.unset, :off, :off]
  })
}

test "a change needs people who exist, a weekday and dates in order" with scenarios {
  play(() => {
    hotel = open_hotel()
    hotel.add_fasting(hotel.spa, ["ann"])
    good = hotel.roster_change(["ann"], :off)
    (bad, words) = each(
      (RosterChange { ..good, person_ids: [] }, "at least one person"),
      (RosterChange { ..good, person_ids: good.person_ids + ["nobody"] }, "isn't at this hotel"),
      (RosterChange { ..good, weekdays: [] }, "at least one weekday"),
      (RosterChange { ..good, first_date: march(2) }, "before the first"),
    )
    expect refusal(hotel.planner, Server.roster.set(bad)).contains(words)
    expect hotel.hours_at_spa("ann")[0] is :unset
  })
}

test "removing a day removes its entries" with scenarios {
  play(() => {
    hotel = open_hotel()
    hotel.add_fasting(hotel.spa, ["ann"])
    hotel.set_hours(["ann"], :off, last_day: 3)
    hotel.planner.send(Server.day_settings.remove(march(2)))
    hotel.planner.send(Server.days.add(march(2), "18:21", 20))
    expect hotel.hours_at_spa("ann") == [Hours.off, :unset, :off]
  })
}

test "staff are sent their own shift, and can't change it or read the roster" with scenarios {
  play(() => {
    hotel = open_hotel()
    ann = fasting_at(hotel.spa, "ann")
    hotel.set_hours(["ann"], shift("10:00", "19:00"))
    expect ann.send(Server.roster.set(hotel.roster_change(["ann"], :off))) fails e
      and e.kind is :forbidden
    expect ann.send(Server.roster.of_desk(hotel.spa)) fails e and e.kind is :forbidden
    mine = ann.send(Server.my_breaks.overview()) else never
    expect mine.days.map(day => day.hours) == [shift("10:00", "19:00"), :unset, :unset]
  })
}

// ## Through the page

test "a planner sets shifts at two desks at once, and reads each desk's roster"
    with scenarios, test_tabs {
  set_time_limit(120s)
  play(() => {
    hotel = open_hotel()
    hotel.add_fasting(hotel.spa, ["bo", "ann"])
    hotel.add_fasting(hotel.kitchen, ["cy"])
    tab = hotel.planner.open_tab("/roster")
    for step in ["Select ann", "Set shifts"] { tab.click(step) }
    tab.type("People", "cy")
    tab.click(role(:option, name: "cy, Kitchen"))
    tab.type("Last day", "2027-03-07")
    tab.click("Tue")
    tab.type("Starts", "14:00")
    for end in ["06:01", "14:00"] {
      tab.type("Ends", end)
      tab.click("Save")
      expect tab.screen().contains("A shift lasts from 1 minute to 16 hours.")
    }

    tab.type("Ends", "06:00")
    tab.click("Save")
    expect tab.is_visible("Saved for 2 days.")
    expect tab.texts(css("thead th"))[1..] == ["Name", "Mon 1 Mar", "Tue 2 Mar", "Wed 3 Mar"]
    expect tab.texts(css("tbody tr:first-child > *"))[1..]
      == ["ann", "14:00–06:00", "–", "14:00–06:00"]

    for step in ["Select bo", "Set shifts"] { tab.click(step) }
    tab.type("Entry", "Off")
    tab.click("Save")
    expect column(tab, 3) == ["14:00–06:00", "Off"]

    for step in ["Select ann", "Set shifts"] { tab.click(step) }
    tab.type("Entry", "Clear the entry")
    tab.click("Save")
    expect column(tab, 3) == ["–", "Off"] and column(tab, 5) == ["14:00–06:00", "–"]

    tab.type("Desk", "Kitchen")
    expect column(tab, 2) == ["cy"] and column(tab, 3) == ["14:00–06:00"]
  })
}

test "the roster leaves out days that are over, until they're asked for" with scenarios, test_tabs {
  play(() => {
    hotel = open_hotel()
    hotel.add_fasting(hotel.spa, ["ann"])
    hotel.set_hours(["ann"], :off)
    wait_until("13:00", day: 2)
    tab = hotel.planner.open_tab("/roster")
    expect tab.texts(css("tbody tr > *"))[1..] == ["ann", "–", "–"]
    tab.click("Days that are over")
    expect tab.texts(css("tbody tr > *"))[1..] == ["ann", "Off", "–", "–"]
    tab.type("Desk", "Kitchen")
    expect tab.is_visible("Nobody works at this desk yet.")
  })
}
