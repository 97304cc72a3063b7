import calls { Seen }
import test_tabs { role }
import server/scenarios { becomes_true, kill, start }
import ../share/hotel_clock { Zone }
import ./days
import ./helpers { fasting_at, Hotel, hotel_with_sheet, open_hotel, refusal, wait_until }
import ./main { play }

fn sunset_refusal(hotel: Hotel, sunset: Str) -> Text {
  hotel.set_evening(sunset, 20) catch error { return copy error.message }
  "It wasn't refused."
}

// ## The earliest sunset

test "a new sunset waits for whoever is away" with scenarios, test_tabs {
  play(() => {
    hotel = hotel_with_sheet()
    wait_until("18:25")
    for sunset in ["18:05", "18:30", "18:39"] {
      expect sunset_refusal(hotel, sunset).contains("can't be before 18:40")
      expect hotel.times(1) == "ann 18:20, bo 18:40"
    }

    tab = hotel.planner.open_tab("/days/2027-03-01")
    for step in ["Edit day", "Sunset and break length…"] { tab.click(step) }
    tab.type("Sunset time", "18:05")
    tab.click("Save")
    expect tab.screen().contains("This sunset can't be before 18:40")
    tab.type("Sunset time", "18:40")
    tab.click("Save")
    expect hotel.times(1) == "ann 18:40, bo 19:00"
  })
}

test "a new sunset isn't a time that has gone" with scenarios {
  play(() => {
    hotel = hotel_with_sheet()
    wait_until("18:10")
    expect sunset_refusal(hotel, "18:05").contains("can't be before 18:10")
    hotel.set_evening("18:15", 20)
    expect hotel.times(1) == "ann 18:15, bo 18:35"
    wait_until("18:12")
    expect hotel.take_back(1) succeeds
  })
}

test "waves that would pass midnight are named before a sunset that's too early" with scenarios {
  play(() => {
    hotel = open_hotel()
    hotel.add_fasting(hotel.spa, ["ann", "bo", "cy"])
    hotel.publish(1)
    wait_until("18:10")
    expect hotel.set_evening("18:05", 120) fails e
      and e.message.starts_with("The waves would run past midnight.")
    expect hotel.set_evening("18:05", 30) fails e
      and e.message.starts_with("This sunset can't be before 18:10")
    expect hotel.times(1) == "ann 18:20, bo 18:40, cy 19:00"
  })
}

test "a break that had begun binds a second correction too, even after a restart" with scenarios {
  play(() => {
    hotel = hotel_with_sheet()
    wait_until("18:45")
    hotel.set_evening("19:40", 20)
    kill()
    start([])
    wait_until("18:46")
    expect sunset_refusal(hotel, "18:50").contains("can't be before 19:00")
    hotel.set_evening("19:00", 20)
    expect hotel.times(1) == "ann 19:00, bo 19:20"
  })
}

test "a break counts at any desk, from its first minute" with scenarios {
  play(() => {
    hotel = open_hotel()
    hotel.add_fasting(hotel.spa, ["ann"])
    hotel.add_fasting(hotel.kitchen, ["bo", "cy", "di"])
    hotel.publish(1)
    wait_until("18:40")
    expect sunset_refusal(hotel, "18:59").contains("can't be before 19:00")
  })
}

test "after 19:59 no sunset is late enough, and the refusal says so" with scenarios {
  play(() => {
    hotel = hotel_with_sheet()
    wait_until("19:59")
    expect sunset_refusal(hotel, "19:58").contains("can't be before 19:59")
    wait_until("20:00")
    expect sunset_refusal(hotel, "19:59")
      == "This sunset would have to be 20:00 or later, so it's too late to change it."
  })
}

test "a draft's sunset can be one that has gone" with scenarios {
  play(() => {
    hotel = open_hotel()
    hotel.add_fasting(hotel.spa, ["ann", "bo"])
    wait_until("18:25")
    hotel.set_evening("18:05", 20)
    expect hotel.times(1) == "ann 18:25, bo 18:45"
  })
}

test "saving the same sunset or the same clock isn't a correction" with scenarios {
  play(() => {
    hotel = hotel_with_sheet()
    wait_until("18:25")
    expect hotel.set_evening("18:20", 20) succeeds
    expect hotel.planner.send(Server.days.set_zone(:gulf)) succeeds
  })
}

// ## The hotel's clock

test "another clock keeps every sheet's times, and moves the countdown" with scenarios, test_tabs {
  play(() => {
    hotel = open_hotel()
    hotel.add_fasting(hotel.spa, ["ann"])
    phone = fasting_at(hotel.spa, "bo").open_tab("/")
    for day in [1, 2] { hotel.publish(day) }
    expect becomes_true(5s, () => phone.screen().contains("Starts in 5 h 40 min."))

    expect hotel.set_zone_and_confirm(:arabia) == ""
    expect hotel.times(1) == "ann 18:20, bo 18:40" and hotel.times(2) == "bo 18:21, ann 18:41"
    expect becomes_true(5s, () => phone.screen().contains("Starts in 6 h 40 min."))
  })
}

test "an earlier clock is accepted while it puts sunset ahead, and a break keeps its real end"
    with scenarios {
  play(() => {
    hotel = hotel_with_sheet()
    wait_until("18:25")
    hotel.planner.send(Server.days.set_zone(:arabia))
    expect sunset_refusal(hotel, "17:39").contains("can't be before 17:40")
    expect refusal(hotel.planner, Server.days.set_zone(:gulf)).contains("can't be before 18:40")
    hotel.set_evening("17:40", 20)

    wait_until("19:30", zone: :arabia)
    expect refusal(hotel.planner, Server.days.set_zone(:gulf)).contains("20:30 or later")
  })
}

test "an earlier clock is refused if sunset would still have gone" with scenarios {
  play(() => {
    hotel = hotel_with_sheet()
    wait_until("19:21")
    expect refusal(hotel.planner, Server.days.set_zone(:arabia)).contains("can't be before 18:21")
  })
}

test "a later clock is refused once it would put sunset in the past, until the day is over"
    with scenarios, test_tabs {
  play(() => {
    hotel = hotel_with_sheet()
    hotel.planner.send(Server.days.set_zone(:arabia))
    wait_until("18:25", zone: :arabia)
    tab = hotel.planner.open_tab("/days")
    for step in ["The hotel's clock", Zone.gulf.label] { tab.click(step) }
    expect tab.screen().contains("On that clock, today's sunset can't be before 19:40")
    tab.close()

    wait_until("23:59", zone: :arabia)  // It's already tomorrow on the later clock.
    expect refusal(hotel.planner, Server.days.set_zone(:gulf)).contains("too late")
    wait_until("00:00", day: 2, zone: :arabia)
    hotel.planner.send(Server.days.set_zone(:gulf))
  })
}

// ## A sheet whose breaks have begun

test "a later sunset doesn't let an evening's minutes be erased, even after a restart"
    with scenarios {
  play(() => {
    hotel = hotel_with_sheet()
    wait_until("19:10")
    hotel.set_evening("19:30", 20)
    for _ in 0..2 {
      expect hotel.set_evening("19:30", 30) fails e and e.message.contains("length can't change")
      expect hotel.take_back(1) fails e and e.message.starts_with("The breaks have begun")
      kill()
      start([])
    }

    expect hotel.place(2, "bo").waited == 20
  })
}

test "nor does an earlier clock, and the menu doesn't offer it" with scenarios, test_tabs {
  play(() => {
    hotel = hotel_with_sheet()
    wait_until("18:25")
    hotel.planner.send(Server.days.set_zone(:arabia))
    expect hotel.take_back(1) fails e and e.message.starts_with("The breaks have begun")
    expect hotel.set_evening("18:20", 30) fails e and e.message.contains("length can't change")

    tab = hotel.planner.open_tab("/days/2027-03-01")
    tab.click("Edit day")
    expect tab.texts(role(:menuitem)) == ["Sunset and break length…"]
  })
}

test "a sheet has begun at its sunset, even if nobody has left" with scenarios {
  play(() => {
    hotel = open_hotel()
    hotel.publish(1)
    wait_until("18:20")
    hotel.set_evening("19:30", 20)
    expect hotel.take_back(1) fails e and e.message.starts_with("The breaks have begun")
  })
}

test "a sunset that passed while the sheet was a draft doesn't count" with scenarios {
  play(() => {
    hotel = open_hotel()
    hotel.add_fasting(hotel.spa, ["ann"])
    wait_until("18:25")
    hotel.set_evening("19:20", 20)
    hotel.publish(1)
    expect hotel.set_evening("19:20", 30) succeeds
    expect hotel.take_back(1) succeeds
  })
}
