import calls { Edit }
import tasks
import test_tabs { css }
import server/scenarios
import ../share/hotel_clock { Zone }
import ../share/hours { shift }
import ./changes
import ./days
import ./desk_requests
import ./helpers { march, refusal, sheet_with_end_of_shift, spa_of_six, wait_until }
import ./main { play }
import ./roster

// ## A change of shift

test "someone who is marked off comes off the sheet, and isn't put back" with scenarios {
  play(() => {
    hotel = sheet_with_end_of_shift()
    expect hotel.set_hours_and_confirm(["ann"], :off) == "ann off"
    expect hotel.times(1) == "bo 18:40, di 19:00, cy ends 19:00" and hotel.off_duty(1) == ["ann"]

    planner = hotel.planner
    expect planner.send(Server.changes.swap(hotel.slot("cy"), hotel.slot("bo"))) fails _
    planner.send(Server.changes.move(hotel.slot("cy"), 0))
    expect refusal(planner, Server.changes.swap(hotel.slot("cy"), hotel.slot("di")))
      .starts_with("cy isn't at work")

    expect hotel.set_hours_and_confirm(["ann"], :unset) == ""
    expect hotel.times(1) == "cy 18:20, bo 18:40, di 19:00"
    hotel.ask_for("ann")
    expect hotel.times(1) == "cy 18:20, bo 18:40, di 19:00, ann 19:20"
  })
}

test "during the evening, a wave that has left stays and the rest follow their shifts"
    with scenarios {
  play(() => {
    hotel = sheet_with_end_of_shift()
    wait_until("18:25")
    expect hotel.set_hours_and_confirm(["ann", "bo"], :off) == "bo off"
    expect hotel.times(1) == "ann 18:20, di 19:00, cy ends 19:00" and hotel.off_duty(1) == ["bo"]
    expect hotel.set_hours_and_confirm(["cy"], shift("10:00", "23:00")) == "cy 18:40"
    expect hotel.set_hours_and_confirm(["di"], shift("10:00", "18:50")) == "di ends 18:50"
    expect hotel.times(1) == "ann 18:20, cy 18:40, di ends 18:50"
    expect ["ann", "bo", "cy", "di"].map(name => hotel.place(2, name).waited) == [0, 0, 20, 30]
  })
}

test "a wave has left once its minute is over" with scenarios {
  play(() => {
    hotel = sheet_with_end_of_shift()
    (changed_at, expected) = each(("18:40", "bo off"), ("18:41", ""))
    wait_until(changed_at)
    expect hotel.set_hours_and_confirm(["bo"], :off) == expected
  })
}

test "someone who kept a wave that had left isn't given another unless they're on duty"
    with scenarios {
  play(() => {
    hotel = sheet_with_end_of_shift()
    wait_until("18:25")
    hotel.set_hours(["ann"], shift("19:00", "23:00"))
    moving = Server.changes.move(hotel.slot("ann"), 3)
    expect refusal(hotel.planner, moving).starts_with("ann isn't on duty at sunset")
    wait_until("19:21")  // It's now only a record of what happened.
    hotel.planner.send(moving)
  })
}

test "End of shift is only placed afresh when that end changes" with scenarios {
  play(() => {
    hotel = sheet_with_end_of_shift()
    expect hotel.set_hours_and_confirm(["ann"], :off) == "ann off"
    expect hotel.set_hours_and_confirm(["cy"], shift("11:00", "19:00")) == ""
    (hours, expected) = each(
      (shift("10:00", "18:59"), "cy 18:20"),
      (Hours.unset, "cy 18:20"),
      (shift("18:21", "19:00"), "cy off"),
    )
    expect hotel.set_hours_and_confirm(["cy"], hours) == expected
  })
}

test "several are placed afresh in the usual order, each with their own choice" with scenarios {
  play(() => {
    hotel = spa_of_six()
    hotel.ask_for("bo", :later)
    hotel.set_hours(["bo", "cy", "di"], shift("10:00", "18:30"))
    hotel.publish(1)
    hotel.set_hours(["ed"], shift("10:00", "18:30"))
    hotel.ask_for("ed")
    hotel.ask_for("fay")
    hotel.planner.send(Server.changes.move(hotel.slot("fay"), 5))
    expect hotel.set_hours_and_confirm(["ed", "di", "cy", "bo"], :unset)
      == "bo 20:20, cy 18:40, di 19:00, ed 19:20"
  })
}

test "a shift that's corrected after it has ended keeps the minutes that were waited"
    with scenarios {
  play(() => {
    hotel = sheet_with_end_of_shift()
    wait_until("19:30")
    expect hotel.set_hours_and_confirm(["cy"], shift("10:00", "19:15")) == "cy ends 19:15"
    expect hotel.place(2, "cy").waited == 55
  })
}

test "someone is placed afresh at the desk that they now work at, or else comes off"
    with scenarios {
  play(() => {
    hotel = sheet_with_end_of_shift()
    wait_until("19:00")
    has_desk = each(true, false)
    desk_id = if has_desk { some(copy hotel.kitchen) } else { none }
    hotel.set_desk("cy", desk_id)
    expect hotel.set_hours_and_confirm(["cy"], :unset)
      == if has_desk { "cy 19:00" } else { "cy off" }
    expect hotel.sheet(1).desks[0].places.map(place => place.name) == ["ann", "bo", "di"]
  })
}

test "with no place before midnight, they come off and keep their request" with scenarios {
  play(() => {
    hotel = sheet_with_end_of_shift()
    wait_until("23:41")
    expect hotel.set_hours_and_confirm(["cy"], shift("10:00", "02:00")) == "cy off"
    expect hotel.place(2, "cy").waited == 0
    hotel.set_hours(["cy"], :off)
    expect hotel.off_duty(1) == ["cy"]
  })
}

test "one change reaches every published day in its run" with scenarios {
  play(() => {
    hotel = sheet_with_end_of_shift()
    hotel.publish(2)
    expect hotel.set_hours_and_confirm(["di"], shift("10:00", "18:30"), last_day: 3)
      == "di ends 18:30, di ends 18:30"
    expect hotel.times(2) == "cy 18:21, bo 19:01, ann 19:21, di ends 18:30"
  })
}

test "when one change places people on two days, the first day's new minutes decide the second"
    with scenarios {
  play(() => {
    hotel = spa_of_six()
    hotel.set_hours(["bo", "cy", "di"], shift("10:00", "18:30"), last_day: 2)
    for day in [1, 2] { hotel.publish(day) }
    expect hotel.times(1) == "ann 18:20, bo ends 18:30, cy ends 18:30, di ends 18:30"
    expect hotel.times(2) == "bo 18:21, ann 18:41, cy ends 18:30, di ends 18:30"

    expect hotel.set_hours_and_confirm(["bo", "cy", "di"], :unset, last_day: 2)
      == "bo 18:40, cy 19:00, cy 19:21, di 19:01, di 19:20"
    expect hotel.times(1) == "ann 18:20, bo 18:40, cy 19:00, di 19:20"
    expect hotel.times(2) == "bo 18:21, ann 18:41, di 19:01, cy 19:21"
  })
}

test "a change of shift that races with a late request never leaves a break outside it"
    with scenarios {
  play(() => {
    hotel = sheet_with_end_of_shift()
    racing = [
      hotel.planner.new_call(
        Server.roster.set(hotel.roster_change(["ed"], shift("10:00", "19:10")))
      ),
      hotel.planner.new_call(Server.desk_requests.ask(march(1), hotel.id_of("ed"), :iftar)),
    ]

    simulate(only: [], () => { _ = tasks.map_index(2, i => racing[i].send()) })
    has_shift = hotel.hours_at_spa("ed")[0] is :shift(_)
    expect hotel.times(1).contains(if has_shift { "ed ends 19:10" } else { "ed 19:20" })
  })
}

// ## A change of sunset, length or clock

test "a later sunset sends people to End of shift, and then off the sheet"
    with scenarios, test_tabs {
  play(() => {
    hotel = sheet_with_end_of_shift()
    expect hotel.set_hours_and_confirm(["bo"], shift("10:00", "18:45")) == ""
    expect hotel.times(1) == "ann 18:20, bo 18:40, di 19:00, cy ends 19:00"
    expect hotel.set_evening("18:25", 20) fails e and e.message.contains("you confirmed")
    expect hotel.set_evening_and_confirm("18:25", 20) == "bo ends 18:45"
    expect hotel.times(1) == "ann 18:25, di 19:05, bo ends 18:45, cy ends 19:00"
    expect ["bo", "cy"].map(name => hotel.place(2, name).waited) == [20, 35]

    tab = hotel.planner.open_tab("/days/2027-03-01")
    for step in ["Edit day", "Sunset and break length…"] { tab.click(step) }
    tab.type("Sunset time", "18:45")
    tab.click("Save")
    expect tab.is_visible("Mon 1 Mar: bo comes off the sheet.")
    tab.click("Go back")
    expect hotel.times(1).starts_with("ann 18:25") and tab.value("Sunset time") == "18:45"
    for step in ["Save", "Confirm"] { tab.click(step) }
    expect hotel.times(1) == "ann 18:45, di 19:25, cy ends 19:00"
    expect hotel.place(2, "cy").waited == 15 and hotel.off_duty(1) == ["bo"]
  })
}

test "a shorter break or an earlier sunset gives nobody a place, and may take one away"
    with scenarios {
  play(() => {
    hotel = sheet_with_end_of_shift()
    hotel.set_hours(["bo"], shift("18:15", "23:00"))
    expect hotel.set_evening_and_confirm("18:20", 5) == ""
    expect hotel.set_evening_and_confirm("18:14", 5) == "bo off"
    expect hotel.set_evening_and_confirm("18:20", 5) == ""
    expect hotel.times(1) == "ann 18:20, di 18:30, cy ends 19:00"
  })
}

test "a longer break can pass midnight only in a wave that it leaves empty" with scenarios {
  play(() => {
    hotel = sheet_with_end_of_shift()
    expect hotel.set_evening_and_confirm("18:20", 120) fails e
      and e.message.contains("past midnight")
    hotel.set_hours(["di"], shift("10:00", "22:00"))
    expect hotel.set_evening_and_confirm("18:20", 120) == "di ends 22:00"
  })
}

test "a correction waits for someone who is away, even though it takes them off" with scenarios {
  play(() => {
    hotel = sheet_with_end_of_shift()
    wait_until("18:25")
    hotel.set_hours(["ann"], :off)
    expect hotel.set_evening_and_confirm("18:20", 20) == ""
    expect hotel.set_evening_and_confirm("18:30", 20) fails e
      and e.message.contains("can't be before 18:40")
    expect hotel.set_evening_and_confirm("18:40", 20) == "ann off"
  })
}

test "an earlier clock doesn't bring back a wave outside someone's shift"
    with scenarios, test_tabs {
  play(() => {
    hotel = sheet_with_end_of_shift()
    wait_until("18:25")
    hotel.set_hours(["ann"], :off)
    expect refusal(hotel.planner, Server.days.set_zone(:arabia)).contains("you confirmed")

    tab = hotel.planner.open_tab("/days")
    for step in ["The hotel's clock", Zone.arabia.label] { tab.click(step) }
    expect tab.is_visible("Mon 1 Mar: ann comes off the sheet.")
    tab.click("Confirm")
    expect hotel.times(1) == "bo 18:40, di 19:00, cy ends 19:00"
  })
}
