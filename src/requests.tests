import calls { ExportCall, Seen }
import tasks
import test_tabs { BrowserTab, css }
import server/scenarios { anonymous, becomes_true, kill, start, TestClient, wait }
import ../share/evening { Turn }
import ../share/hours { shift }
import ./helpers {
  ask, choices, fasting_at, hotel_with_sheet, invited, joined, march, open_hotel, refusal,
  sheet_with_end_of_shift, staff_at, wait_until,
}
import ./changes
import ./desk_requests
import ./main { play }
import ./my_breaks
import ./sheets

test "staff choose day by day, or ask for all the open days at once" with scenarios, test_tabs {
  play(() => {
    tab = staff_at(open_hotel().spa, "ann").open_tab("/")
    expect tab.texts(css(".coming small")) == ["Sunset 18:20", "Sunset 18:21", "Sunset 18:22"]
    tab.click("Can go later, Tue 2 Mar")
    expect choices(tab) == ["No break", "Can go later", "No break"]
    tab.click("Iftar on all 2 open days")
    expect choices(tab) == ["At iftar", "Can go later", "At iftar"]
    tab.resize(360, 740)
    expect not tab.overflows_horizontally(css(".coming"))
    tab.click("No break, Today")
    expect choices(tab) == ["No break", "Can go later", "At iftar"]
  })
}

test "nobody asks for a day that's over, or that has no sunset" with scenarios {
  play(() => {
    ann = staff_at(open_hotel().spa, "ann")
    expect refusal(ann, Server.requests.ask(march(9), :iftar)) == "That day has no sheet."
    wait_until("00:00", day: 2)
    expect refusal(ann, Server.requests.ask(march(1), :iftar))
      == "That day is over, so it can't change."
    ann.send(Server.requests.ask_for_open_days())
    mine = ann.send(Server.my_breaks.overview()) else never
    expect mine.days.map(day => day.choice is not none) == [false, true, true]
  })
}

test "a stranger who joins sees nothing, and can't ask" with scenarios, test_tabs {
  play(() => {
    (_, stranger) = (open_hotel(), joined("mal"))
    asking = Server.requests.ask(march(1), :iftar)
    tab = stranger.open_tab("/")
    expect tab.is_visible("You aren't at a desk yet")
    expect not tab.is_visible("No break for a run of days")
    expect stranger.send(Server.my_breaks.overview()) is none
    expect refusal(stranger, asking) == "Only someone who works at a desk can have a break."
    expect anonymous().send(asking) fails e and e.kind is :signed_out
  })
}

// ## Late requests

test "a late request moves nobody, even if it's from whoever has waited most"
    with scenarios, test_tabs {
  play(() => {
    hotel = open_hotel()
    (_, bo) = (fasting_at(hotel.spa, "ann"), staff_at(hotel.spa, "bo"))
    ask(bo, 1, :iftar)
    hotel.publish(1)
    hotel.publish(2)

    tab = bo.open_tab("/")
    tab.click("Ask late for iftar, Tue 2 Mar")
    tab.set_network(each(:ok, :lost_request(1), :lost_reply(1)))
    tab.click("Join the sheet")
    wait(45s)
    expect tab.texts(css(".coming time")) == ["18:40–19:00", "18:41–19:01"]
    expect not tab.has_text(css("body"), "only a planner can change")
    expect hotel.times(2) == "ann 18:21, bo 18:41" and hotel.place(2, "bo").is_late
  })
}

test "someone can join a published sheet with an offer to go last" with scenarios, test_tabs {
  play(() => {
    hotel = open_hotel()
    hotel.publish(1)
    tab = staff_at(hotel.spa, "ann").open_tab("/")
    expect tab.is_visible("You aren't on today's sheet, but you can still ask for a free place.")
    for step in ["Go last, Today", "Join the sheet"] { tab.click(step) }
    expect hotel.place(1, "ann").has_offered
  })
}

test "a late request isn't given a time that has gone, or one past midnight" with scenarios {
  play(() => {
    hotel = open_hotel()
    hotel.publish(1)
    (ann, (_, bo_id)) = (staff_at(hotel.kitchen, "ann"), invited("bo", desk_id: hotel.kitchen))
    wait_until("18:41")
    ask(ann, 1, :iftar)
    wait_until("23:41")
    expect refusal(hotel.planner, Server.desk_requests.ask(march(1), bo_id, :iftar))
      == "There's no free place left before midnight."
    expect hotel.times(1) == "ann 19:00" and hotel.place(1, "ann").turn == :wave(2)
  })
}

test "a late offer that has no place is told if asking for iftar would get one"
    with scenarios, test_tabs {
  play(() => {
    hotel = hotel_with_sheet()
    hotel.planner.send(Server.changes.move(hotel.slot("bo"), 16))
    tab = staff_at(hotel.spa, "cy").open_tab("/")
    for step in ["Go last, Today", "Join the sheet"] { tab.click(step) }
    expect tab.is_visible(
      "Going last would run past midnight, but asking for iftar would get a place."
    )
    expect hotel.times(1) == "ann 18:20, bo 23:40"

    for step in ["Ask late for iftar, Today", "Join the sheet"] { tab.click(step) }
    expect hotel.times(1) == "ann 18:20, cy 18:40, bo 23:40"
  })
}

test "an offer isn't pointed to a free place that has left" with scenarios {
  play(() => {
    hotel = hotel_with_sheet()
    hotel.planner.send(Server.changes.move(hotel.slot("bo"), 16))
    offer = Server.desk_requests.ask(march(1), invited("cy", desk_id: hotel.spa).1, :later)
    wait_until("23:20")
    expect refusal(hotel.planner, offer).ends_with("asking for iftar would get a place.")
    wait_until("23:21")
    expect refusal(hotel.planner, offer) == "There's no free place left before midnight."
  })
}

test "staff can ask until an hour after sunset, and then only a planner can"
    with scenarios, test_tabs {
  play(() => {
    hotel = hotel_with_sheet()
    (cy, (di, di_id)) = (staff_at(hotel.spa, "cy"), invited("di", desk_id: hotel.spa))
    wait_until("19:20")
    ask(cy, 1, :iftar)
    tab = di.open_tab("/")
    expect tab.is_visible("Ask late for iftar, Today")

    wait_until("19:21")
    for choice in Choice.all {
      expect refusal(di, Server.requests.ask(march(1), choice))
        == "Requests for this sheet closed at 19:20. See a planner."
    }

    expect di.send(Server.my_breaks.overview())?.days[0].choice is none
    expect becomes_true(1m, () => tab.texts(css(".coming .badge")) == ["See a planner"])
    expect tab.texts(css(".tonight .news")) == [
      "You aren't on today's sheet, and requests have closed. See a planner if you need a break.",
    ]
    expect tab.count(css(".coming li:first-child button")) == 0

    hotel.planner.send(Server.desk_requests.ask(march(1), di_id, :iftar))
    expect hotel.times(1) == "ann 18:20, bo 18:40, cy 19:20, di 19:40"
    expect hotel.place(1, "di").is_late
    ask(di, 2, :iftar)
    expect hotel.place(2, "di").waited == 80
  })
}

test "a planner can still ask for themselves at night, from either screen"
    with scenarios, test_tabs {
  play(() => {
    hotel = hotel_with_sheet()
    (pat, pat_id) = invited("pat", :planner, desk_id: hotel.spa)
    wait_until("23:35")
    if each(true, false) {
      pat.send(Server.desk_requests.ask(march(1), pat_id, :iftar))
    } else {
      tab = pat.open_tab("/")
      for step in ["Ask late for iftar, Today", "Join the sheet"] { tab.click(step) }
    }

    expect hotel.times(1) == "ann 18:20, bo 18:40, pat 23:40"
  })
}

test "at night, staff can still ask for a draft, or for tomorrow's sheet"
    with scenarios, test_tabs {
  play(() => {
    hotel = open_hotel()
    cy = staff_at(hotel.spa, "cy")
    hotel.publish(2)
    wait_until("23:35")
    tab = cy.open_tab("/")
    for step in ["At iftar, Today", "Ask late for iftar, Tue 2 Mar", "Join the sheet"] {
      tab.click(step)
    }

    expect hotel.times(1) == "cy 23:40" and hotel.times(2) == "cy 18:21"
  })
}

test "a late request whose place is too late gets End of shift, until the shift ends"
    with scenarios {
  play(() => {
    hotel = sheet_with_end_of_shift()
    (gus, gus_id) = invited("gus", desk_id: hotel.spa)
    ask(gus, 2, :iftar)
    hotel.set_hours(["gus"], shift("10:00", "19:10"))
    (asked_at, choice) = (each("18:25", "19:09", "19:10"), each(Choice.iftar, Choice.later))
    wait_until(asked_at)
    if asked_at == "19:10" {
      ended = "That shift ended at 19:10, so it's too late for a break."
      expect refusal(gus, Server.requests.ask(march(1), choice)) == ended
      expect refusal(hotel.planner, Server.desk_requests.ask(march(1), gus_id, choice)) == ended
      expect hotel.place(2, "gus").waited == 0
    } else {
      ask(gus, 1, choice)
      expect hotel.times(1) == "ann 18:20, bo 18:40, di 19:00, cy ends 19:00, gus ends 19:10"
      expect hotel.place(2, "gus").waited == 50
    }
  })
}

test "a shift's end is named before the closing of requests, and a run still withdraws after both"
    with scenarios {
  play(() => {
    hotel = open_hotel()
    (ann, bo) = (fasting_at(hotel.spa, "ann"), staff_at(hotel.spa, "bo"))
    hotel.set_hours(["ann"], :off)
    hotel.set_hours(["bo"], shift("10:00", "19:00"))
    hotel.publish(1)
    hotel.set_hours(["ann"], :unset)
    wait_until("19:21")
    asking = Server.requests.ask(march(1), :iftar)
    expect refusal(ann, asking) == "Requests for this sheet closed at 19:20. See a planner."
    expect refusal(bo, asking) == "That shift ended at 19:00, so it's too late for a break."
    expect hotel.sheet(1).desks[0].unplaced.map(it => it.name) == ["ann"]

    expect ann.send(Server.requests.withdraw_run(march(1), march(1))).count == 1
    expect hotel.sheet(1).desks[0].unplaced.is_empty() and hotel.off_duty(1).is_empty()
  })
}

test "someone who isn't on duty can ask for a draft, but never late" with scenarios {
  play(() => {
    hotel = open_hotel()
    (fay, fay_id) = invited("fay", desk_id: hotel.spa)
    hotel.set_hours(["fay"], each(:off, shift("18:21", "02:00"), shift("09:00", "18:20")))
    ask(fay, 1, :later)
    hotel.publish(1)
    for asked_at in ["13:00", "18:25", "21:00"] {
      wait_until(asked_at)
      expect refusal(fay, Server.requests.ask(march(1), :iftar)).contains("on duty at sunset")
      expect refusal(hotel.planner, Server.desk_requests.ask(march(1), fay_id, :iftar))
        .contains("on duty at sunset")
    }

    expect fay.send(Server.my_breaks.overview())?.days[0].choice == Choice.later
  })
}

test "with no wave left, a late request gets End of shift unless that's after midnight"
    with scenarios {
  play(() => {
    hotel = hotel_with_sheet()
    hotel.set_evening("18:25", 20)
    asking = Server.desk_requests.ask(march(1), invited("cy", desk_id: hotel.spa).1, :iftar)
    wait_until("23:50")  // The next wave would leave at 00:05.
    hotel.set_hours(["cy"], shift("12:00", "00:01"))
    expect refusal(hotel.planner, asking) == "There's no free place left before midnight."
    hotel.set_hours(["cy"], shift("12:00", "00:00"))
    hotel.planner.send(asking)
    expect hotel.times(1) == "ann 18:25, bo 18:45, cy ends 00:00"
  })
}

test "of four who ask at once for the last place at sunset, one gets it" with scenarios {
  play(() => {
    hotel = open_hotel()
    _ = fasting_at(hotel.kitchen, "ann")
    late = ["bo", "cy", "di", "ed"].map(name => staff_at(hotel.kitchen, name))
    hotel.publish(1)
    simulate(only: [], () => { _ = tasks.map_index(late.size, i => ask(late[i], 1, :iftar)) })
    expect hotel.sheet(1).desks[0].places.map(place => place.turn)
      == [0, 0, 1, 1, 2].map(wave => Turn.wave(wave))
    expect hotel.place(1, "ann").turn == :wave(0)
  })
}

test "a request that races with publishing is never lost" with scenarios {
  play(() => {
    hotel = open_hotel()
    (_, bo) = (fasting_at(hotel.spa, "ann"), staff_at(hotel.spa, "bo"))
    racing = [
      hotel.planner.new_call(Server.sheets.publish(Seen.of(hotel.sheet(1)))),
      bo.new_call(Server.requests.ask(march(1), :iftar)),
    ]

    simulate(only: [], () => { _ = tasks.map_index(2, i => racing[i].send()) })
    expect hotel.times(1) == "ann 18:20, bo 18:40"
    expect hotel.sheet(1).is_published == hotel.place(1, "bo").is_late
  })
}

test "a late request gets one break, through crashes and a failing disk" with scenarios {
  play(() => {
    hotel = open_hotel()
    ann = staff_at(hotel.spa, "ann").with_header("idempotency-key", "late")
    hotel.publish(1)
    asking = Server.requests.ask(march(1), :iftar)
    _ = simulate(() => ann.post_call(asking))
    kill()
    start([])
    ann.send(asking)
    expect hotel.times(1) == "ann 18:20"
  })
}
