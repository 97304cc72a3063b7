import test_tabs { css }
import server/scenarios { becomes_true, kill, start, wait }
import ../share/hours { shift }
import ./desks
import ./helpers { ask, fasting_at, march, open_hotel, refusal, spa_of_six, wait_until }
import ./main { play }
import ./people
import ./requests

test "those who have waited most on earlier days go first, from each day's own sunset"
    with scenarios {
  play(() => {
    hotel = open_hotel()
    for name in ["ann", "bo", "cy"] { _ = fasting_at(hotel.spa, name) }
    expect hotel.times(2) == "ann 18:21, bo 18:41, cy 19:01"  // A draft's minutes don't count.

    hotel.publish(1)
    hotel.publish(2)
    expect hotel.times(1) == "ann 18:20, bo 18:40, cy 19:00"
    expect hotel.times(2) == "cy 18:21, bo 18:41, ann 19:01"
    expect hotel.times(3) == "bo 18:22, ann 18:42, cy 19:02"  // Only Bo has had no sunset.
    expect [1, 2, 3].map(day => hotel.place(day, "bo").waited) == [0, 20, 40]
  })
}

test "minutes count and not waves, they follow someone to a new desk, and later days don't count"
    with scenarios {
  play(() => {
    hotel = open_hotel()
    hotel.planner.send(Server.days.add(march(4), "18:30\n18:31", 5))
    (ann, _) = (fasting_at(hotel.spa, "ann"), fasting_at(hotel.spa, "bo"))
    for name in ["cy", "di"] { _ = fasting_at(hotel.kitchen, name) }
    hotel.publish(3)
    hotel.publish(4)
    expect hotel.times(5).starts_with("bo 18:31, ann 18:36")
    expect hotel.times(2).starts_with("ann 18:21, bo 18:41")

    wait_until("13:00", day: 5)
    ask(ann, 5, none)
    hotel.set_desk("bo", hotel.kitchen)
    expect hotel.times(5) == "bo 18:31, cy 18:31, di 18:36"
  })
}

test "last year's waiting doesn't count" with scenarios {
  play(() => {
    (hotel, next_year) = (open_hotel(), march(1).plus_days(330) else never)
    hotel.planner.send(Server.days.add(next_year, "18:00", 20))
    for name in ["ann", "bo"] { _ = fasting_at(hotel.spa, name) }
    hotel.publish(1)
    sheet = hotel.planner.send(Server.sheets.page(next_year)).sheet
    expect sheet.desks[0].places.map(place => place.waited) == [0, 0]
  })
}

test "a day counts the 60 days before it, and no more" with scenarios {
  play(() => {
    (hotel, sixty_later) = (open_hotel(), march(1).plus_days(60) else never)
    hotel.planner.send(Server.days.add(sixty_later, "18:50\n18:51", 20))
    hotel.add_fasting(hotel.spa, ["ann", "bo"])
    hotel.publish(1)
    for (date, minutes) in [(sixty_later, 20), (sixty_later.plus_days(1) else never, 0)] {
      sheet = hotel.planner.send(Server.sheets.page(date)).sheet
      expect sheet.desks[0].places.map(place => place.waited) == [minutes, 0]
    }
  })
}

test "an offer to go later is taken up, and taking it back restores one's place" with scenarios {
  play(() => {
    hotel = open_hotel()
    (ann, bo) = (fasting_at(hotel.spa, "ann"), fasting_at(hotel.spa, "bo"))
    ask(ann, 1, :later)
    expect hotel.times(1) == "bo 18:20, ann 18:40"
    ask(ann, 1, :iftar)
    expect hotel.times(1) == "ann 18:20, bo 18:40"

    // Withdrawing does lose it.
    for person in [bo, ann] {
      ask(person, 1, none)
      wait(1s)
      ask(person, 1, :iftar)
    }

    expect hotel.times(1) == "bo 18:20, ann 18:40"
  })
}

test "a sheet is only published as the planner saw it, once, and by a planner" with scenarios {
  play(() => {
    hotel = open_hotel()
    stale = Server.sheets.publish(Seen.of(hotel.sheet(1)))
    ann = fasting_at(hotel.spa, "ann")
    expect refusal(hotel.planner, stale).starts_with("The waves have changed since you looked.")

    fresh = Server.sheets.publish(Seen.of(hotel.sheet(1)))
    expect ann.send(fresh) fails e and e.kind is :forbidden
    hotel.planner.send(fresh)
    expect refusal(hotel.planner, fresh) == "This sheet has already been published."
  })
}

test "a published break outlasts a restart, its owner's wishes and a move of desk" with scenarios {
  play(() => {
    hotel = open_hotel()
    ann = fasting_at(hotel.spa, "ann")
    hotel.publish(1)
    kill()
    start([])
    expect refusal(ann, Server.requests.ask(march(1), each(none, some(:later))))
      == "The sheet has been published, so only a planner can change this break."

    moving = Server.people.set_desk(hotel.place(1, "ann").person_id, hotel.kitchen)
    wait_until("18:39")
    expect refusal(hotel.planner, moving)
      .starts_with("They have a break at another desk on 2027-03-01.")
    wait_until("18:40")
    hotel.planner.send(moving)
    expect hotel.sheet(1).desks.map(desk => desk.places.size) == [1, 0]
    spa = Seen.of(hotel.planner.send(Server.desks.list())[0].details)
    expect refusal(hotel.planner, Server.desks.remove(hotel.spa, spa))
      == "That desk is on a published sheet, so it has to stay."
  })
}

test "a sheet published after sunset starts at the next wave, and counts from sunset"
    with scenarios {
  play(() => {
    hotel = open_hotel()
    _ = fasting_at(hotel.spa, "ann")
    wait_until("18:25")
    hotel.publish(1)
    expect hotel.times(1) == "ann 18:40" and hotel.place(2, "ann").waited == 20
  })
}

test "a sheet isn't published if it runs past midnight, or its day is over" with scenarios {
  play(() => {
    hotel = open_hotel()
    hotel.planner.send(Server.days.add(march(4), "18:01", 120))
    for name in ["ann", "bo", "cy"] { _ = fasting_at(hotel.spa, name) }
    expect hotel.publish(4) fails e and e.message.starts_with("The waves would run past midnight.")
    wait_until("00:00", day: 2)
    expect hotel.publish(1) fails e and e.message == "That day is over, so it can't change."
  })
}

// ## Shifts

test "only those who are at work at sunset get a place, and the rest who asked are listed apart"
    with scenarios {
  play(() => {
    hotel = spa_of_six()
    hotel.set_hours(["ann", "fay"], :off)
    hotel.set_hours(["bo"], shift("09:00", "18:20"))
    hotel.set_hours(["cy"], shift("18:21", "02:00"))
    hotel.set_hours(["di"], shift("18:20", "02:00"))
    expect hotel.times(1) == "di 18:20" and hotel.off_duty(1) == ["ann", "bo", "cy"]

    hotel.set_hours(["ann"], :unset)
    hotel.publish(1)
    expect hotel.times(1) == "ann 18:20, di 18:40" and hotel.off_duty(1) == ["bo", "cy"]
    expect ["bo", "cy", "di"].map(name => hotel.place(2, name).waited) == [0, 0, 20]
  })
}

test "a turn that comes too late is End of shift, whose minutes count" with scenarios {
  play(() => {
    hotel = spa_of_six()
    hotel.set_hours(["cy"], shift("10:00", "19:01"))
    expect hotel.times(1) == "ann 18:20, bo 18:40, cy 19:00, di 19:20"
    hotel.set_hours(["cy"], shift("10:00", "19:00"))
    hotel.publish(1)
    kill()
    start([])
    expect hotel.times(1) == "ann 18:20, bo 18:40, di 19:00, cy ends 19:00"
    expect hotel.times(2) == "cy 18:21, di 18:41, bo 19:01, ann 19:21"
    expect ["cy", "di", "bo", "ann"].map(name => hotel.place(2, name).waited) == [40, 40, 20, 0]
  })
}

test "a sheet isn't published if a shift has changed its waves since the planner looked"
    with scenarios {
  play(() => {
    hotel = spa_of_six()
    stale = Server.sheets.publish(Seen.of(hotel.sheet(1)))
    hotel.set_hours(["di"], shift("10:00", "19:00"))
    expect refusal(hotel.planner, stale).starts_with("The waves have changed since you looked.")
  })
}

test "a sheet that's published late can have End of shift, but not after midnight" with scenarios {
  play(() => {
    hotel = spa_of_six()
    hotel.set_hours(["ann"], shift("10:00", "18:30"))
    hotel.set_hours(["bo", "cy", "di"], shift("12:00", "00:01"))
    hotel.set_evening("18:25", 20)
    wait_until("23:50")  // The next wave would leave at 00:05.
    expect hotel.publish(1) fails e and e.message.contains("past midnight")
    hotel.set_hours(["bo", "cy", "di"], shift("12:00", "00:00"))
    hotel.publish(1)
    expect ["ann", "bo"].map(name => hotel.place(2, name).waited) == [5, 335]
  })
}

// ## Through the page

test "the sheet shows each wave, its people and the day's figures" with scenarios, test_tabs {
  play(() => {
    hotel = open_hotel()
    for name in ["ann", "bo", "cy"] { _ = fasting_at(hotel.spa, name) }
    ask(fasting_at(hotel.kitchen, "di"), 2, :later)
    tab = hotel.planner.open_tab("/days/2027-03-02")
    expect tab.texts(css(".alert"))
      == ["Monday 1 March isn't published yet, so its waiting isn't counted here."]

    tab.click("Previous day")
    expect tab.count(css(".place button")) == 0
    tab.click("Publish sheet")
    tab.click("Publish")
    expect tab.is_visible("Published") and not tab.is_visible("Publish sheet")

    tab.click("Next day")
    expect tab.count(css(".alert")) == 0
    expect tab.texts(css(".stats dd")) == ["18:21", "20 min", "2 of 4", "40 min", "19:21"]
    expect tab.texts(css(".wave time")) == ["18:21", "18:41", "19:01", "18:21"]
    expect tab.texts(css(".wave h3 small")) == ["Sunset", "+20 min", "+40 min", "Sunset"]
    expect tab.texts(css(".place b")) == ["cy", "bo", "ann", "di"]
    expect tab.texts(css(".place small"))
      == [40, 20, 0, 0].map(minutes => "Has waited {minutes} min")
    expect tab.texts(css("[aria-label=Kitchen] .badge")) == ["Offered"]
    expect tab.texts(css(".free")) == ["1 free place"]
  })
}

test "a draft follows new requests, and says when it's too late for it" with scenarios, test_tabs {
  set_time_limit(120s)
  play(() => {
    hotel = open_hotel()
    tab = hotel.planner.open_tab("/days/2027-03-01")
    expect tab.is_visible("Nobody works at a desk yet.")
    _ = fasting_at(hotel.spa, "ann")
    expect becomes_true(5s, () => tab.texts(css(".place b")) == ["ann"])
    expect tab.texts(css(".stats dd")) == ["18:20", "20 min", "1 of 1", "0 min", "18:40"]

    tab.hide()
    wait_until("23:50")
    tab.show()
    expect tab.is_visible("These waves run past midnight, so they can't be published.")
    expect tab.is_visible("The sun has set, so this draft skips the waves that have left.")
    tab.hide()
    wait_until("00:00", day: 2)
    tab.show()
    expect tab.is_visible("This sheet was never published, so nobody's waiting was counted.")
    expect not tab.is_visible("Publish sheet") and not tab.is_visible("Edit day")
  })
}

test "the sheet shows End of shift, and keeps those who aren't on duty out of print"
    with scenarios, test_tabs {
  play(() => {
    hotel = spa_of_six()
    hotel.set_hours(["ann"], :off)
    hotel.set_hours(["bo"], shift("09:00", "18:20"))
    hotel.set_hours(["di"], shift("10:00", "18:35"))
    tab = hotel.planner.open_tab("/days/2027-03-01")
    for step in ["Publish sheet", "Publish"] { tab.click(step) }
    expect tab.texts(css(".wave time")) == ["18:20", "18:35"]
    expect tab.texts(css(".wave h3 small")) == ["Sunset", "End of shift"]
    expect tab.texts(css(".place b")) == ["cy", "di"]
    expect tab.texts(css(".stats dd")) == ["18:20", "20 min", "1 of 2", "15 min", "18:40"]
    expect tab.texts(css(".screen-only.off-duty li")) == ["ann Off", "bo 09:00–18:20"]
    expect tab.count(css(".screen-only .place, .screen-only .wave")) == 0

    tab.click("Change the break of di")
    expect tab.is_disabled("Swap with")
    for step in ["Take off the sheet…", "Take off"] { tab.click(step) }
    expect tab.texts(css(".place b")) == ["cy"]
  })
}
