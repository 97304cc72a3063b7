import test_tabs { css }
import server/scenarios
import ../share/evening { evening_at }
import ./desks { DeskDetails }
import ./helpers { march, open_hotel, refusal, staff_at, wait_until }
import ./main { play }

test "a corrected sunset moves the times, and nobody's wait changes" with scenarios, test_tabs {
  play(() => {
    hotel = open_hotel()
    hotel.add_fasting(hotel.spa, ["ann", "bo"])
    hotel.publish(1)
    tab = hotel.planner.open_tab("/days/2027-03-01")
    for step in ["Edit day", "Sunset and break length…"] { tab.click(step) }
    tab.type("Sunset time", "06:12")
    tab.click("Save")
    expect tab.is_visible("Enter a time from 16:00 to 19:59.")
    tab.type("Sunset time", "18:12")
    tab.click("Save")
    expect tab.texts(css(".wave time")) == ["18:12", "18:32"] and hotel.place(2, "bo").waited == 20
  })
}

test "a limit is for one day, and can't go below a published wave" with scenarios, test_tabs {
  play(() => {
    hotel = open_hotel()
    hotel.add_fasting(hotel.spa, ["ann", "bo"])
    tab = hotel.planner.open_tab("/days/2027-03-01")
    tab.click("Change the limit at Spa")
    tab.type("How many may leave together", "2")
    for step in ["Save", "Publish sheet", "Publish"] { tab.click(step) }
    expect tab.is_visible("2 may leave at a time")
    expect hotel.times(1) == "ann 18:20, bo 18:20" and hotel.times(2) == "ann 18:21, bo 18:41"

    tab.click("Change the limit at Spa")
    tab.type("How many may leave together", "1")
    tab.click("Save")
    expect tab.is_visible("A published wave has more people than that. Move them first.")

    for step in ["Cancel", "Edit day", "Take the sheet back…", "Take back"] { tab.click(step) }
    expect tab.is_visible("Publish sheet") and tab.is_visible("2 may leave at a time")
  })
}

test "a desk's new limit changes the drafts, and no published sheet" with scenarios {
  play(() => {
    hotel = open_hotel()
    hotel.add_fasting(hotel.spa, ["ann", "bo"])
    hotel.publish(1)
    hotel.publish(2)
    hotel.take_back(2)
    expect hotel.place(3, "ann").waited == 0

    change = Edit.of(
      DeskDetails { name: "Spa", usual_limit: 1 },
      DeskDetails { name: "Spa", usual_limit: 2 },
    )
    _ = hotel.planner.send(Server.desks.change(hotel.spa, change))
    expect [1, 2, 3].map(day => hotel.sheet(day).desks[0].limit) == [1, 2, 2]
  })
}

test "a sheet that's taken back gets its desk's new limit" with scenarios {
  play(() => {
    hotel = open_hotel()
    hotel.add_fasting(hotel.kitchen, ["ann", "bo"])
    hotel.publish(1)
    hotel.set_usual_limit(hotel.kitchen, 1)
    expect hotel.times(1) == "ann 18:20, bo 18:20"

    hotel.take_back(1)
    expect hotel.times(1) == "ann 18:20, bo 18:40"
  })
}

test "a sheet that's taken back keeps its own limit, even if the desk's has become the same"
    with scenarios {
  play(() => {
    hotel = open_hotel()
    hotel.add_fasting(hotel.kitchen, ["ann", "bo"])
    _ = hotel.planner.send(Server.day_settings.set_limit(march(1), hotel.kitchen, Edit.of(2, 1)))
    hotel.set_usual_limit(hotel.kitchen, 1)
    hotel.publish(1)
    hotel.take_back(1)
    hotel.set_usual_limit(hotel.kitchen, 2)
    expect hotel.times(1) == "ann 18:20, bo 18:40"
  })
}

test "a sheet isn't taken back from a screen that's out of date" with scenarios {
  play(() => {
    hotel = open_hotel()
    hotel.publish(1)
    stale = hotel.taking_back(1)
    hotel.set_evening("18:25", 20)
    expect hotel.planner.send(stale) fails e and e.code == "changed_elsewhere"
  })
}

test "once the breaks have begun, the sheet and the break length stay" with scenarios {
  play(() => {
    hotel = open_hotel()
    hotel.add_fasting(hotel.spa, ["ann", "bo", "cy"])
    hotel.publish(1)
    expect hotel.set_evening("18:20", 120) fails e and e.message.contains("past midnight")
    wait_until("18:20")
    expect hotel.set_evening("18:20", 30) fails e and e.message.contains("length can't change")
    expect refusal(hotel.planner, hotel.taking_back(1)).contains("one at a time")
    hotel.set_evening("18:40", 20)
  })
}

test "a draft day is removed with its requests and limits, but a published one stays"
    with scenarios, test_tabs {
  play(() => {
    hotel = open_hotel()
    hotel.add_fasting(hotel.spa, ["ann"])
    hotel.publish(1)
    expect refusal(hotel.planner, Server.day_settings.remove(march(1)))
      .contains("Take it back first.")

    _ = hotel.planner.send(Server.day_settings.set_limit(march(3), hotel.spa, Edit.of(1, 5)))
    tab = hotel.planner.open_tab("/days/2027-03-03")
    for step in ["Edit day", "Remove this day…", "Remove"] { tab.click(step) }
    expect tab.texts(css(".calendar .badge")) == ["Published", "Draft"]
    hotel.planner.send(Server.days.add(march(3), "18:22", 20))
    expect hotel.times(3) == "" and hotel.sheet(3).desks[0].limit == 1
  })
}

test "staff can't add days, change an evening or take a sheet back" with scenarios {
  play(() => {
    hotel = open_hotel()
    ann = staff_at(hotel.spa, "ann")
    hotel.publish(1)
    change = Edit.of(hotel.sheet(1).evening, evening_at("18:00", 20))
    expect ann.send(Server.days.add(march(4), "18:23", 20)) fails e and e.kind is :forbidden
    expect ann.send(Server.day_settings.set_evening(march(1), change)) fails e
      and e.kind is :forbidden
    expect ann.send(hotel.taking_back(1)) fails e and e.kind is :forbidden
  })
}
