import calls { Edit }
import test_tabs { css }
import server/scenarios
import ../share/evening { evening_at }
import ./day_settings
import ./helpers { march, open_hotel, refusal, signed_in, wait_until }
import ./main { play }

test "a planner pastes a timetable, and each sunset lands on its own day"
    with scenarios, test_tabs {
  play(() => {
    tab = signed_in("admin").open_tab("/days")
    expect tab.is_visible("No days yet")
    tab.click("Add sunsets")
    tab.type("Break length in minutes", "25")
    tab.type("Sunsets, one day on each line", "6:20\n8:21\n6:22")
    tab.click("Add")
    expect tab.is_visible("Line 2 isn't a time from 16:00 to 19:59.")

    tab.type("Sunsets, one day on each line", "6:20\n6:21\n6:22")
    expect tab.is_visible("3 days, ending on Wed 3 Mar at 18:22.")
    tab.click("Add")
    expect tab.texts(css(".date")) == ["Today", "Tue 2 Mar", "Wed 3 Mar"]
    expect tab.texts(css(".sunset")) == ["18:20", "18:21", "18:22"]

    tab.click("Add sunsets")
    expect tab.value("First day") == "2027-03-04" and tab.value("Break length in minutes") == "25"
  })
}

test "no day is added if one of them is over, taken or off the calendar" with scenarios {
  play(() => {
    planner = signed_in("admin")
    planner.send(Server.days.add(march(3), "18:22", 20))
    expect refusal(planner, Server.days.add(march(2), "18:21\n18:30", 20))
      == "2027-03-03 already has a sunset. Open that day to change it."
    last_date = time.Date.of(9999, 12, 31) else never
    expect refusal(planner, Server.days.add(last_date, "18:21\n18:22", 20))
      == "That's too far ahead."
    wait_until("00:00", day: 2)
    expect refusal(planner, Server.days.add(march(1), "18:20\n18:21", 20)) == "That day is over."
    expect planner.send(Server.days.calendar()).days.map(day => day.date) == [march(3)]
  })
}

test "today follows the clock that the planner chooses" with scenarios, test_tabs {
  play(() => {
    planner = signed_in("admin")
    planner.send(Server.days.add(march(1), "18:20\n18:21", 20))
    planner.send(Server.days.set_zone(:arabia))
    wait_until("23:00", zone: :arabia)
    tab = planner.open_tab("/days")
    expect tab.texts(css(".date")) == ["Today", "Tue 2 Mar"]
    tab.click("The hotel's clock")
    tab.click(Zone.gulf.label)
    expect tab.texts(css(".date")) == ["Mon 1 Mar", "Today"]

    tab.click("The hotel's clock")
    tab.click(Zone.arabia.label)
    expect tab.is_visible("That would bring back a day that's over. Choose it after 01:00.")
    expect tab.texts(css(".date")) == ["Mon 1 Mar", "Today"]
  })
}

test "choosing another clock doesn't bring back a day that's over" with scenarios {
  play(() => {
    hotel = open_hotel()
    hotel.publish(1)
    change = Edit.of(hotel.sheet(1).evening, evening_at("18:00", 20))
    correction = Server.day_settings.set_evening(march(1), change)
    for shown in ["00:00", "00:10", "00:59"] {
      wait_until(shown, day: 2)
      expect refusal(hotel.planner, Server.days.set_zone(:arabia))
        == "That would bring back a day that's over. Choose it after 01:00."
      expect refusal(hotel.planner, correction) == "That day is over, so it can't change."
    }

    wait_until("01:00", day: 2)
    hotel.planner.send(Server.days.set_zone(:arabia))
    expect refusal(hotel.planner, correction) == "That day is over, so it can't change."
  })
}

test "a planner's first screen leads to the next sheet to publish" with scenarios, test_tabs {
  play(() => {
    tab = signed_in("admin").open_tab("/")
    expect tab.texts(css(".card h2")) == ["0 desks", "0 people at desks", "0 days to come"]
    expect tab.is_visible("No sheet is waiting to be published.")
    tab.close()

    hotel = open_hotel()
    hotel.add_fasting(hotel.spa, ["ann", "bo", "cy"])
    hotel.publish(2)
    wait_until("00:00", day: 2)
    home = hotel.planner.open_tab("/")
    expect home.texts(css(".card h2")) == ["2 desks", "3 people at desks", "2 days to come"]
    expect home.texts(css("h1")) == ["Next to publish Wed 3 Mar"] and home.is_visible("18:21")
    expect home.attribute("Today's sheet", "href") == "/days/2027-03-02"
    home.click("Check the draft")
    expect home.address() == "/days/2027-03-03"
  })
}
