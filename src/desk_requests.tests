import test_tabs { BrowserTab, css }
import server/scenarios
import ../share/hours { shift }
import ./helpers { fasting_at, march, open_hotel, refusal, wait_until }
import ./main { play }
import ./people

fn unplaced(tab: BrowserTab) -> List<Text> { tab.texts(css(".unplaced li")) }
fn chosen(tab: BrowserTab) -> List<Text> { tab.texts(css("dialog [aria-pressed=true]")) }
fn badges(tab: BrowserTab) -> List<Text> { tab.texts(css("dialog .list .badge")) }

test "a planner enters requests before and after publishing" with scenarios, test_tabs {
  play(() => {
    hotel = open_hotel()
    for name in ["cy", "ann", "bo"] {
      _ = hotel.planner.send(Server.people.add_without_account(name, hotel.spa))
    }

    hotel.add_fasting(hotel.kitchen, ["di"])
    tab = hotel.planner.open_tab("/days/2027-03-01")
    tab.click("Enter requests at Spa")
    tab.click("Can go later, ann")
    tab.click("More for bo")
    tab.click("Iftar on all open days")
    expect tab.texts(css("dialog [aria-pressed=true]")) == ["Can go later", "At iftar", "No break"]
    expect hotel.times(3) == "bo 18:22, di 18:22"

    tab.click("Done")
    tab.click("Publish sheet")
    tab.click("Publish")
    tab.click("Enter requests at Spa")
    expect tab.texts(css("dialog .list .badge")) == ["On the sheet", "On the sheet"]
    tab.click("At iftar, cy")
    tab.click("Done")
    expect tab.texts(css(".place b")) == ["bo", "ann", "cy", "di"]
    expect tab.texts(css(".place .badge")) == ["Offered", "Late"]
  })
}

test "staff can't ask for a colleague, and nobody can for a stranger" with scenarios {
  play(() => {
    hotel = open_hotel()
    (ann, _) = (fasting_at(hotel.spa, "ann"), fasting_at(hotel.spa, "bo"))
    for_bo = Server.desk_requests.ask(march(1), hotel.place(1, "bo").person_id, :later)
    expect ann.send(for_bo) fails e and e.kind is :forbidden
    expect refusal(hotel.planner, Server.desk_requests.ask(march(1), "nobody", :iftar))
      == "Only someone who works at a desk can have a break."
  })
}

test "someone who has no desk is left off the sheet, and can ask late once they're back"
    with scenarios {
  play(() => {
    hotel = open_hotel()
    hotel.add_fasting(hotel.spa, ["ann", "bo"])
    ann_id = hotel.place(1, "ann").person_id
    hotel.planner.send(Server.people.set_desk(ann_id, none))
    hotel.publish(1)
    hotel.planner.send(Server.people.set_desk(ann_id, hotel.spa))
    ann = hotel.planner.send(Server.desk_requests.list(march(1), hotel.spa))[0]
    expect ann.choice is some(:iftar) and not ann.has_break

    hotel.planner.send(Server.desk_requests.ask(march(1), ann_id, :iftar))
    expect hotel.times(1) == "bo 18:20, ann 18:40"
  })
}

// ## Asked, on duty, and without a place

test "those who are back on duty are listed apart, until they get a place or are withdrawn"
    with scenarios, test_tabs {
  play(() => {
    hotel = open_hotel()
    hotel.add_fasting(hotel.spa, ["ann", "bo", "cy", "di"])
    hotel.publish(1)
    expect hotel.set_hours_and_confirm(["ann", "bo"], :off) == "ann off, bo off"
    expect hotel.set_hours_and_confirm(["ann", "bo"], :unset) == ""
    expect hotel.times(1) == "cy 19:00, di 19:20"

    tab = hotel.planner.open_tab("/days/2027-03-01")
    expect unplaced(tab) == ["ann", "bo"]
    tab.set_printing(true)
    expect unplaced(tab).is_empty() and tab.texts(css(".place b")) == ["cy", "di"]
    tab.set_printing(false)

    tab.click("Enter requests at Spa")
    expect chosen(tab) == ["At iftar", "At iftar"]
    expect badges(tab) == ["No place yet", "No place yet", "On the sheet", "On the sheet"]
    tab.click("Give a place to bo")
    tab.click("No break, ann")
    expect chosen(tab) == ["No break"] and badges(tab) == List.filled(3, Text("On the sheet"))
    tab.click("Done")
    expect unplaced(tab).is_empty() and hotel.times(1) == "bo 18:20, cy 19:00, di 19:20"
  })
}

test "someone who had no desk when the sheet was published is listed apart, with their offer"
    with scenarios, test_tabs {
  play(() => {
    hotel = open_hotel()
    ann_id = hotel.planner.send(Server.people.add_without_account("ann", hotel.spa))
    hotel.planner.send(Server.desk_requests.ask(march(1), ann_id, :later))
    hotel.planner.send(Server.people.set_desk(ann_id, none))
    hotel.publish(1)
    hotel.planner.send(Server.people.set_desk(ann_id, hotel.spa))

    tab = hotel.planner.open_tab("/days/2027-03-01")
    expect not tab.is_visible("Nobody here has asked for a break.") and unplaced(tab) == ["ann"]
    tab.click("Enter requests at Spa")
    expect chosen(tab) == ["Can go later"] and badges(tab) == ["No place yet"]

    if each(true, false) {
      tab.click("Give a place to ann")
      expect hotel.times(1) == "ann 18:20" and hotel.place(1, "ann").has_offered
    } else {
      for step in ["No break, ann", "Done"] { tab.click(step) }
      expect tab.is_visible("Nobody here has asked for a break.")
    }
  })
}

test "Requests shows what someone who is off has chosen, and gives a place only by the rules for a late request"
    with scenarios, test_tabs {
  play(() => {
    hotel = open_hotel()
    hotel.add_fasting(hotel.spa, ["ann", "bo"])
    _ = hotel.set_hours_and_confirm(["ann", "bo"], :off)
    hotel.publish(1)
    _ = hotel.set_hours_and_confirm(["bo"], shift("10:00", "19:00"))
    wait_until("19:00")

    tab = hotel.planner.open_tab("/days/2027-03-01")
    expect unplaced(tab) == ["bo"] and tab.texts(css(".off-duty li")) == ["ann Off"]
    tab.click("Enter requests at Spa")
    expect chosen(tab) == ["At iftar", "At iftar"]
      and badges(tab) == ["Not on duty", "No place yet"]
    expect not tab.is_visible("Give a place to ann")
    tab.click("Give a place to bo")
    expect tab.screen().contains("That shift ended at 19:00, so it's too late for a break.")
    expect unplaced(tab) == ["bo"] and hotel.times(1) == ""
  })
}

test "someone is listed apart at a desk that was empty, whose limit follows it until its first break"
    with scenarios {
  play(() => {
    hotel = open_hotel()
    hotel.add_fasting(hotel.spa, ["ann", "bo"])
    hotel.set_hours(["ann"], :off)
    hotel.publish(1)
    hotel.set_hours(["ann"], :unset)
    hotel.set_desk("ann", hotel.kitchen)
    hotel.set_usual_limit(hotel.kitchen, 3)
    [spa, kitchen] = hotel.sheet(1).desks else panic("both desks are on the sheet")
    expect spa.unplaced.is_empty() and kitchen.unplaced.map(it => it.name) == ["ann"]
    expect (kitchen.name, kitchen.limit) == ("Kitchen", 3)

    hotel.ask_for("ann")
    expect hotel.times(1) == "bo 18:20, ann 18:20" and hotel.place(1, "ann").is_late
    hotel.set_usual_limit(hotel.kitchen, 1)
    expect [1, 2].map(day => hotel.sheet(day).desks[1].limit) == [3, 1]
  })
}
