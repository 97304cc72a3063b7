import test_tabs { css }
import server/scenarios
import ./helpers { fasting_at, march, open_hotel, refusal }
import ./main { play }
import ./people

test "a planner enters requests before and after publishing" with scenarios, test_tabs {
  play(() => {
    hotel = open_hotel()
    for name in ["cy", "ann", "bo"] {
      _ = hotel.planner.send(Server.people.add_without_account(name, hotel.spa))
    }

    hotel.add_fasting(hotel.kitchen, ["di"])
    tab = hotel.planner.open_tab("/days/2027-03-01")
    tab.click("Enter requests at Spa")
    tab.click("Can go later, ann")
    tab.click("More for bo")
    tab.click("Iftar on all open days")
    expect tab.texts(css("dialog [aria-pressed=true]")) == ["Can go later", "At iftar", "No break"]
    expect hotel.times(3) == "bo 18:22, di 18:22"

    tab.click("Done")
    tab.click("Publish sheet")
    tab.click("Publish")
    tab.click("Enter requests at Spa")
    expect tab.texts(css("dialog .list .badge")) == ["On the sheet", "On the sheet"]
    tab.click("At iftar, cy")
    tab.click("Done")
    expect tab.texts(css(".place b")) == ["bo", "ann", "cy", "di"]
    expect tab.texts(css(".place .badge")) == ["Offered", "Late"]
  })
}

test "staff can't ask for a colleague, and nobody can for a stranger" with scenarios {
  play(() => {
    hotel = open_hotel()
    (ann, _) = (fasting_at(hotel.spa, "ann"), fasting_at(hotel.spa, "bo"))
    for_bo = Server.desk_requests.ask(march(1), hotel.place(1, "bo").person_id, :later)
    expect ann.send(for_bo) fails e and e.kind is :forbidden
    expect refusal(hotel.planner, Server.desk_requests.ask(march(1), "nobody", :iftar))
      == "Only someone who works at a desk can have a break."
  })
}

test "someone who has no desk is left off the sheet, and can ask late once they're back"
    with scenarios {
  play(() => {
    hotel = open_hotel()
    hotel.add_fasting(hotel.spa, ["ann", "bo"])
    ann_id = hotel.place(1, "ann").person_id
    hotel.planner.send(Server.people.set_desk(ann_id, none))
    hotel.publish(1)
    hotel.planner.send(Server.people.set_desk(ann_id, hotel.spa))
    expect hotel.planner.send(Server.desk_requests.list(march(1), hotel.spa))[0].choice is none

    hotel.planner.send(Server.desk_requests.ask(march(1), ann_id, :iftar))
    expect hotel.times(1) == "bo 18:20, ann 18:40"
  })
}
