import server/scenarios
import ./changes
import ./days
import ./helpers { Hotel, open_hotel, refusal, sheet_with_end_of_shift, wait_until }
import ./main { play }
import ./people

// It's 18:40. Ann has had her break in the kitchen, and has joined Bo at the spa, which only one
// may leave. Both have the wave at sunset.
fn hotel_after_ann_moved() -> Hotel {
  hotel = open_hotel()
  hotel.add_fasting(hotel.kitchen, ["ann"])
  hotel.add_fasting(hotel.spa, ["bo"])
  hotel.publish(1)
  wait_until("18:40")
  hotel.set_desk("ann", hotel.spa)
  hotel
}

// ## A new desk

test "a published break holds up a move of desk, even by way of no desk, until it's taken back"
    with scenarios {
  play(() => {
    hotel = open_hotel()
    hotel.add_fasting(hotel.spa, ["ann"])
    hotel.publish(2)
    moving = Server.people.set_desk(hotel.id_of("ann"), hotel.kitchen)
    held_up = "They have a break at another desk on 2027-03-02. Take them off that sheet first."
    expect refusal(hotel.planner, moving) == held_up
    hotel.set_desk("ann", none)
    expect refusal(hotel.planner, moving) == held_up
    hotel.set_desk("ann", hotel.spa)
    expect hotel.times(2) == "ann 18:21"

    hotel.take_back(2)
    hotel.planner.send(moving)
    expect hotel.times(2) == "ann 18:21" and hotel.sheet(2).desks.map(it => it.name) == ["Kitchen"]
  })
}

test "someone at End of shift stays at their desk until it comes" with scenarios {
  play(() => {
    hotel = sheet_with_end_of_shift()
    moving = Server.people.set_desk(hotel.id_of("cy"), hotel.kitchen)
    wait_until("18:59")
    expect refusal(hotel.planner, moving).starts_with("They have a break at another desk")
    wait_until("19:00")
    hotel.planner.send(moving)
  })
}

// ## A new wave

test "someone who has changed desks isn't given a later wave at their old one" with scenarios {
  play(() => {
    hotel = open_hotel()
    hotel.add_fasting(hotel.kitchen, ["ann", "bo", "cy"])
    hotel.add_fasting(hotel.spa, ["di", "ed"])
    hotel.publish(1)
    wait_until("18:40")
    (planner, ann, cy) = (hotel.planner, hotel.slot("ann"), hotel.slot("cy"))
    planner.send(Server.people.set_desk(ann.value.person_id, hotel.spa))

    // Ann would then leave the spa with Ed, though only one may.
    change =
      each(Server.changes.move(ann, 1), Server.changes.swap(ann, cy), Server.changes.swap(cy, ann))
    wait_until("18:59")
    expect refusal(planner, change)
      == "ann now works at another desk. Take them off this sheet, and ask for them there."

    wait_until("19:00")  // Once that wave is back, it's only a record of what happened.
    planner.send(change)
    expect hotel.place(1, "ann").turn == :wave(1)
  })
}

// ## New times

test "a later sunset doesn't bring back a break at someone's old desk" with scenarios {
  play(() => {
    hotel = hotel_after_ann_moved()
    expect hotel.set_evening("18:50", 20) fails e
      and e.message.starts_with("ann now works at another desk")

    wait_until("19:09")
    expect hotel.set_evening("18:50", 20) fails e and e.kind is :invalid
    wait_until("19:10")  // The corrected wave would now be back, but its time has gone.
    expect hotel.set_evening("18:50", 20) fails e and e.message.contains("before 19:10")
    expect hotel.set_evening("19:10", 20) fails e
      and e.message.ends_with("Take them off the sheet first.")

    hotel.planner.send(Server.changes.remove(hotel.slot("ann")))
    hotel.set_evening("19:10", 20)
    expect hotel.times(1) == "bo 19:10"
  })
}

test "an earlier clock doesn't bring back a break at someone's old desk" with scenarios {
  play(() => {
    planner = hotel_after_ann_moved().planner
    wait_until("18:20", zone: :arabia)
    expect refusal(planner, Server.days.set_zone(:arabia))
      .starts_with("ann now works at another desk")

    for shown in ["18:39", "18:40"] {  // Her break would be over at 18:40, but its time has gone.
      wait_until(shown, zone: :arabia)
      expect refusal(planner, Server.days.set_zone(:arabia)).contains("can't be before")
    }
  })
}
