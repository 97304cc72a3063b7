import tasks
import test_tabs { css, role }
import server/scenarios { becomes_true }
import ./helpers {
  fasting_at, march, open_hotel, refusal, sheet_with_end_of_shift, staff_at, wait_until,
}
import ./main { play }
import ./requests

test "a planner swaps, removes and moves, and the person is told" with scenarios, test_tabs {
  play(() => {
    hotel = open_hotel()
    phone = fasting_at(hotel.spa, "ann").open_tab("/")
    hotel.add_fasting(hotel.spa, ["bo", "cy"])
    hotel.publish(1)
    tab = hotel.planner.open_tab("/days/2027-03-01")
    for step in ["Change the break of ann", "Swap with", "cy, 19:00"] { tab.click(step) }
    expect hotel.times(1) == "cy 18:20, bo 18:40, ann 19:00"
    expect becomes_true(5s, () => phone.is_visible("The planner moved this from 18:20."))
    expect phone.texts(css("h1")) == ["Your break 19:00–19:20"]
    expect phone.texts(css(".coming .badge")) == ["Moved"]

    for step in ["Change the break of bo", "Take off the sheet…", "Take off"] { tab.click(step) }
    expect hotel.times(1) == "cy 18:20, ann 19:00"

    for step in ["Change the break of ann", "Move to"] { tab.click(step) }
    expect tab.texts(role(:menuitem)).filter(text => text.has(':')) == ["18:40", "19:20"]
    tab.click(role(:menuitem, name: "18:40"))
    expect hotel.times(1) == "cy 18:20, ann 18:40"
    expect tab.texts(css(".place .badge")) == ["Moved", "Moved"]
    expect ["ann", "bo", "cy"].map(name => hotel.place(2, name).waited) == [20, 0, 0]
  })
}

test "waves that have left are marked, and at midnight the buttons go" with scenarios, test_tabs {
  play(() => {
    hotel = open_hotel()
    hotel.add_fasting(hotel.spa, ["ann"])
    hotel.publish(1)
    wait_until("18:45")
    tab = hotel.planner.open_tab("/days/2027-03-01")
    for step in ["Change the break of ann", "Move to"] { tab.click(step) }
    expect tab.texts(role(:menuitem)).filter(text => text.has(':')) == ["18:40 (has left)", "19:00"]

    tab.close()
    wait_until("00:45", day: 2)
    expect hotel.planner.open_tab("/days/2027-03-01").texts(css("main button")) == ["Print"]
  })
}

test "a move can't overfill a wave, pass midnight or cross desks or days" with scenarios {
  play(() => {
    hotel = open_hotel()
    hotel.add_fasting(hotel.spa, ["ann", "bo"])
    hotel.add_fasting(hotel.kitchen, ["cy"])
    hotel.publish(1)
    hotel.publish(2)
    (planner, bo) = (hotel.planner, hotel.slot("bo"))
    expect refusal(planner, Server.changes.move(bo, 0)).starts_with("That wave is full.")
    for wave in [17, 1 << 50] {
      expect refusal(planner, Server.changes.move(bo, wave)).contains("past midnight")
    }

    for other in [hotel.slot("cy"), hotel.slot("ann", day: 2)] {
      expect refusal(planner, Server.changes.swap(bo, other)).contains("at one desk on one day")
    }

    expect refusal(planner, Server.changes.remove(hotel.slot("bo", day: 3)))
      .contains("no longer on a published sheet")
    expect hotel.times(1) == "ann 18:20, bo 18:40, cy 18:20"
  })
}

test "End of shift can be moved or taken off but not swapped, and nobody is put outside their shift"
    with scenarios {
  play(() => {
    hotel = sheet_with_end_of_shift()
    (planner, bo, cy) = (hotel.planner, hotel.slot("bo"), hotel.slot("cy"))
    for swapping in [Server.changes.swap(cy, bo), Server.changes.swap(bo, cy)] {
      expect refusal(planner, swapping).starts_with("End of shift can't be swapped.")
    }

    expect refusal(planner, Server.changes.move(cy, 1)).starts_with("That wave is full.")
    expect refusal(planner, Server.changes.move(cy, 3))
      == "cy isn't at work at 19:20, when that wave leaves."
    if each(true, false) {
      planner.send(Server.changes.remove(cy))
      expect hotel.times(1) == "ann 18:20, bo 18:40, di 19:00" and hotel.place(2, "cy").waited == 0
    } else {
      planner.send(Server.changes.remove(hotel.slot("ann")))
      planner.send(Server.changes.move(cy, 0))
      (moved, di) = (hotel.slot("cy"), hotel.slot("di"))
      for swapping in [Server.changes.swap(moved, di), Server.changes.swap(di, moved)] {
        expect refusal(planner, swapping) == "cy isn't at work at 19:00, when that wave leaves."
      }

      expect hotel.times(1) == "cy 18:20, bo 18:40, di 19:00"
    }
  })
}

test "a change is refused from staff, from a stale screen, and after midnight" with scenarios {
  play(() => {
    hotel = open_hotel()
    ann = fasting_at(hotel.spa, "ann")
    hotel.add_fasting(hotel.spa, ["bo"])
    hotel.publish(1)
    (stale, bo) = (hotel.slot("ann"), hotel.slot("bo"))
    change = each(
      Server.changes.move(stale, 3),
      Server.changes.swap(bo, stale),
      Server.changes.remove(stale),
    )
    expect ann.send(change) fails e and e.kind is :forbidden

    hotel.planner.send(Server.changes.move(stale, 2))
    expect refusal(hotel.planner, change).starts_with("That break has changed since you looked.")
    wait_until("00:00", day: 2)
    expect refusal(hotel.planner, change) == "That day is over, so it can't change."
  })
}

test "a planner and a late request race for a free place, and one of them gets it" with scenarios {
  play(() => {
    hotel = open_hotel()
    hotel.add_fasting(hotel.spa, ["ann", "bo"])
    cy = staff_at(hotel.spa, "cy")
    hotel.publish(1)
    hotel.planner.send(Server.changes.remove(hotel.slot("ann")))
    racing = [
      hotel.planner.new_call(Server.changes.move(hotel.slot("bo"), 0)),
      cy.new_call(Server.requests.ask(march(1), :iftar)),
    ]

    simulate(only: [], () => { _ = tasks.map_index(2, i => racing[i].send()) })
    expect hotel.times(1) is "bo 18:20, cy 18:40" | "cy 18:20, bo 18:40"
  })
}
