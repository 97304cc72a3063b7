import test_tabs
import server/scenarios
import ./helpers { add_desk, column, hotel_with_sheet, joined, refusal, signed_in, wait_until }
import ./main { play }

test "a new hotel has no desks, and only a planner may look" with scenarios, test_tabs {
  play(() => {
    expect signed_in("admin").open_tab("/desks").is_visible("No desks yet")
    expect joined("ann").send(Server.desks.list()) fails e and e.kind is :forbidden
  })
}

test "a planner adds, edits and removes a desk" with scenarios, test_tabs {
  play(() => {
    tab = signed_in("admin").open_tab("/desks")
    tab.click("Add a desk")
    tab.type("Name", "Spa")
    tab.type("How many may leave together", "0")
    tab.click("Add")
    expect tab.is_visible("Enter a number from 1 to 999.")
    tab.type("How many may leave together", "2")
    tab.click("Add")
    expect column(tab, 1) == ["Spa"] and column(tab, 2) == ["2"]

    tab.click("More for Spa")
    tab.click("Edit…")
    tab.type("How many may leave together", "3")
    tab.click("Save")
    expect column(tab, 2) == ["3"]

    tab.click("More for Spa")
    tab.click("Remove…")
    tab.click("Remove")
    expect tab.is_visible("No desks yet")
  })
}

test "two desks can't share a name, however it's typed" with scenarios {
  play(() => {
    planner = signed_in("admin")
    _ = add_desk(planner, "Front desk", 2)
    again = Server.desks.add(DeskDetails { name: " front DESK", usual_limit: 1 })
    expect refusal(planner, again) == "There's already a desk with that name."
  })
}

test "a desk isn't edited or removed from a screen that's out of date" with scenarios {
  play(() => {
    planner = signed_in("admin")
    (id, stale) = (add_desk(planner, "Spa", 2), DeskDetails { name: "Spa", usual_limit: 1 })
    change = Edit.of(stale, DeskDetails { name: "Spa", usual_limit: 3 })
    expect planner.send(Server.desks.change(id, change)) fails e and e.code == "changed_elsewhere"
    expect planner.send(Server.desks.remove(id, Seen.of(stale))) fails e
      and e.code == "changed_elsewhere"
  })
}

test "a past sheet takes a desk's new name, but keeps its limit and its times" with scenarios {
  play(() => {
    hotel = hotel_with_sheet()
    wait_until("13:00", day: 2)
    change = Edit.of(
      DeskDetails { name: "Spa", usual_limit: 1 },
      DeskDetails { name: "Wellness", usual_limit: 2 },
    )
    _ = hotel.planner.send(Server.desks.change(hotel.spa, change))
    expect hotel.sheet(1).desks.map(it => "{it.name} {it.limit}") == ["Wellness 1"]
    expect hotel.times(1) == "ann 18:20, bo 18:40" and hotel.times(2) == "bo 18:21, ann 18:21"
  })
}
