import test_tabs
import server/scenarios
import ./helpers { ask, column, hotel_with_sheet, open_hotel, staff_at, wait_until }
import ./main { play }

test "the table adds up the published sheets, with the longest wait first"
    with scenarios, test_tabs {
  play(() => {
    hotel = open_hotel()
    tab = hotel.planner.open_tab("/waiting")
    expect tab.is_visible("Nobody works at a desk yet.")

    hotel.add_fasting(hotel.spa, ["ann"])
    bo = staff_at(hotel.spa, "bo")
    for day in 1..=3 { ask(bo, day, :later) }
    ask(staff_at(hotel.spa, "cy"), 1, :iftar)
    _ = staff_at(hotel.kitchen, "di")
    hotel.publish(1)
    hotel.publish(2)

    tab.reload()
    expect column(tab, 1) == ["bo", "cy", "ann", "di"]
    expect column(tab, 2) == ["Spa", "Spa", "Spa", "Kitchen"]
    expect column(tab, 3) == ["2", "1", "2", "0"]
    expect column(tab, 4) == ["0", "0", "2", "0"]
    expect column(tab, 5) == ["60 min", "20 min", "0 min", "0 min"]
  })
}

test "someone who loses their desk isn't listed, and comes back with their minutes and requests"
    with scenarios, test_tabs {
  play(() => {
    hotel = hotel_with_sheet()
    wait_until("13:00", day: 2)
    hotel.set_desk("bo", none)
    tab = hotel.planner.open_tab("/waiting")
    expect column(tab, 1) == ["ann"] and hotel.times(2) == "ann 18:21"

    hotel.set_desk("bo", hotel.spa)
    tab.reload()
    expect column(tab, 1) == ["bo", "ann"] and column(tab, 5) == ["20 min", "0 min"]
    expect hotel.times(2) == "bo 18:21, ann 18:41"
  })
}
