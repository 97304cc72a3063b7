// Long names on narrow screens. These need layout, so they run in Chromium.
import test_tabs { BrowserTab, css }
import server/scenarios { wait }
import ../share/hours { shift }
import ./fitting { change_hours }
import ./helpers { column, open_hotel }
import ./main { play }

const mohammed = "Mohammed Abdul Rahman bin Khalid Al Hashimi"

// Where the boxes of all the matches begin and end, in pixels from the screen's left edge.
fn extent(tab: BrowserTab, selector: Str) -> (F64, F64) {
  var left = 10_000.0, right = -10_000.0
  for box in tab.bounding_boxes(css(selector)) {
    (left, right) = (min(left, box.x), max(right, box.x + box.width))
  }

  (left, right)
}

// Scrolls each day up to the names. It then has to be on the screen beside them, and neither may
// be cut short. The first column has the ticks, and the second the names.
fn check_roster(tab: BrowserTab, width: Int, day_count: Int) {
  names = "tr > :nth-child(2)"
  for number in 3..3 + day_count {
    day = "tr > :nth-child({number})"
    tab.scroll_by(
      css("tbody tr:first-child > :first-child"),
      extent(tab, day).0 - extent(tab, names).1,
      0.0,
    )
    wait(1s)
    ((names_left, names_right), (day_left, day_right)) = (extent(tab, names), extent(tab, day))
    expect names_left >= 0.0 and names_right <= day_left + 1.0 and day_right <= F64(width)
    expect not tab.overflows_horizontally(css("html, {names}, {day}"))
  }
}

test "on a phone, the roster shows each whole name, and each day beside them"
    with scenarios, test_tabs {
  set_time_limit(120s)
  play(() => {
    hotel = open_hotel()
    unbroken = "Z".repeat(100)
    names: [Str] = ["Ann", mohammed, unbroken]
    hotel.add_fasting(hotel.spa, names)
    _ = change_hours(hotel, names, shift("14:00", "22:00"), last_day: 3)

    tab = hotel.planner.open_tab("/roster")
    tab.resize(390, 800)
    expect column(tab, 2) == ["Ann", mohammed, unbroken]
    expect column(tab, 5) == List.filled(3, Text("14:00–22:00"))
    check_roster(tab, 390, 3)
  })
}
