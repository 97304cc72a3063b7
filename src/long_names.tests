// Long names on narrow screens. These need layout, so they run in Chromium.
import test_tabs { BrowserTab, css }
import server/scenarios { wait }
import ../share/hours { shift }
import ./helpers { add_desk, column, open_hotel }
import ./main { play }

const mohammed = "Mohammed Abdul Rahman bin Khalid Al Hashimi"

// Where the boxes of all the matches begin and end, in pixels from the screen's left edge.
fn extent(tab: BrowserTab, selector: Str) -> (F64, F64) {
  var left = 10_000.0, right = -10_000.0
  for box in tab.bounding_boxes(css(selector)) {
    (left, right) = (min(left, box.x), max(right, box.x + box.width))
  }

  (left, right)
}

// Scrolls each day up to the names. It then has to be on the screen beside them, and neither may
// be cut short. The first column has the ticks, and the second the names.
fn check_roster(tab: BrowserTab, width: Int, day_count: Int) {
  names = "tr > :nth-child(2)"
  edge = min(F64(width), extent(tab, ":has(> table)").1)
  for number in 3..3 + day_count {
    day = "tr > :nth-child({number})"
    tab.scroll_by(
      css("tbody tr:first-child > :first-child"),
      extent(tab, day).0 - extent(tab, names).1,
      0.0,
    )
    wait(1s)
    ((names_left, names_right), (day_left, day_right)) = (extent(tab, names), extent(tab, day))
    expect names_left >= 0.0 and names_right <= day_left + 1.0 and day_right <= edge + 1.0
    expect not tab.overflows_horizontally(css("html, {names}, {day}"))
  }
}

// The longest that are allowed, in wide letters, with and without somewhere to break.
fn longest_names(length: Int) -> List<Text> {
  parts: [Str] = ["W", "Mm ", "ش", "عبد الرحمن ", "山", "W\u{A0}", "🌙"]
  parts.map(part => part.repeat(length / part.char_count()))
}

fn check_fits(tab: BrowserTab) {
  boxes: [Str] = [
    "html", "dialog", "[role=menu]", "[role=listbox]", ".tonight", ".wave", ":has(> table)",
  ]
  expect boxes.filter(box => tab.is_visible(css(box)) and tab.overflows_horizontally(css(box)))
    == []
}

test "on a phone, the roster shows each whole name, and each day beside them"
    with scenarios, test_tabs {
  set_time_limit(120s)
  play(() => {
    hotel = open_hotel()
    unbroken = "Z".repeat(100)
    names: [Str] = ["Ann", mohammed, unbroken]
    hotel.add_fasting(hotel.spa, names)
    _ = hotel.set_hours_and_confirm(names, shift("14:00", "22:00"), last_day: 3)

    tab = hotel.planner.open_tab("/roster")
    tab.resize(390, 800)
    expect column(tab, 2) == ["Ann", mohammed, unbroken]
    expect column(tab, 5) == List.filled(3, Text("14:00–22:00"))
    check_roster(tab, 390, 3)
  })
}

// ## Any name, on any screen

test "the roster can be read with any name, at any width" with scenarios, test_tabs {
  set_time_limit(5m)
  play(() => {
    hotel = open_hotel()
    names = longest_names(100)
    hotel.add_fasting(hotel.spa, names.map(it => it[..]))
    _ = hotel.set_hours_and_confirm(names.map(it => it[..]), shift("14:00", "22:00"), last_day: 3)
    tab = hotel.planner.open_tab("/roster")
    for width in [320, 390, 768, 1280] {
      tab.resize(width, 800)
      expect column(tab, 2).size == names.size
      check_roster(tab, width, 3)
    }
  })
}

test "no name pushes anything off a phone's other screens" with scenarios, test_tabs {
  set_time_limit(5m)
  play(() => {
    hotel = open_hotel()
    (desk_name, names) = ("W".repeat(40), ["A", "H", "M", "W"].map(letter => letter.repeat(100)))
    desk_id = add_desk(hotel.planner, desk_name, 1)
    hotel.set_desk("Admin", desk_id)
    hotel.add_fasting(desk_id, names.map(it => it[..]))
    hotel.publish(1)

    // Two have breaks, one is off, and one is back on duty without a place.
    _ = hotel.set_hours_and_confirm([names[2], names[3]], :off)
    _ = hotel.set_hours_and_confirm([names[3]], :unset)

    sheet = "/days/2027-03-01"
    visits: List<(Text, List<Text>)> = [
      ("/", []),
      ("/waiting", []),
      ("/desks", ["More for {desk_name}", "Remove…"]),
      ("/people", ["More for {names[0]}", "Remove…"]),
      ("/people", ["Desk of {names[0]}"]),
      ("/people", ["Add someone"]),
      (sheet, ["Change the break of {names[0]}", "Swap with"]),
      (sheet, ["Change the break of {names[0]}", "Take off the sheet…"]),
      (sheet, ["Enter requests at {desk_name}"]),
      (sheet, ["Change the limit at {desk_name}"]),
    ]

    tab = hotel.planner.open_tab("/")
    tab.resize(390, 800)
    for (address, steps) in visits {
      tab.visit(address)
      for step in steps { tab.click(step) }
      check_fits(tab)
    }
  })
}
