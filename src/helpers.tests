// What the scenes share.
import calls { ExportCall, Seen }
import test_tabs { BrowserTab, css }
import time
import server/scenarios { TestClient, wait }
import ../share/evening { clock, minute_of }
import ../share/hotel_clock { Zone }
import ./account { signed_in }
import ./days
import ./desk_requests
import ./desks { DeskDetails }
import ./people { invited }
import ./requests
import ./rota { Choice }
import ./sheets { Place, Sheet }

// The words that a call is refused with.
pub fn refusal<T: Owned>(client: TestClient, call: ExportCall<T>) -> Text {
  _ = client.send(call) catch error { return copy error.message }
  "It wasn't refused."
}

// The cells of a table's column, which are numbered from 1.
pub fn column(tab: BrowserTab, number: Int) -> List<Text> {
  tab.texts(css("tbody tr > :nth-child({number})"))
}

pub fn add_desk(planner: TestClient, name: Str, limit: Int) -> Text {
  planner.send(Server.desks.add(DeskDetails { name, usual_limit: limit }))
}

// A scene starts on 1 March 2027, at 13:00 on the hotel's clock.
pub fn march(day: Int) -> time.Date {
  time.Date.of(2027, 3, day) else panic("March has no such day")
}

// Waits until later today, as a clock in that zone shows it.
pub fn wait_until(shown: Str, zone: Zone = :gulf) {
  minute = minute_of(time.TimeOfDay.parse(shown) else panic("that isn't a time"))
  wait(1m * (minute - zone.local(Clock.now()).minute))
}

pub data Hotel { planner: TestClient, spa: Text, kitchen: Text }

// One may leave the spa at a time, and two the kitchen. The sun sets at 18:20, 18:21 and 18:22 on
// the first three days of March, and a break lasts 20 minutes.
pub fn open_hotel() -> Hotel {
  planner = signed_in("admin")
  planner.send(Server.days.add(march(1), "18:20\n18:21\n18:22", 20))
  Hotel { spa: add_desk(planner, "Spa", 1), kitchen: add_desk(planner, "Kitchen", 2), planner }
}

// The first sheet is out, with Ann at 18:20 and Bo at 18:40 at the spa.
pub fn hotel_with_sheet() -> Hotel {
  hotel = open_hotel()
  hotel.add_fasting(hotel.spa, ["ann", "bo"])
  hotel.publish(1)
  hotel
}

// Ann, Bo, Cy and Di asked for iftar on every day, in that order. Ed and Fay haven't asked.
pub fn spa_of_six() -> Hotel {
  hotel = open_hotel()
  hotel.add_fasting(hotel.spa, ["ann", "bo", "cy", "di"])
  for name in ["ed", "fay"] {
    _ = hotel.planner.send(Server.people.add_without_account(name, hotel.spa))
  }

  hotel
}

pub fn staff_at(desk_id: Str, name: Str) -> TestClient { invited(name, desk_id: desk_id).0 }

// Adds someone who asks for iftar on every day.
pub fn fasting_at(desk_id: Str, name: Str) -> TestClient {
  person = staff_at(desk_id, name)
  person.send(Server.requests.ask_for_open_days())
  person
}

pub fn ask(person: TestClient, day: Int, choice: Choice?) {
  person.send(Server.requests.ask(march(day), choice))
}

// Adds people who have no accounts, and asks for iftar for each on every day, in this order.
pub fn Hotel.add_fasting(self, desk_id: Str, names: [Str]) {
  for name in names {
    id = @planner.send(Server.people.add_without_account(name, desk_id))
    @planner.send(Server.desk_requests.ask_for_open_days(id))
  }
}

pub fn Hotel.id_of(self, name: Str) -> Text {
  everyone = @planner.send(Server.people.list())
  everyone.first_where(person => person.name == name)?.id else panic("nobody has that name")
}

pub fn Hotel.sheet(self, day: Int) -> Sheet { @planner.send(Server.sheets.page(march(day))).sheet }

pub fn Hotel.publish(self, day: Int) { @planner.send(Server.sheets.publish(Seen.of(@sheet(day)))) }

pub fn Hotel.place(self, day: Int, name: Str) -> Place {
  places = @sheet(day).desks.flat_map(desk => desk.places)
  places.first_where(place => place.name == name) else panic("they have no break")
}

// Everyone's time on a day's sheet, as in "ann 18:20, bo 18:40, cy ends 19:00".
pub fn Hotel.times(self, day: Int) -> Text {
  sheet = @sheet(day)
  places = sheet.desks.flat_map(desk => {
    desk.places.sorted_by(
      place => (place.turn is :end_of_shift(_), sheet.evening.leaves_at(place.turn))
    )
  })

  places
    .map(place => {
      kind = if place.turn is :end_of_shift(_) { "ends " } else { "" }
      "{place.name} {kind}{clock(sheet.evening.leaves_at(place.turn))}"
    })
    .join(", ")
}
