// What the scenes share. A helper that only one file needs stays in that file. `play` is beside
// main, and `evening_at` and `shift` are beside their types in share/.
import calls { Edit, ExportCall, Seen }
import test_tabs { BrowserTab, css }
import time
import server/scenarios {
  anonymous, as_user, becomes_true, checkpoint, Checkpoint, last_as_reply, Reply, TestClient, wait,
}
import ../share/evening { clock, evening_at, minute_of }
import ../share/hotel_clock { Zone }
import ../share/hours { Hours, shift }
import ../share/joining { anyone_may_join }
import ./account
import ./changes { Slot }
import ./confirming { Preview }
import ./day_settings
import ./days
import ./desk_requests
import ./desks { DeskDetails }
import ./people
import ./requests
import ./reset
import ./roles { Role }
import ./roster { RosterChange }
import ./rota { Choice, Limit }
import ./sheet_view { Place, Sheet }
import ./sheets

// ## Accounts

// `Server.FILE.NAME(…)` makes the call that the page would. A client's `send` sends it and returns
// the result, or fails as it would on the page. `post_call` returns the whole reply.
pub fn joined(name: Str) -> TestClient {
  if not anyone_may_join { return invited(name).0 }
  since = checkpoint()
  _ = post_join(name, none)
  as_user(name).with_login(post_join(name, mailed_code(name, since)))
}

pub fn post_join(name: Str, code: Text?) -> Reply {
  anonymous().post_call(Server.account.join(name, "{name}@example.com", "a-password", code))
}

// Returns someone whom the admin has invited, and their account's id.
pub fn invited(name: Str, role: Role = :member, desk_id: Text? = none) -> (TestClient, Text) {
  (admin, since) = (signed_in("admin"), checkpoint())
  _ = admin.send(Server.people.invite(name, "{name}@example.com", role, desk_id))
  anonymous().send(Server.reset.set_password(mailed_code(name, since), "a-password"))
  listed = admin.send(Server.people.list()).first_where(it => it.email == "{name}@example.com")
  (signed_in(name), listed?.id else panic("they aren't listed"))
}

// The settings in `play` add an admin, who is `signed_in("admin")`.
pub fn signed_in(name: Str) -> TestClient {
  signing_in = Server.account.sign_in("{name}@example.com", "a-password")
  as_user(name).with_login(anonymous().post_call(signing_in))
}

// Returns the code in the newest mail to them, which starts with that or with a link that ends in
// it.
pub fn mailed_code(name: Str, since: Checkpoint) -> Text {
  to_them: Text = "MAIL {name.lower_ascii()}@example.com"
  expect becomes_true(20s, () => not since.outgoing_calls(to_them).is_empty())
  line = copy last_as_reply(since.outgoing_calls(to_them)).body.lines()[0]
  Text(line.cut('#').1 else line)
}

pub fn join_by_form(tab: BrowserTab, name: Str) {
  if not anyone_may_join {
    _ = invited(name)
    return sign_in_by_form(tab, name, "a-password")
  }

  tab.click("Create an account")
  tab.type("Email", "{name}@example.com")
  tab.type("Name", name)
  tab.type("Password", "a-password")
  since = checkpoint()
  tab.click("Join")
  tab.type("Code", mailed_code(name, since))
  tab.click("Join")
}

pub fn sign_in_by_form(tab: BrowserTab, name: Str, password: Str) {
  tab.type("Email", "{name}@example.com")
  tab.type("Password", password)
  tab.click("Sign in")
}

// ## Dates and times

// A scene starts on 1 March 2027, at 13:00 on the hotel's clock.
pub fn march(day: Int) -> time.Date {
  time.Date.of(2027, 3, day) else panic("March has no such day")
}

// Waits until that time on a day of March, as a clock in that zone shows it.
pub fn wait_until(shown: Str, day: Int = 1, zone: Zone = :gulf) {
  now = zone.local(Clock.now())
  minute = minute_of(time.TimeOfDay.parse(shown) else panic("that isn't a time"))
  wait(24h * time.days_between(now.date, march(day)) + 1m * (minute - now.minute))
}

// ## Hotels to start from

pub data Hotel { planner: TestClient, spa: Text, kitchen: Text }

// One may leave the spa at a time, and two the kitchen. The sun sets at 18:20, 18:21 and 18:22 on
// the first three days of March, and a break lasts 20 minutes.
pub fn open_hotel() -> Hotel {
  planner = signed_in("admin")
  planner.send(Server.days.add(march(1), "18:20\n18:21\n18:22", 20))
  Hotel { spa: add_desk(planner, "Spa", 1), kitchen: add_desk(planner, "Kitchen", 2), planner }
}

// The first sheet is out, with Ann at 18:20 and Bo at 18:40 at the spa.
pub fn hotel_with_sheet() -> Hotel {
  hotel = open_hotel()
  hotel.add_fasting(hotel.spa, ["ann", "bo"])
  hotel.publish(1)
  hotel
}

// Ann, Bo, Cy and Di asked for iftar on every day, in that order. Ed and Fay haven't asked.
pub fn spa_of_six() -> Hotel {
  hotel = open_hotel()
  hotel.add_fasting(hotel.spa, ["ann", "bo", "cy", "di"])
  for name in ["ed", "fay"] {
    _ = hotel.planner.send(Server.people.add_without_account(name, hotel.spa))
  }

  hotel
}

// It's published with Ann at 18:20, Bo at 18:40, Di at 19:00, and Cy at End of shift, 19:00.
pub fn sheet_with_end_of_shift() -> Hotel {
  hotel = spa_of_six()
  hotel.set_hours(["cy"], shift("10:00", "19:00"))
  hotel.publish(1)
  hotel
}

// ## Desks, people and requests

pub fn add_desk(planner: TestClient, name: Str, limit: Int) -> Text {
  planner.send(Server.desks.add(DeskDetails { name, usual_limit: limit }))
}

pub fn Hotel.set_usual_limit(self, desk_id: Str, usual_limit: Limit) {
  listed = @planner.send(Server.desks.list())
  details = (listed.first_where(desk => desk.id == desk_id) else panic("no such desk")).details
  change = Edit.of(details, DeskDetails { ..details, usual_limit })
  _ = @planner.send(Server.desks.change(desk_id, change))
}

pub fn staff_at(desk_id: Str, name: Str) -> TestClient { invited(name, desk_id: desk_id).0 }

// Adds someone who asks for iftar on every day.
pub fn fasting_at(desk_id: Str, name: Str) -> TestClient {
  person = staff_at(desk_id, name)
  person.send(Server.requests.ask_for_open_days())
  person
}

// Adds people who have no accounts, and asks for iftar for each on every day, in this order.
pub fn Hotel.add_fasting(self, desk_id: Str, names: [Str]) {
  for name in names {
    id = @planner.send(Server.people.add_without_account(name, desk_id))
    @planner.send(Server.desk_requests.ask_for_open_days(id))
  }
}

pub fn Hotel.id_of(self, name: Str) -> Text {
  everyone = @planner.send(Server.people.list())
  everyone.first_where(person => person.name == name)?.id else panic("nobody has that name")
}

pub fn Hotel.set_desk(self, name: Str, desk_id: Text?) {
  @planner.send(Server.people.set_desk(@id_of(name), desk_id))
}

pub fn ask(person: TestClient, day: Int, choice: Choice?) {
  person.send(Server.requests.ask(march(day), choice))
}

// The planner enters the request.
pub fn Hotel.ask_for(self, name: Str, choice: Choice = :iftar, day: Int = 1) {
  @planner.send(Server.desk_requests.ask(march(day), @id_of(name), choice))
}

// ## Sheets

pub fn Hotel.sheet(self, day: Int) -> Sheet { @planner.send(Server.sheets.page(march(day))).sheet }

pub fn Hotel.publish(self, day: Int) { @planner.send(Server.sheets.publish(Seen.of(@sheet(day)))) }

pub fn Hotel.take_back(self, day: Int) { @planner.send(@taking_back(day)) }

// The call alone, to send later or as someone else.
pub fn Hotel.taking_back(self, day: Int) -> ExportCall<()> {
  Server.day_settings.take_back(Seen.of(@sheet(day)))
}

pub fn Hotel.place(self, day: Int, name: Str) -> Place {
  places = @sheet(day).desks.flat_map(desk => desk.places)
  places.first_where(place => place.name == name) else panic("they have no break")
}

// Someone's break as a planner sees it now, which is what a move, a swap or a removal takes.
pub fn Hotel.slot(self, name: Str, day: Int = 1) -> Seen<Slot> {
  Place { person_id, turn, .. } = @place(day, name)
  Seen.of(Slot { date: march(day), evening: @sheet(day).evening, person_id, turn })
}

// Everyone's time on a day's sheet, as in "ann 18:20, bo 18:40, cy ends 19:00".
pub fn Hotel.times(self, day: Int) -> Text {
  sheet = @sheet(day)
  places = sheet.desks.flat_map(desk => {
    desk.places.sorted_by(
      place => (place.turn is :end_of_shift(_), sheet.evening.leaves_at(place.turn))
    )
  })

  places
    .map(place => {
      kind = if place.turn is :end_of_shift(_) { "ends " } else { "" }
      "{place.name} {kind}{clock(sheet.evening.leaves_at(place.turn))}"
    })
    .join(", ")
}

// The names of those at the first desk who asked, but aren't on duty.
pub fn Hotel.off_duty(self, day: Int) -> List<Text> {
  @sheet(day).desks[0].off_duty.map(it => it.name).sorted()
}

// ## Shifts and corrections

pub fn Hotel.roster_change(
  self,
  names: [Str],
  hours: Hours,
  first_day: Int = 1,
  last_day: Int = 1,
) -> RosterChange {
  RosterChange {
    person_ids: names.map(name => @id_of(name)),
    first_date: march(first_day),
    last_date: march(last_day),
    weekdays: [1, 2, 3, 4, 5, 6, 7],
    hours,
  }
}

// Someone's entry for each day.
pub fn Hotel.hours_at_spa(self, name: Str) -> List<Hours> {
  rows = @planner.send(Server.roster.of_desk(@spa)).rows
  (rows.first_where(row => row.name == name) else panic("they aren't at the spa")).hours
}

// These two confirm nothing, so they're refused if a published break would change.
pub fn Hotel.set_hours(self, names: [Str], hours: Hours, first_day: Int = 1, last_day: Int = 1) {
  _ = @planner.send(Server.roster.set(@roster_change(names, hours, first_day, last_day)))
}

pub fn Hotel.set_evening(self, sunset: Str, break_minutes: Int, day: Int = 1) {
  change = Edit.of(@sheet(day).evening, evening_at(sunset, break_minutes))
  _ = @planner.send(Server.day_settings.set_evening(march(day), change))
}

// These confirm whatever the planner is shown, and return that as `told` writes it.
pub fn Hotel.set_hours_and_confirm(
  self,
  names: [Str],
  hours: Hours,
  first_day: Int = 1,
  last_day: Int = 1,
) -> Text {
  @set_roster_and_confirm(@roster_change(names, hours, first_day, last_day))
}

pub fn Hotel.set_roster_and_confirm(self, change: RosterChange) -> Text {
  preview = @planner.send(Server.roster.preview(change))
  _ = @planner.send(Server.roster.set(change, preview.digest))
  told(preview)
}

pub fn Hotel.set_evening_and_confirm(self, sunset: Str, break_minutes: Int, day: Int = 1) -> Text {
  evening = evening_at(sunset, break_minutes)
  preview = @planner.send(Server.day_settings.preview_evening(march(day), evening))
  change = Edit.of(@sheet(day).evening, evening)
  _ = @planner.send(Server.day_settings.set_evening(march(day), change, preview.digest))
  told(preview)
}

pub fn Hotel.set_zone_and_confirm(self, zone: Zone) -> Text {
  preview = @planner.send(Server.days.preview_zone(zone))
  @planner.send(Server.days.set_zone(zone, preview.digest))
  told(preview)
}

// As in "ann off, bo ends 18:30, cy 18:40".
pub fn told(preview: Preview) -> Text {
  lines = preview.effects.map(effect => match effect.outcome {
    :comes_off => "{effect.name} off"
    :end_of_shift(minute) => "{effect.name} ends {clock(minute)}"
    :placed_at(minute) => "{effect.name} {clock(minute)}"
  })

  lines.sorted().join(", ")
}

// ## Reading an answer

// The words that a call is refused with.
pub fn refusal<T: Owned>(client: TestClient, call: ExportCall<T>) -> Text {
  _ = client.send(call) catch error { return copy error.message }
  "It wasn't refused."
}

// What someone's own screen shows as their choice for each day.
pub fn choices(tab: BrowserTab) -> List<Text> { tab.texts(css(".coming [aria-pressed=true]")) }

// The cells of a table's column, which are numbered from 1.
pub fn column(tab: BrowserTab, number: Int) -> List<Text> {
  tab.texts(css("tbody tr > :nth-child({number})"))
}
