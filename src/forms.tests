// Forms that are left open while a colleague works, or midnight passes.
import calls { Edit }
import test_tabs { BrowserTab, css }
import server/scenarios { wait }
import ../share/evening { evening_at }
import ../share/hours { Hours }
import ./day_settings
import ./days
import ./helpers { fasting_at, Hotel, invited, march, open_hotel, wait_until }
import ./main { play }
import ./my_breaks
import ./roster

const sunsets = "Sunsets, one day on each line"

table Form   | address: Str       | steps: [Str] {
  new_days   | "/days"            | ["Add sunsets"]
  shifts     | "/roster"          | ["Set shifts"]
  no_break   | "/"                | ["No break for a run of days"]
  new_person | "/people"          | ["Add someone"]
  new_desk   | "/desks"           | ["Add a desk"]
  desk       | "/desks"           | ["More for Spa", "Edit…"]
  evening    | "/days/2027-03-02" | ["Edit day", "Sunset and break length…"]
  limit      | "/days/2027-03-02" | ["Change the limit at Spa"]
}

fn open_form(tab: BrowserTab, form: Form) {
  for step in form.steps { tab.click(step) }
}

type Event = length_changes | last_day_is_removed | days_are_added | first_day_is_removed | midnight

fn happen(event: Event, hotel: Hotel) {
  match event {
    :length_changes => hotel.set_evening("18:22", 45, day: 3)
    :last_day_is_removed => hotel.planner.send(Server.day_settings.remove(march(3)))
    :days_are_added => hotel.planner.send(Server.days.add(march(4), "6:23\n6:24", 30))
    :first_day_is_removed => hotel.planner.send(Server.day_settings.remove(march(1)))
    :midnight => wait_until("00:01", day: 2)
  }

  wait(5s)
}

fn run_shown(tab: BrowserTab) -> (Text, Text) { (tab.value("First day"), tab.value("Last day")) }

// Each field's label and what it holds, as in `First day: "2027-03-04"`. Those behind the dialog
// are left out.
fn fields(tab: BrowserTab) -> List<Text> {
  shown = tab.screen().split('<').list()[1..].map(part => Text(part.cut('>').0))
  shown.filter(field => not field.ends_with(", disabled"))
}

test "Add sunsets keeps the day and the length that it offered, though a colleague adds that day"
    with scenarios, test_tabs {
  play(() => {
    (hotel, (colleague, _)) = (open_hotel(), invited("pat", :planner))
    tab = hotel.planner.open_tab("/days")
    tab.click("Add sunsets")
    tab.type(sunsets, "6:23\n6:24")
    colleague.send(Server.days.add(march(4), "6:23\n6:24", 30))
    wait(5s)
    expect tab.count(css(".calendar li")) == 5
    expect (tab.value("First day"), tab.value("Break length in minutes")) == ("2027-03-04", "20")
    expect tab.is_visible("2 days, ending on Fri 5 Mar at 18:24.")

    tab.click("Add")
    expect tab.is_visible("2027-03-04 already has a sunset. Open that day to change it.")
    expect colleague.send(Server.days.calendar()).days.last()?.date == march(5)

    for step in ["Cancel", "Add sunsets"] { tab.click(step) }
    expect (tab.value("First day"), tab.value("Break length in minutes")) == ("2027-03-06", "30")
  })
}

test "what was typed in a form that was closed isn't suggested the next time"
    with scenarios, test_tabs {
  play(() => {
    tab = open_hotel().planner.open_tab("/days")
    tab.click("Add sunsets")
    tab.type("First day", "2027-03-09")
    tab.type(sunsets, "6:23")
    if each(true, false) { tab.click("Cancel") } else { tab.press("escape") }
    tab.click("Add sunsets")
    expect (tab.value("First day"), tab.value(sunsets)) == ("2027-03-04", "")
  })
}

test "a form that edits a saved value shows a colleague's change, and stops the first Save"
    with scenarios, test_tabs {
  play(() => {
    (hotel, (colleague, _)) = (open_hotel(), invited("pat", :planner))
    tab = hotel.planner.open_tab("/days/2027-03-02")
    open_form(tab, :evening)
    tab.type("Sunset time", "18:25")
    change = Edit.of(hotel.sheet(2).evening, evening_at("18:21", 30))
    _ = colleague.send(Server.day_settings.set_evening(march(2), change))
    wait(5s)
    tab.click("Save")
    expect tab.value("Break length in minutes") == "30"
    expect hotel.sheet(2).evening == evening_at("18:21", 30)
    tab.click("Save")
    expect hotel.sheet(2).evening == evening_at("18:25", 30)
  })
}

test "a run that was opened for a day is refused once that day is over" with scenarios, test_tabs {
  set_time_limit(120s)
  play(() => {
    hotel = open_hotel()
    ann = fasting_at(hotel.spa, "ann")
    hotel.add_fasting(hotel.spa, ["bo"])
    wait_until("23:59")
    (phone, office) = (ann.open_tab("/"), hotel.planner.open_tab("/roster"))
    phone.click("No break for a run of days")
    for step in ["Select bo", "Set shifts"] { office.click(step) }
    office.type("Entry", "Off")

    wait_until("00:01", day: 2)
    expect phone.texts(css(".coming b")) == ["Today", "Wed 3 Mar"]
    expect office.texts(css("thead th"))[2..] == ["Tue 2 Mar", "Wed 3 Mar"]
    for tab in [phone, office] { expect run_shown(tab) == ("2027-03-01", "2027-03-01") }

    phone.click("Withdraw")
    office.click("Save")
    expect phone.is_visible("2027-03-01 is over, so its requests can't change.")
    expect office.is_visible("2027-03-01 is over, so its shifts can't change.")
    mine = ann.send(Server.my_breaks.overview()) else never
    expect mine.days.all(day => day.choice is some(:iftar))
    rows = hotel.planner.send(Server.roster.of_desk(hotel.spa)).rows
    expect rows.flat_map(row => row.hours) == List.filled(6, Hours.unset)
  })
}

// ## Every form, whatever happens meanwhile

test "a form keeps what it opened with, and suggests afresh when it's opened again"
    with scenarios, test_tabs {
  set_time_limit(5m)
  play(() => {
    hotel = open_hotel()
    (planner, _) = invited("pat", :planner, desk_id: hotel.spa)
    wait_until("23:59")
    form = each(Form.all)
    tab = planner.open_tab(form.address)
    open_form(tab, form)
    opened_with = fields(tab)
    expect not opened_with.is_empty()
    for event in Event.all {
      happen(event, hotel)
      expect fields(tab) == opened_with
    }

    tab.click("Cancel")
    open_form(tab, form)
    reopened_with = fields(tab)
    tab.reload()
    open_form(tab, form)
    expect reopened_with == fields(tab)
  })
}
