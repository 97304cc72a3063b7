// Forms that are left open while a colleague works, or midnight passes.
import test_tabs { BrowserTab, css }
import server/scenarios { wait }
import ../share/hours { Hours }
import ./days
import ./helpers { fasting_at, march, open_hotel, wait_until }
import ./main { play }
import ./my_breaks
import ./people { invited }
import ./roster

const sunsets = "Sunsets, one day on each line"

test "Add sunsets keeps the day and the length that it offered, though a colleague adds that day"
    with scenarios, test_tabs {
  play(() => {
    (hotel, (colleague, _)) = (open_hotel(), invited("pat", :planner))
    tab = hotel.planner.open_tab("/days")
    tab.click("Add sunsets")
    tab.type(sunsets, "6:23\n6:24")
    colleague.send(Server.days.add(march(4), "6:23\n6:24", 30))
    wait(5s)
    expect tab.count(css(".calendar li")) == 5
    expect (tab.value("First day"), tab.value("Break length in minutes")) == ("2027-03-04", "20")
    expect tab.is_visible("2 days, ending on Fri 5 Mar at 18:24.")

    tab.click("Add")
    expect tab.is_visible("2027-03-04 already has a sunset. Open that day to change it.")
    expect colleague.send(Server.days.calendar()).days.last()?.date == march(5)

    for step in ["Cancel", "Add sunsets"] { tab.click(step) }
    expect (tab.value("First day"), tab.value("Break length in minutes")) == ("2027-03-06", "30")
  })
}

fn run_shown(tab: BrowserTab) -> (Text, Text) { (tab.value("First day"), tab.value("Last day")) }

test "a run that was opened for a day is refused once that day is over" with scenarios, test_tabs {
  set_time_limit(120s)
  play(() => {
    hotel = open_hotel()
    ann = fasting_at(hotel.spa, "ann")
    hotel.add_fasting(hotel.spa, ["bo"])
    wait_until("23:59")
    (phone, office) = (ann.open_tab("/"), hotel.planner.open_tab("/roster"))
    phone.click("No break for a run of days")
    for step in ["Select bo", "Set shifts"] { office.click(step) }
    office.type("Entry", "Off")

    wait(2m)
    expect phone.texts(css(".coming b")) == ["Today", "Wed 3 Mar"]
    expect office.texts(css("thead th"))[2..] == ["Tue 2 Mar", "Wed 3 Mar"]
    for tab in [phone, office] { expect run_shown(tab) == ("2027-03-01", "2027-03-01") }

    phone.click("Withdraw")
    office.click("Save")
    expect phone.is_visible("2027-03-01 is over, so its requests can't change.")
    expect office.is_visible("2027-03-01 is over, so its shifts can't change.")
    mine = ann.send(Server.my_breaks.overview()) else never
    expect mine.days.all(day => day.choice is some(:iftar))
    rows = hotel.planner.send(Server.roster.of_desk(hotel.spa)).rows
    expect rows.flat_map(row => row.hours) == List.filled(6, Hours.unset)
  })
}
