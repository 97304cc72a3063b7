import test_tabs { BrowserTab, css, open_blank_tab }
import server/scenarios { becomes_true }
import ../share/hours { shift }
import ./helpers { ask, fasting_at, open_hotel, sign_in_by_form, staff_at, wait_until }
import ./main { play }

fn news(tab: BrowserTab) -> Text { tab.texts(css(".tonight .news")).join(" ") }

// A hidden tab doesn't keep asking the server, so hours pass quickly.
fn come_back_at(tab: BrowserTab, shown: Str, day: Int = 1) {
  tab.hide()
  wait_until(shown, day)
  tab.show()
}

test "someone's time appears when it's published, and counts down" with scenarios, test_tabs {
  set_time_limit(120s)
  play(() => {
    hotel = open_hotel()
    _ = fasting_at(hotel.spa, "ann")
    (_, tab) = (staff_at(hotel.spa, "bo"), open_blank_tab())
    tab.set_time_zone("Asia/Manila")  // The phone's own zone makes no difference.
    tab.visit("/")
    sign_in_by_form(tab, "bo", "a-password")
    expect news(tab) == "You haven't asked for a break today."
    tab.click("At iftar, Today")
    expect tab.texts(css("h1")) == ["Sunset 18:20"] and news(tab).starts_with("You've asked")

    hotel.publish(1)
    expect becomes_true(5s, () => tab.texts(css("h1")) == ["Your break 18:40–19:00"])
    expect tab.is_visible("Monday 1 March · Spa")
      and tab.texts(css(".tonight text")) == ["Sunset", "18:20"]
    expect news(tab) == "20 min after sunset. Starts in 5 h 40 min."
    expect not tab.is_visible("No break, Today")

    come_back_at(tab, "18:39")
    expect news(tab).ends_with("Starts in 1 min.")
    come_back_at(tab, "18:40")
    expect news(tab).ends_with("It's your break now. Be back by 19:00.")
    come_back_at(tab, "19:00")
    expect news(tab).ends_with("Your break is over.")
  })
}

test "someone's minutes are listed and added up, without today's" with scenarios, test_tabs {
  play(() => {
    hotel = open_hotel()
    (ann, _, cy) =
      (fasting_at(hotel.spa, "ann"), fasting_at(hotel.spa, "bo"), staff_at(hotel.spa, "cy"))
    ask(ann, 2, none)
    for day in 1..=3 {
      ask(cy, day, :later)
      hotel.publish(day)
    }

    wait_until("13:00", day: 3)
    tab = cy.open_tab("/")
    expect tab.is_visible("You've waited 60 min so far") and hotel.place(3, "cy").waited == 60
    expect tab.texts(css(".waits span")) == ["Tue 2 Mar", "20 min", "Mon 1 Mar", "40 min"]
    expect tab.attribute(css(".waits li:first-child .bar"), "style")?.contains("50%") == true
    expect tab.texts(css(".coming time")) == ["19:02–19:22"]
  })
}

// ## Shifts

test "someone sees their own shift, and End of shift with its minutes" with scenarios, test_tabs {
  play(() => {
    hotel = open_hotel()
    hotel.add_fasting(hotel.spa, ["ann"])
    bo = fasting_at(hotel.spa, "bo")
    hotel.set_hours(["bo"], shift("10:00", "18:35"))
    hotel.publish(1)
    tab = bo.open_tab("/")
    expect tab.is_visible("Monday 1 March · Spa · Shift 10:00–18:35")
    expect tab.texts(css("h1")) == ["End of shift 18:35"]
    expect news(tab) == "15 min after sunset. Starts in 5 h 35 min."
    expect tab.texts(css(".coming small"))
      == ["Sunset 18:20", "Shift 10:00–18:35", "Sunset 18:21", "Sunset 18:22"]
    expect tab.texts(css(".coming time")) == ["End of shift, 18:35"]

    come_back_at(tab, "18:35")
    expect news(tab).ends_with("Your shift is over.")
    come_back_at(tab, "00:35", day: 2)
    expect tab.is_visible("You've waited 15 min so far")
  })
}

test "someone who isn't on duty is told why they have no break" with scenarios, test_tabs {
  play(() => {
    hotel = open_hotel()
    ann = staff_at(hotel.spa, "ann")
    (hours, why) = each(
      (Hours.off, "You're off today, so you have no break."),
      (shift("18:21", "02:00"), "Your shift doesn't cover sunset, so you have no break today."),
    )
    hotel.set_hours(["ann"], hours)
    tab = ann.open_tab("/")
    tab.click("At iftar, Today")
    expect news(tab) == why and tab.texts(css(".coming [aria-pressed=true]"))[0] == "At iftar"

    hotel.publish(1)
    expect becomes_true(5s, () => tab.count(css(".coming li:first-child button")) == 0)
    expect news(tab) == why
    expect tab.texts(css(".coming .badge")) == ["No break: not on duty at sunset"]
  })
}

test "once someone's shift has ended, they aren't offered a late request"
    with scenarios, test_tabs {
  play(() => {
    hotel = open_hotel()
    ann = staff_at(hotel.spa, "ann")
    hotel.set_hours(["ann"], shift("10:00", "18:30"))
    hotel.publish(1)
    wait_until("18:29")
    tab = ann.open_tab("/")
    expect tab.is_visible("Ask late for iftar, Today")
    come_back_at(tab, "18:30")
    expect news(tab) == "Your shift has ended, so it's too late to ask for a break."
    expect tab.count(css(".coming li:first-child button")) == 0
  })
}
