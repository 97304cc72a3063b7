// The example in README.md, step by step. Change the two together.
import test_tabs { BrowserTab, css, role }
import server/scenarios
import ./helpers { march, signed_in, wait_until }
import ./main { play }

fn go_to(tab: BrowserTab, section: Str) { tab.click(role(:link, name: section)) }

fn publish_first_day(tab: BrowserTab, today: Int) {
  go_to(tab, "Desks")
  tab.click("Add a desk")
  tab.type("Name", "Spa")
  tab.type("How many may leave together", "1")
  tab.click("Add")

  go_to(tab, "People")
  for name in ["Ann", "Bo", "Cy"] {
    tab.click("Add someone")
    tab.type("Their name", name)
    tab.type("Their desk", "Spa")
    tab.click("Add")
  }

  go_to(tab, "Sheets")
  tab.click("Add sunsets")
  expect tab.value("First day") == "{march(today)}"
  tab.type("First day", "{march(today + 1)}")
  tab.type("Sunsets, one day on each line", "18:20\n18:21")
  tab.click("Add")

  tab.click(css(".calendar li:first-child a"))
  tab.click("Enter requests at Spa")
  for name in ["Ann", "Bo", "Cy"] {
    for step in ["More for {name}", "Iftar on all open days"] { tab.click(step) }
  }

  for step in ["Done", "Publish sheet", "Publish"] { tab.click(step) }
}

test "the README's example gives its times, whenever it's tried" with scenarios, test_tabs {
  set_time_limit(5m)
  play(() => {
    (shown, today) = each(("13:00", 1), ("19:30", 1), ("00:30", 7))
    wait_until(shown, today)
    tab = signed_in("admin").open_tab("/")
    publish_first_day(tab, today)
    expect tab.is_visible("Published")
    expect tab.texts(css(".wave time")) == ["18:20", "18:40", "19:00"]
    expect tab.texts(css(".place b")) == ["Ann", "Bo", "Cy"]

    tab.click("Next day")
    expect tab.texts(css(".wave time")) == ["18:21", "18:41", "19:01"]
    expect tab.texts(css(".place b")) == ["Cy", "Bo", "Ann"]
    expect tab.texts(css(".place small")) == [40, 20, 0].map(minutes => "Has waited {minutes} min")
  })
}
