import test_tabs { css }
import server/scenarios
import ./changes
import ./helpers { refusal, sheet_with_end_of_shift, told }
import ./main { play }
import ./roster

test "a change is only saved if it does just what was confirmed" with scenarios {
  play(() => {
    hotel = sheet_with_end_of_shift()
    (planner, change) = (hotel.planner, hotel.roster_change(["cy"], :unset))
    preview = planner.send(Server.roster.preview(change))
    expect told(preview) == "cy 19:20"
    expect refusal(planner, Server.roster.set(change)).contains("than those you confirmed")

    hotel.ask_for("ed")
    expect refusal(planner, Server.roster.set(change, preview.digest))
      .contains("than those you confirmed")
    expect hotel.times(1) == "ann 18:20, bo 18:40, di 19:00, ed 19:20, cy ends 19:00"
    expect hotel.set_hours_and_confirm(["cy"], :unset) == "cy 19:40"
  })
}

test "the planner is shown who a change of shift affects, and can go back"
    with scenarios, test_tabs {
  set_time_limit(120s)
  play(() => {
    hotel = sheet_with_end_of_shift()
    hotel.planner.send(Server.changes.remove(hotel.slot("ann")))
    tab = hotel.planner.open_tab("/roster")
    for step in ["Select bo", "Select cy", "Set shifts"] { tab.click(step) }
    tab.type("Starts", "10:00")
    tab.type("Ends", "18:30")
    tab.click("Save")
    expect tab.is_visible("Change 2 published breaks?")
    expect tab.has_text(css("dialog.confirm"), "Mon 1 Mar: bo goes to End of shift, 18:30.")
    expect tab.has_text(css("dialog.confirm"), "Mon 1 Mar: cy is placed afresh, at 18:20.")
    tab.click("Go back")
    expect hotel.times(1) == "bo 18:40, di 19:00, cy ends 19:00"

    for step in ["Save", "Confirm"] { tab.click(step) }
    expect hotel.times(1) == "cy 18:20, di 19:00, bo ends 18:30"
  })
}
