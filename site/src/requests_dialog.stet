// Where a planner enters requests for the people at one desk.
import icons { Icon }
import time
import widgets/dialog
import widgets/menus { Menu, MenuItem }
import widgets/toasts
import ../../src/desk_requests { Colleague }
import ../../src/sheet_view { DeskSheet, Sheet }
import ./choice_buttons { ChoiceButtons }

pub view RequestsDialog(sheet: Sheet, desk: DeskSheet, on.close) {
  live colleagues = Server.desk_requests.list(sheet.date, desk.id)
  live unplaced = Set.of(desk.unplaced.map(it => it.person_id))
  live off_duty = Set.of(desk.off_duty.map(it => it.person_id))

  <dialog.Dialog class="roomy" aria-label="Requests" on.close={on.close()}>
    <div class="stack">
      <hgroup>
        <h2>"Requests at {desk.name}"</h2>
        <p>
          if sheet.is_published {
            "A new request gets a free place at once, and nobody is moved for it."
          } else {
            "Enter these for anyone who can't do it themselves."
          }
        </p>
      </hgroup>
      <ul class="list">
        for colleague in @colleagues else [] {
          <ColleagueRow
            colleague={colleague}
            date={sheet.date}
            is_unplaced={@unplaced.has(colleague.id)}
            is_off_duty={sheet.is_published and @off_duty.has(colleague.id)}
          />
        }
      </ul>
      <div class="row"><button class="end" on.click={on.close()}>"Done"</button></div>
    </div>
  </dialog.Dialog>
}

view ColleagueRow(colleague: Colleague, date: time.Date, is_unplaced: Bool, is_off_duty: Bool) {
  fn ask_for_open_days() {
    await Server.desk_requests.ask_for_open_days(colleague.id)
    toasts.show("{colleague.name} has a request on every open day.", kind: :success)
  }

  <li>
    <div>
      {colleague.name}
      if is_unplaced and colleague.choice is some(choice) {
        <div class="row">
          <span class="badge warning">"No place yet"</span>
          <button
            class="small"
            aria-label="Give a place to {colleague.name}"
            on.click={await Server.desk_requests.ask(date, colleague.id, choice)}
          >
            "Give a place"
          </button>
        </div>
      } else if is_off_duty {
        <div class="row"><span class="badge">"Not on duty"</span></div>
      }
    </div>
    if colleague.has_break {
      <span class="badge success">"On the sheet"</span>
    } else {
      <ChoiceButtons
        about={colleague.name}
        chosen={colleague.choice}
        on.choose={await Server.desk_requests.ask(date, colleague.id, value)}
      />
    }
    <Menu class="ghost icon" aria-label="More for {colleague.name}">
      view label() { <Icon name={icons.ellipsis}/> }
      <MenuItem on.click={await ask_for_open_days()}>"Iftar on all open days"</MenuItem>
    </Menu>
  </li>
}
