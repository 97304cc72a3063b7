// The menu with which a planner changes one published break.
import calls { Seen }
import icons { Icon }
import widgets/dialog
import widgets/menus { Menu, MenuItem, Submenu }
import ../../share/evening { clock, Turn, Wave }
import ../../src/changes { Slot }
import ../../src/sheet_view { DeskSheet, Place, Sheet }
import ../../src/sheets { SheetPage }
import ./name { Name }

pub view BreakMenu(place: Place, desk: DeskSheet, page: SheetPage) {
  live decision = calls.deciding_on(slot_of(page.sheet, place))
  live targets = waves_with_room(page, desk).filter(wave => place.turn != :wave(wave))
  live partners = desk.places
    .filter(other => place.turn is :wave(mine) and other.turn is :wave(theirs) and mine != theirs)
    .sorted_by(other => page.sheet.evening.leaves_at(other.turn))

  fn swap_with(other: Place) {
    // allow(unchecked-edit): The item that was pressed names the other person's time.
    await Server.changes.swap(@decision.seen, Seen.of(slot_of(page.sheet, other)))
  }

  fn remove() {
    if await dialog.confirm(
      "Take {place.name} off the sheet?",
      detail: "Nobody else's time changes.",
      accept: "Take off",
      is_destructive: true,
    ) {
      await Server.changes.remove(@decision.seen)
    }
  }

  <Menu class="ghost icon screen-only" aria-label="Change the break of {place.name}">
    view label() { <Icon name={icons.ellipsis_vertical}/> }
    <Submenu disabled={@targets.is_empty()}>
      view label() { "Move to" }
      for wave in @targets {
        <MenuItem on.click={await Server.changes.move(@decision.seen, wave)}>
          {turn_name(page, :wave(wave))}
        </MenuItem>
      }
    </Submenu>
    <Submenu disabled={@partners.is_empty()}>
      view label() { "Swap with" }
      for other in @partners {
        <MenuItem on.click={await swap_with(other)}>
          <span><Name name={other.name}/> ", {turn_name(page, other.turn)}"</span>
        </MenuItem>
      }
    </Submenu>
    <MenuItem on.click={await remove()}>"Take off the sheet…"</MenuItem>
  </Menu>
}

fn slot_of(sheet: Sheet, place: Place) -> Slot {
  Slot { date: sheet.date, evening: sheet.evening, person_id: place.person_id, turn: place.turn }
}

// This goes one wave past those in use, or further if that one has already left.
fn waves_with_room(page: SheetPage, desk: DeskSheet) -> List<Wave> {
  evening = page.sheet.evening
  last_in_use = desk.places.filter_map(place => place.turn.as_wave()).max() else 0
  last = max(last_in_use + 1, evening.next_wave(page.now.minutes_into(page.sheet.date)))
  var waves = List<Wave>()
  for wave in 0..min(last + 1, evening.wave_count()) {
    if desk.places.count(place => place.turn == :wave(wave)) < desk.limit { waves.push(wave) }
  }

  waves
}

// A wave that has left is still offered, so that the planner can record what really happened.
fn turn_name(page: SheetPage, turn: Turn) -> Text {
  start = page.sheet.evening.leaves_at(turn)
  if start < page.now.minutes_into(page.sheet.date) {
    "{clock(start)} (has left)"
  } else {
    clock(start)
  }
}
