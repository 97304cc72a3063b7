// The menu and the forms with which a planner changes a whole day.
import calls { Edit }
import editing { Draft }
import form_state
import icons { Icon }
import router
import time
import widgets/dialog
import widgets/menus { Menu, MenuItem }
import ../../share/evening { Evening }
import ../../src/day_settings
import ../../src/sheet_view { DeskSheet, Sheet }
import ../../src/sheets { SheetPage }
import ./effects { confirm_effects }
import ./form_dialog { FormButtons, FormDialog }
import ./layout { Field }

pub view DayMenu(page: SheetPage) {
  live sheet = page.sheet
  live decision = calls.deciding_on(@sheet)
  var is_editing = false

  fn take_back() {
    detail = "Everyone loses their time until you publish again, and your moves are forgotten."
    if await dialog.confirm(
      "Take this sheet back?",
      detail: detail,
      accept: "Take back",
      is_destructive: true,
    ) {
      await Server.day_settings.take_back(@decision.seen)
    }
  }

  fn remove() {
    if await dialog.confirm(
      "Remove this day?",
      detail: "Its shifts and requests go with it.",
      accept: "Remove",
      is_destructive: true,
    ) {
      await Server.day_settings.remove(@sheet.date)
      router.push("/days")
    }
  }

  <Menu>
    view label() { <Icon name={icons.pencil}/>"Edit day" }
    <MenuItem on.click={@is_editing = true}>"Sunset and break length…"</MenuItem>
    if not @sheet.is_published {
      <MenuItem on.click={await remove()}>"Remove this day…"</MenuItem>
    } else if not page.has_begun {
      <MenuItem on.click={await take_back()}>"Take the sheet back…"</MenuItem>
    }
  </Menu>
  if @is_editing {
    <EveningEditor sheet={@sheet} on.close={@is_editing = false}/>
  }
}

view EveningEditor(sheet: Sheet, on.close) {
  var draft = Draft.of(sheet.evening)

  fn save(change: Edit<Evening>) {
    preview = await Server.day_settings.preview_evening(sheet.date, form_state.typed(change))
    if not await confirm_effects(preview) { return }

    await Server.day_settings.set_evening(sheet.date, change, preview.digest)
    await on.close()
  }

  <FormDialog title="Sunset and break length" on.close={on.close()}>
    <form edits={edit @draft} key={sheet.date} on.submit={await save(form)}>
      <Field label="Sunset time" type="time" value={edit @draft.sunset} required/>
      <Field
        label="Break length in minutes"
        type="number"
        value={edit @draft.break_minutes}
        required
      />
      if sheet.is_published {
        <p class="alert warning">
          "This sheet is published. Everyone keeps their wave if their shift allows, and its time changes."
        </p>
      }
      <FormButtons accept="Save" on.cancel={on.close()}/>
    </form>
  </FormDialog>
}

pub view LimitEditor(date: time.Date, desk: DeskSheet, on.close) {
  var draft = Draft.of(desk.limit)

  <FormDialog title="{desk.name}, on this day only" on.close={on.close()}>
    <form
      edits={edit @draft}
      key={desk.id}
      on.submit={
        await Server.day_settings.set_limit(date, desk.id, form)
        on.close()
      }
    >
      <Field label="How many may leave together" type="number" value={edit @draft} required/>
      <FormButtons accept="Save" on.cancel={on.close()}/>
    </form>
  </FormDialog>
}
