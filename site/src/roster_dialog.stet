// The form that gives people a shift, marks them off or clears their entries.
import text_search
import time
import widgets/combobox { MultiSelect, Option }
import widgets/toasts
import ../../src/people
import ../../src/roster { RosterChange }
import ./effects { confirm_effects }
import ./form_dialog { FormButtons, FormDialog, SuggestedField }
import ./layout { Field }

const weekday_names: [Str] = ["Mon", "Tue", "Wed", "Thu", "Fri", "Sat", "Sun"]

// `ticked` are the people that it begins with. Others can be added from any desk.
pub view RosterDialog(ticked: List<Option>, first_date: time.Date, on.save, on.close) {
  var chosen = ticked
  var search = ""
  var kind = "shift"
  live everyone = Server.people.list()
  live matches = @everyone.map(listed => {
    listed
      .filter(person => person.desk_id is not none and text_search.contains(person.name, @search))
      .map(person => Option { value: person.id, label: "{person.name}, {person.desk_name}" })
  })

  fn save(change: RosterChange) {
    preview = await Server.roster.preview(change)
    if not await confirm_effects(preview) { return }

    day_count = await Server.roster.set(change, preview.digest)
    if day_count == 0 {
      toasts.show("None of those days has a sunset, so nothing has changed.")
    } else {
      toasts.show("Saved for {day_count.with_noun("day", "days")}.", kind: :success)
    }

    await on.save()
    await on.close()
  }

  <FormDialog title="Set shifts" on.close={on.close()}>
    // allow(unchecked-edit): The form replaces whatever those days had, and shows none of it.
    <form on.submit={await save(form)}>
      <div>
        <label for="roster-people">"People"</label>
        <MultiSelect
          id="roster-people"
          name="person_ids"
          chosen={@chosen}
          options={@matches}
          on.search={@search = value}
          on.change={@chosen = value}
        />
      </div>
      <div class="pair">
        <SuggestedField
          label="First day"
          name="first_date"
          type="date"
          suggestion="{first_date}"
          required
        />
        <SuggestedField
          label="Last day"
          name="last_date"
          type="date"
          suggestion="{first_date}"
          required
        />
      </div>
      <fieldset class="row">
        <legend>"On these weekdays"</legend>
        for index, name in weekday_names key index {
          <label><input type="checkbox" name="weekdays" value="{index + 1}" checked/>{name}</label>
        }
      </fieldset>
      <label>
        "Entry"
        <select name="hours" value="shift" on.change={@kind = value}>
          <option value="shift">"A shift"</option>
          <option value="off">"Off"</option>
          <option value="unset">"Clear the entry"</option>
        </select>
      </label>
      if @kind == "shift" {
        <fieldset name="hours.shift" class="pair">
          <Field label="Starts" name="hours.shift.start" type="time" required/>
          <Field label="Ends" name="hours.shift.end" type="time" required/>
        </fieldset>
      }
      <FormButtons accept="Save" on.cancel={on.close()}/>
    </form>
  </FormDialog>
}
