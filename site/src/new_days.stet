// The form that adds a run of days.
import time
import ../../share/evening { clock, minute_of }
import ../../share/timetable
import ../../src/days
import ./form_dialog { FormButtons, FormDialog, SuggestedField }
import ./wording

pub view NewDaysDialog(first_date: time.Date, break_minutes: Int, on.close) {
  var typed_date = "{first_date}"
  var typed_sunsets = ""

  <FormDialog title="New days" on.close={on.close()}>
    // allow(unchecked-edit): The form only adds days, and its first values are suggestions.
    <form
      on.submit={
        await Server.days.add(form)
        on.close()
      }
    >
      <SuggestedField
        label="First day"
        name="first_date"
        type="date"
        suggestion="{first_date}"
        required
        on.input={@typed_date = value}
      />
      <SuggestedField
        label="Break length in minutes"
        name="break_minutes"
        type="number"
        suggestion="{break_minutes}"
        required
      />
      <div>
        <label>
          "Sunsets, one day on each line"
          <textarea
            class="timetable"
            name="sunsets"
            required
            autofocus
            on.input={@typed_sunsets = value}
          ></textarea>
        </label>
      </div>
      <p class="muted" role="status">
        {
          summary(@typed_date, @typed_sunsets)
            else "Type times such as 18:05, or paste your timetable's Maghrib column."
        }
      </p>
      <FormButtons accept="Add" on.cancel={on.close()}/>
    </form>
  </FormDialog>
}

// The last day is the one to check against the timetable, since a missing line shifts it.
fn summary(typed_date: Str, typed_sunsets: Str) -> Text? {
  sunsets = timetable.read_sunsets(typed_sunsets) catch _ { return none }
  last_date = try (try time.Date.parse(typed_date)).plus_days(sunsets.size - 1)
  last_sunset = clock(minute_of(try sunsets.last()))
  "{sunsets.size.with_noun("day", "days")}, ending on {wording.short_date(last_date)} at {last_sunset}."
}
