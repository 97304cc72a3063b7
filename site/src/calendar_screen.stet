// The planner's calendar, which has a tile for each day's sheet.
import icons { Icon }
import time
import widgets/menus
import ../../share/hotel_clock { Zone }
import ../../src/days { ListedDay }
import ./effects { confirm_effects }
import ./layout { Shell }
import ./new_days { NewDaysDialog }
import ./wording

view CalendarScreen() at "/days" in Shell {
  live calendar = await Server.days.calendar()
  live next_free =
    max(@calendar.today, @calendar.days.last()?.date.plus_days(1) else @calendar.today)
  var is_adding = false

  <title>"Sheets"</title>
  <header>
    <hgroup>
      <h1>"Sheets"</h1>
      <p>"Open a day to check its waves and publish them."</p>
    </hgroup>
    <button class="primary" on.click={@is_adding = true}>
      <Icon name={icons.plus}/>"Add sunsets"
    </button>
  </header>
  <ZoneChoice chosen={@calendar.zone}/>
  if @calendar.days.is_empty() {
    <div class="empty">
      <Icon name={icons.sunset}/>
      <h2>"No days yet"</h2>
      <p>"Add one sunset, or paste the whole month from your Ramadan timetable."</p>
    </div>
  }
  <ol class="calendar">
    for day in @calendar.days { <DayTile day={day} today={@calendar.today}/> }
  </ol>
  if @is_adding {
    <NewDaysDialog
      first_date={@next_free}
      break_minutes={@calendar.days.last()?.evening.break_minutes else 20}
      on.close={@is_adding = false}
    />
  }
}

view DayTile(day: ListedDay, today: time.Date) {
  <li style.--weekday="{time.days_between(day.date.monday(), day.date) + 1}">
    <a
      href="/days/{day.date}"
      class.over={day.date < today}
      aria-current={if day.date == today { "date" }}
    >
      <span class="date">{wording.day_name(day.date, today)}</span>
      <span class="sunset"><Icon name={icons.sunset}/>{wording.sunset(day.evening)}</span>
      <small>"{day.evening.break_minutes} min breaks"</small>
      if day.is_published {
        <span class="badge success">"Published"</span>
      } else if day.date < today {
        <span class="badge">"Not published"</span>
      } else {
        <span class="badge" class.warning={day.date == today}>"Draft"</span>
      }
    </a>
  </li>
}

view ZoneChoice(chosen: Zone) {
  fn choose(zone: Zone) {
    preview = await Server.days.preview_zone(zone)
    if await confirm_effects(preview) { await Server.days.set_zone(zone, preview.digest) }
  }

  <div class="row">
    <span class="muted">"The hotel's clock"</span>
    <menus.Select aria-label="The hotel's clock">
      view label() { {chosen.label} }
      for zone in Zone.all {
        <menus.Option selected={zone == chosen} on.click={await choose(zone)}>
          {zone.label}
        </menus.Option>
      }
    </menus.Select>
  </div>
}
