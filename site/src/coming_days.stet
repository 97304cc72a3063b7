// The days that someone can still ask about.
import widgets/dialog
import ../../share/hotel_clock { LocalTime }
import ../../src/my_breaks { MyDay }
import ../../src/requests
import ../../src/rota { Choice }
import ./choice_buttons { ChoiceButtons }
import ./no_break_dialog { NoBreakDialog }
import ./wording

pub view ComingDays(days: List<MyDay>, now: LocalTime) {
  var is_withdrawing = false
  live open_count = days.count(day => not day.is_published and day.choice is none)

  <section class="wide">
    <header>
      <hgroup>
        <h2>"Coming days"</h2>
        <p>"Ask for the days that you work. Colleagues can't see your answers here."</p>
      </hgroup>
      <div class="row">
        if @open_count > 1 {
          <button on.click={await Server.requests.ask_for_open_days()}>
            "Iftar on all {@open_count} open days"
          </button>
        }
        <button on.click={@is_withdrawing = true}>"No break for a run of days"</button>
      </div>
    </header>
    if days.is_empty() {
      <p class="empty">"The planner hasn't entered any more sunsets yet."</p>
    }
    <ul class="list coming">
      for day in days {
        <ComingDay
          day={day}
          name={wording.day_name(day.date, now.date)}
          minute={now.minutes_into(day.date)}
        />
      }
    </ul>
  </section>
  if @is_withdrawing {
    <NoBreakDialog today={now.date} on.close={@is_withdrawing = false}/>
  }
}

view ComingDay(day: MyDay, name: Str, minute: Int) {
  live is_on_duty = day.hours.is_on_duty(day.evening)

  fn ask_late(choice: Choice) {
    detail =
      "You'll get a free place, and nobody is moved for you. Only a planner can then change it."
    if await dialog.confirm(
      "This sheet is already published",
      detail: detail,
      accept: "Join the sheet",
    ) {
      await Server.requests.ask(day.date, choice)
    }
  }

  <li>
    <div>
      <b>{name}</b>
      <small>"Sunset {wording.sunset(day.evening)}"</small>
      if wording.hours(day.hours) is some(hours) { <small>{hours}</small> }
    </div>
    if day.given is none and not @is_on_duty {
      <span class="badge">"No break: not on duty at sunset"</span>
    }
    if day.given is some(given) {
      if given.moved_from is none {
        <span class="badge success">"Published"</span>
      } else {
        <span class="badge warning">"Moved"</span>
      }
      <time>{wording.span(day.evening, given.turn)}</time>
    } else if not day.is_published {
      <ChoiceButtons
        about={name}
        chosen={day.choice}
        on.choose={await Server.requests.ask(day.date, value)}
      />
    } else if @is_on_duty {
      if day.hours.has_ended(minute) {
        <span class="badge">"Shift has ended"</span>
      } else if day.is_closed {
        <span class="badge">"See a planner"</span>
      } else {
        <button aria-label="Ask late for iftar, {name}" on.click={await ask_late(:iftar)}>
          "Ask late for iftar"
        </button>
        <button class="ghost" aria-label="Go last, {name}" on.click={await ask_late(:later)}>
          "Go last"
        </button>
      }
    }
  </li>
}
