// The card at the top of someone's own screen, which says when they go tonight.
import ../../share/evening { clock, Evening, Turn }
import ../../src/my_breaks { MyDay }
import ./dusk_card { DuskCard }
import ./name { Name }
import ./wording

pub view Tonight(day: MyDay, minute: Int, desk_name: Str) {
  live evening = day.evening

  <DuskCard sunset={wording.sunset(@evening)}>
    <p class="where">
      "{wording.long_date(day.date)} · "
      <Name name={day.given?.desk_name else desk_name}/>
      if wording.hours(day.hours) is some(hours) { " · {hours}" }
    </p>
    if day.given is some(given) {
      if given.turn is :end_of_shift(end) {
        <h1>"End of shift " <time>{clock(end)}</time></h1>
        <p>"Your shift ends before your turn would come, so that's your break."</p>
      } else {
        <h1>"Your break " <time>{wording.span(@evening, given.turn)}</time></h1>
      }
      <p class="news">
        "{wording.wait(@evening.wait_until(given.turn))}. {countdown(@evening, given.turn, minute)}"
      </p>
      if given.moved_from is some(turn) {
        <p class="moved">"The planner moved this from {clock(@evening.leaves_at(turn))}."</p>
      }
    } else {
      <h1>"Sunset " <time>{wording.sunset(@evening)}</time></h1>
      <p class="news">
        {
          shift_in_the_way(day, minute)
            else without_break(day.is_closed, day.is_published, has_asked: day.choice is not none)
        }
      </p>
    }
  </DuskCard>
}

fn shift_in_the_way(day: MyDay, minute: Int) -> Str? {
  if day.hours is :off {
    "You're off today, so you have no break."
  } else if not day.hours.is_on_duty(day.evening) {
    "Your shift doesn't cover sunset, so you have no break today."
  } else if day.is_published and day.hours.has_ended(minute) {
    "Your shift has ended, so it's too late to ask for a break."
  } else {
    none
  }
}

table without_break(is_closed: Bool, is_published: Bool, has_asked: Bool) -> Str {
  true  | _     | _     => "You aren't on today's sheet, and requests have closed. See a planner if you need a break."
  false | true  | _     => "You aren't on today's sheet, but you can still ask for a free place."
  false | false | true  => "You've asked for a break. Your time will be here once the sheet is published."
  false | false | false => "You haven't asked for a break today."
}

fn countdown(evening: Evening, turn: Turn, minute: Int) -> Text {
  if minute < evening.leaves_at(turn) {
    "Starts in {wording.length(evening.leaves_at(turn) - minute)}."
  } else if minute < evening.over_at(turn) {
    "It's your break now. Be back by {clock(evening.over_at(turn))}."
  } else if turn is :end_of_shift(_) {
    "Your shift is over."
  } else {
    "Your break is over."
  }
}
