// The days of Ramadan, which planners enter.
import calls
import time
import server/backend { Now }
import ../share/evening { BreakMinutes, Evening }
import ../share/hotel_clock { Zone }
import ../share/timetable
import ./access
import ./account
import ./confirming { Preview }
import ./corrections
import ./roles { Planner }
import ./state { Day, State }

pub data ListedDay { key date: time.Date, evening: Evening, is_published: Bool }
pub data Calendar { today: time.Date, zone: Zone, days: List<ListedDay> }

export query calendar(planner: Planner, db: State, now: Now) -> Calendar {
  today = db.zone.local(now).date
  days = access.days(db, planner, today)
    .map(((date, day)) => ListedDay { date, evening: day.evening, is_published: day.is_published })

  Calendar { today, zone: db.zone, days }
}

// Returns a day that can still change.
pub fn open_day(db: State, now: Moment, date: time.Date) -> Day {
  day = db.days.get(date) else fail calls.not_found("That day has no sheet.")
  if date < db.zone.local(now).date { fail calls.invalid("That day is over, so it can't change.") }
  day
}

// The dates that have a sunset from `first_date` to `last_date`, both included.
pub fn in_run(db: State, first_date: time.Date, last_date: time.Date) -> List<time.Date> {
  claim if succeeds {
    every date: time.Date {
      result.has(date) == (db.days.has(date) and first_date <= date <= last_date)
    }
  }

  if last_date < first_date { fail calls.invalid("The last day is before the first.") }
  db.days.all().keys().filter(date => first_date <= date <= last_date)
}

// Adds a day for each line of `sunsets`, beginning with `first_date`.
export mutation add(
  _: Planner,
  edit db: State,
  now: Now,
  first_date: time.Date,
  sunsets: Text,
  break_minutes: BreakMinutes,
) {
  for offset, sunset in timetable.read_sunsets(sunsets) {
    invariant every other: time.Date {
      (other >= db.zone.local(now).date and not (old db).days.has(other))
        or identical(db.days.row(other), (old db).days.row(other))
    }

    date = first_date.plus_days(offset)
      else fail calls.invalid("That's too far ahead.", field: "first_date")
    if date < db.zone.local(now).date {
      fail calls.invalid("That day is over.", field: "first_date")
    }

    if db.days.has(date) {
      fail calls.invalid(
        "{date} already has a sunset. Open that day to change it.",
        field: "first_date",
      )
    }

    db.days.insert(date, Day { evening: Evening { sunset, break_minutes } })
  }
}

export query preview_zone(planner: Planner, db: State, now: Now, zone: Zone) -> Preview {
  confirming.preview(db, trial => corrections.apply_zone(edit trial, planner, now, zone))
}

// `confirmed` is the preview's digest.
export mutation set_zone(
  planner: Planner,
  edit db: State,
  now: Now,
  zone: Zone,
  confirmed: Text = "",
) {
  confirming.check_confirmed(corrections.apply_zone(edit db, planner, now, zone), confirmed)
}
