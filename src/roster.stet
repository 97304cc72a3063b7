// Who is at work on which day, which planners keep.
import calls
import fields
import time
import server/backend { Now }
import server/private_rows { Private }
import ../share/hours { Hours }
import ./access
import ./account
import ./confirming { Effect, Preview }
import ./days
import ./fitting
import ./roles { Planner }
import ./state { State }

// `hours` has an item for each of the roster's dates.
pub data RosterRow { key id: Text, name: Text, hours: List<Hours> }

pub RosterRow is fields.Fields

pub data Roster { today: time.Date, dates: List<time.Date>, rows: List<RosterRow> }

export query of_desk(planner: Planner, db: State, now: Now, desk_id: Text) -> Roster {
  today = db.zone.local(now).date
  dates = access.days(db, planner, today).map(it => it.0)
  rows = access.people_at(db, planner, desk_id).map(id => RosterRow {
    id,
    name: account.name_of(db, id),
    hours: dates.map(date => access.hours_of(db, planner, date, id)),
  })

  Roster { today, dates, rows }
}

// Monday is 1.
pub type Weekday = Int where 1 <= it <= 7

pub data RosterChange {
  person_ids: List<Text>,
  first_date: time.Date,
  last_date: time.Date,
  weekdays: List<Weekday>,
  hours: Hours,
}

// allow(mass-assignment): A planner sets both ends of a shift, and it has nothing else.
export query preview(planner: Planner, db: State, now: Now, change: RosterChange) -> Preview {
  confirming.preview(db, trial => apply(edit trial, planner, now, change))
}

// `confirmed` is the preview's digest. Returns how many days the change was for.
// allow(mass-assignment): As above.
export mutation set(
  planner: Planner,
  edit db: State,
  now: Now,
  change: RosterChange,
  confirmed: Text = "",
) -> Size {
  confirming.check_confirmed(apply(edit db, planner, now, change), confirmed)
  chosen_dates(db, now, change).size
}

fn apply(edit db: State, planner: Planner, now: Moment, change: RosterChange) -> List<Effect> {
  claim if succeeds { is_safe_change(db, old db, now) }

  if change.person_ids.is_empty() { fail calls.invalid("Choose at least one person.") }
  if not change.person_ids.all(id => db.names.has(id)) {
    fail calls.not_found("One of those people isn't at this hotel.")
  }

  // The days are taken in order, since each one's minutes decide the turns on those after it.
  var effects = List<Effect>()
  for date in chosen_dates(db, now, change) {
    invariant is_safe_change(db, old db, now)

    effects.append(set_on_day(edit db, planner, now, date, change))
  }

  effects
}

fn chosen_dates(db: State, now: Moment, change: RosterChange) -> List<time.Date> {
  RosterChange { first_date, last_date, weekdays, .. } = change
  run = days.in_run(db, first_date, last_date)
  if weekdays.is_empty() { fail calls.invalid("Choose at least one weekday.") }
  if run.first_where(date => date < db.zone.local(now).date) is some(date) {
    fail calls.invalid("{date} is over, so its shifts can't change.")
  }

  run.filter(date => weekdays.has(date.weekday()))
}

fn set_on_day(
  edit db: State,
  planner: Planner,
  now: Moment,
  date: time.Date,
  change: RosterChange,
) -> List<Effect> {
  claim if succeeds { is_safe_change(db, old db, now) }

  day = days.open_day(db, now, date)
  put_hours(edit db, date, change.person_ids, change.hours)
  fitting.refit(edit db, planner, date, day.evening, db.zone.local(now).minutes_into(date))
}

fn put_hours(edit db: State, date: time.Date, person_ids: [Text], hours: Hours) {
  claim has_only_changed_day(db, old db, date)

  for id in person_ids {
    invariant has_only_changed_day(db, old db, date)

    if hours is :unset {
      db.roster.remove((date, id))
    } else {
      db.roster.put((date, id), Private(id, hours))
    }
  }
}

// ## What the proofs of `State.rules` need

spec fn has_only_changed_day(db: State, before: State, date: time.Date) -> Bool {
  every key: (time.Date, Text) {
    identical(db.roster.row(key), before.roster.row(key))
      or (key.0 == date and if db.roster.row(key) is some(stored) { stored.owner == key.1 })
  }
}

// The days that are over and every limit are as they were, and each rule that held still does.
spec fn is_safe_change(db: State, before: State, now: Moment) -> Bool {
  (every key: (time.Date, Text) {
    db.rota_at(key.0, key.1)?.limit == before.rota_at(key.0, key.1)?.limit
      and db.rota_at(key.0, key.1)?.has_usual_limit == before.rota_at(key.0, key.1)?.has_usual_limit
      and if key.0 < db.zone.local(now).date {
        identical(db.rotas.row(key), before.rotas.row(key))
          and identical(db.roster.row(key), before.roster.row(key))
      }
  })
    and if before.is_sound() {
      db.is_sound()
        and (if before.keeps_to_shifts(now) { db.keeps_to_shifts(now) })
        and (if before.has_nobody_due_elsewhere(now) { db.has_nobody_due_elsewhere(now) })
    }
}
