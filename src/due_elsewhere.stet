// The checks of rule 10 of NOTES.md, that nobody is due at another desk. There's one for each thing
// that could break it: a person's desk, a break's wave, and a day's times. The rule is defined in
// soundness.stet, as `State.has_nobody_due_elsewhere`.
import calls
import time
import ../share/evening { Evening, Wave }
import ./access
import ./account
import ./roles { Planner }
import ./state { Day, is_due_elsewhere, State }

// Refuses to move someone to `desk_id` while they have a break still to take at another.
pub fn check_new_desk(db: State, planner: Planner, now: Moment, person_id: Str, desk_id: Str) {
  claim if succeeds and db.is_sound() {
    every date, day in db.days.contents() {
      not would_be_due_elsewhere(db, now, date, day, person_id, desk_id)
    }
  }

  local = db.zone.local(now)
  season = access.days(db, planner, local.date)
  for done, (date, day) in season {
    invariant every i in 0..done {
      not would_be_due_elsewhere(db, now, season[i].0, season[i].1, person_id, desk_id)
    }

    (at_desk, given) =
      access.own_break(db, access.on_behalf_of(planner, person_id), date) else continue
    if at_desk != desk_id and local.minutes_into(date) < day.evening.over_at(given.turn) {
      fail calls.invalid(
        "They have a break at another desk on {date}. Take them off that sheet first."
      )
    }
  }
}

// Whether they would be due elsewhere on that day, if they worked at `desk_id`.
spec fn would_be_due_elsewhere(
  db: State,
  now: Moment,
  date: time.Date,
  day: Day,
  person_id: Str,
  desk_id: Str,
) -> Bool {
  minute = db.zone.local(now).minutes_into(date)
  any at_desk: Text {
    any taken in db.breaks_at(date, at_desk) {
      taken.person_id == person_id
        and is_due_elsewhere(Text(desk_id), at_desk, taken.turn, day.evening, minute)
    }
  }
}

// Refuses a wave at `desk_id` that isn't over yet, for anyone who has left that desk.
pub fn check_new_waves(
  db: State,
  now: Moment,
  date: time.Date,
  evening: Evening,
  desk_id: Str,
  moves: [(Text, Wave)],
) {
  claim if succeeds {
    every (person_id, wave) in moves {
      not is_due_elsewhere(
        db.postings.row(person_id),
        desk_id,
        :wave(wave),
        evening,
        db.zone.local(now).minutes_into(date),
      )
    }
  }

  minute = db.zone.local(now).minutes_into(date)
  for (person_id, wave) in moves {
    if works_elsewhere(db, person_id, desk_id) and minute < evening.end_of(wave) {
      name = account.name_of(db, person_id)
      fail calls.invalid(
        "{name} now works at another desk. Take them off this sheet, and ask for them there."
      )
    }
  }
}

// Refuses a day's times, as `db` now has them, if they've made a break at someone's old desk due
// again. A later sunset or an earlier clock can do that.
pub fn check_new_times(db: State, planner: Planner, now: Moment, date: time.Date) {
  claim if succeeds and db.days.row(date) is some(saved) {
    every id: Text {
      not db.desks.has(id)
        or db.desk_has_nobody_due_elsewhere(
          date,
          saved.evening,
          db.zone.local(now).minutes_into(date),
          id,
        )
    }
  }

  day = db.days.get(date) else return
  minute = db.zone.local(now).minutes_into(date)
  desks = access.desks(db, planner)
  for done, (desk_id, _) in desks {
    invariant every i in 0..done {
      db.desk_has_nobody_due_elsewhere(date, day.evening, minute, desks[i].0)
    }

    for taken in access.desk_rota(db, planner, date, desk_id).breaks {
      if works_elsewhere(db, taken.person_id, desk_id)
          and minute < day.evening.over_at(taken.turn) {
        name = account.name_of(db, taken.person_id)
        fail calls.invalid(
          "{name} now works at another desk, and their break would be due again. Take them off the sheet first."
        )
      }
    }
  }
}

fn works_elsewhere(db: State, person_id: Str, desk_id: Str) -> Bool {
  db.postings.get(person_id) is some(current) and current != desk_id
}
