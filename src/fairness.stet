// What a fair sheet is, in terms of the saved rows alone. The claims in sheets.stet and
// requests.stet use this, and nothing here runs.
import time
import ../share/evening { Evening, Wave }
import ./rota { Break, Choice, is_given, places_taken }
import ./state { Day, State }
import ./waiting { waits_before }

// The day is published with its evening and its limits as they were, and each desk's breaks are
// fair.
pub spec fn is_published_fairly(before: State, after: State, now: Moment, date: time.Date) -> Bool {
  day = before.days.row(date) else return false
  after.days.row(date) == Day { ..day, is_published: true } and every desk_id: Text {
    if before.desks.has(desk_id) {
      is_fair(
        before,
        date,
        day.evening,
        desk_id,
        next_wave(before, now, date, day),
        after.breaks_at(date, desk_id),
      ) and after.limit_at(date, desk_id) == before.limit_at(date, desk_id)
    }
  }
}

// They're on duty and their shift hasn't ended. Their desk's rota has gained one break, which is
// theirs, and is in the first wave open to them or at End of shift if that's too late.
pub spec fn has_joined_fairly(
  before: State,
  after: State,
  now: Moment,
  date: time.Date,
  person_id: Str,
  choice: Choice,
) -> Bool {
  day = before.days.row(date) else return false
  desk_id = before.postings.row(person_id) else return false
  published = before.rota_at(date, desk_id) else return false
  hours = before.hours_of(date, person_id)
  added = after.breaks_at(date, desk_id).last() else return false
  after.breaks_at(date, desk_id) == before.breaks_at(date, desk_id) + [added]
    and added.person_id == person_id
    and hours.is_on_duty(day.evening)
    and (if hours.end() is some(end) { before.zone.local(now).minutes_into(date) < end })
    and published.is_late_turn(
      choice,
      next_wave(before, now, date, day),
      hours,
      day.evening,
      added.turn,
    )
}

// The first wave that hasn't left, by the hotel's clock.
pub spec fn next_wave(db: State, now: Moment, date: time.Date, day: Day) -> Wave {
  day.evening.next_wave(db.zone.local(now).minutes_into(date))
}

// Rules 1, 3, 4 and 12 of NOTES.md, for one desk's breaks.
pub spec fn is_fair(
  db: State,
  date: time.Date,
  evening: Evening,
  desk_id: Str,
  first_wave: Wave,
  breaks: [Break],
) -> Bool {
  has_all_who_are_owed(db, date, evening, desk_id, breaks)
    and is_in_order(db, date, breaks)
    and every turn, taken in breaks {
      db.limit_at(date, desk_id) is some(limit)
        and is_given(
          taken.turn,
          db.hours_of(date, taken.person_id),
          evening,
          first_wave + places_taken(breaks[..turn]) / limit,
        )
    }
}

pub spec fn has_all_who_are_owed(
  db: State,
  date: time.Date,
  evening: Evening,
  desk_id: Str,
  breaks: [Break],
) -> Bool {
  (every taken in breaks { is_owed_break(db, date, evening, desk_id, taken.person_id) })
    and every id: Text {
      if is_owed_break(db, date, evening, desk_id, id) {
        any taken in breaks { taken.person_id == id }
      }
    }
}

pub spec fn is_owed_break(
  db: State,
  date: time.Date,
  evening: Evening,
  desk_id: Str,
  person_id: Str,
) -> Bool {
  db.postings.row(person_id) == desk_id
    and db.request_of(date, person_id) is not none
    and db.hours_of(date, person_id).is_on_duty(evening)
}

pub spec fn is_in_order(db: State, date: time.Date, breaks: [Break]) -> Bool {
  every j in 0..breaks.size {
    every i in 0..j {
      not goes_before(db, date, breaks[j].person_id, breaks[i].person_id)
    }
  }
}

pub spec fn goes_before(db: State, date: time.Date, my_id: Str, your_id: Str) -> Bool {
  mine = db.request_of(date, my_id) else return false
  yours = db.request_of(date, your_id) else return false
  if mine.choice != yours.choice { return mine.choice is :iftar }

  my_waits = waits_before(db, date, my_id)
  your_waits = waits_before(db, date, your_id)
  if my_waits.sum() != your_waits.sum() { return my_waits.sum() > your_waits.sum() }

  my_sunsets = my_waits.count(it => it == 0)
  your_sunsets = your_waits.count(it => it == 0)
  if my_sunsets != your_sunsets { return my_sunsets < your_sunsets }

  mine.asked_at < yours.asked_at
}

// If I asked for iftar, whoever has an earlier wave asked for it too, and has waited at least as
// long.
pub proof fn nobody_is_passed_over(
  db: State,
  date: time.Date,
  evening: Evening,
  desk_id: Str,
  first_wave: Wave,
  breaks: [Break],
  my_turn: Size,
  your_turn: Size,
) {
  require is_fair(db, date, evening, desk_id, first_wave, breaks)
  require my_turn < breaks.size and your_turn < breaks.size
  require db.request_of(date, breaks[my_turn].person_id)?.choice == Choice.iftar
  require breaks[your_turn].turn is :wave(yours)
    and breaks[my_turn].turn is :wave(mine)
    and yours < mine

  claim db.request_of(date, breaks[your_turn].person_id)?.choice == Choice.iftar
  claim waits_before(db, date, breaks[your_turn].person_id).sum()
    >= waits_before(db, date, breaks[my_turn].person_id).sum()
}

// A new break never starts in a minute that has gone, on the evening itself.
pub proof fn nobody_gets_a_time_that_has_gone(db: State, now: Moment, day: Day, wave: Wave) {
  spec local = db.zone.local(now)
  claim if wave >= next_wave(db, now, local.date, day) {
    day.evening.start_of(wave) >= local.minute
  }
}
