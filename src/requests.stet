// Asking for a break. Its part withdraws a run of days.
part withdrawals

import calls
import time
import server/backend { Now, User }
import server/private_rows { Private }
import ../share/evening { clock, Evening, midnight }
import ../share/hours { Hours }
import ./access
import ./access { Subject }
import ./days
import ./fairness
import ./rota { Choice }
import ./state { Day, Request, State }

// A choice of none withdraws the request. Once the sheet is published, a new request is late, and
// gets a free place at once.
export mutation ask(user: User, edit db: State, now: Now, date: time.Date, choice: Choice?) {
  set_request(edit db, now, access.myself(user), date, choice)
}

export mutation ask_for_open_days(user: User, edit db: State, now: Now) {
  fill_open_days(edit db, now, access.myself(user))
}

pub fn set_request(
  edit db: State,
  now: Moment,
  subject: Subject,
  date: time.Date,
  choice: Choice?,
) {
  spec before = old db
  claim if succeeds and before.is_sound() { db.has_sound_breaks() }
  claim if succeeds { db.request_of(date, subject.id)?.choice == choice }
  claim if succeeds and before.is_published(date) and choice is some(late_choice) {
    fairness.has_joined_fairly(before, db, now, date, subject.id, late_choice)
  }

  // Nobody at a desk is refused for a draft, unless its day is over.
  claim if before.is_sound()
      and before.postings.has(subject.id)
      and before.days.row(date)?.is_published == false {
    succeeds == (date >= before.zone.local(now).date)
  }

  check_has_desk(db, subject)
  day = days.open_day(db, now, date)
  if access.own_break(db, subject, date) is not none {
    fail calls.invalid("The sheet has been published, so only a planner can change this break.")
  }

  chosen = choice else return db.requests.remove((date, subject.id))
  if day.is_published {
    join_sheet(edit db, now, subject, date, day, chosen)
  } else {
    save_choice(edit db, now, subject, date, chosen)
  }
}

fn save_choice(edit db: State, now: Moment, subject: Subject, date: time.Date, choice: Choice) {
  // Changing one's mind doesn't lose one's place in a tie.
  asked_at = access.own_request(db, subject, date)?.asked_at else now
  db.requests.put((date, subject.id), Private(subject.id, Request { choice, asked_at }))
}

// Asks for iftar on each day whose sheet isn't out yet, unless it already has their request.
pub fn fill_open_days(edit db: State, now: Moment, subject: Subject) {
  today = db.zone.local(now).date
  for (date, day) in access.own_days(db, subject, today) {
    invariant every key: (time.Date, Text) {
      (key.1 == subject.id and key.0 >= today)
        or identical(db.requests.row(key), (old db).requests.row(key))
    }

    if date >= today and not day.is_published and access.own_request(db, subject, date) is none {
      request = Request { choice: :iftar, asked_at: now }
      db.requests.put((date, subject.id), Private(subject.id, request))
    }
  }
}

fn check_has_desk(db: State, subject: Subject) {
  if access.own_desk(db, subject) is none {
    fail calls.forbidden("Only someone who works at a desk can have a break.")
  }
}

// ## Late requests

// Saves a request for a published day, and gives it a break.
fn join_sheet(
  edit db: State,
  now: Moment,
  subject: Subject,
  date: time.Date,
  day: Day,
  choice: Choice,
) {
  minute = db.zone.local(now).minutes_into(date)
  check_at_work(access.own_hours(db, subject, date), day.evening, minute)
  if access.is_closed_to(subject, day, minute) {
    fail calls.invalid(
      "Requests for this sheet closed at {clock(day.evening.last_call())}. See a planner."
    )
  }

  save_choice(edit db, now, subject, date, choice)
  next_wave = day.evening.next_wave(minute)
  turn = access.add_own_late_break(edit db, subject, date, day.evening, choice, next_wave)
  if day.evening.over_at(turn) > midnight {
    iftar_wave = access.own_iftar_wave(db, subject, date, next_wave)
    fail calls.invalid(no_place(iftar_wave < day.evening.wave_count()))
  }
}

fn check_at_work(hours: Hours, evening: Evening, minute: Size) {
  if not hours.is_on_duty(evening) {
    fail calls.invalid("Only someone who is on duty at sunset can join a published sheet.")
  }

  if hours.has_ended(minute) and hours.end() is some(end) {
    fail calls.invalid("That shift ended at {clock(end)}, so it's too late for a break.")
  }
}

table no_place(has_place_for_iftar: Bool) -> Str {
  true  => "Going last would run past midnight, but asking for iftar would get a place."
  false => "There's no free place left before midnight."
}
