// Asking for a break.
import calls
import time
import server/backend { Now, User }
import server/private_rows { Private }
import ../share/evening { clock, Evening, midnight }
import ../share/hours { Hours }
import ./access
import ./access { Subject }
import ./days
import ./fairness
import ./rota { Choice }
import ./state { Request, State }

// A choice of none withdraws the request. Once the sheet is published, a new request is late, and
// gets a free place at once.
export mutation ask(user: User, edit db: State, now: Now, date: time.Date, choice: Choice?) {
  set_request(edit db, now, access.myself(user), date, choice)
}

export mutation ask_for_open_days(user: User, edit db: State, now: Now) {
  fill_open_days(edit db, now, access.myself(user))
}

// `kept` are the days on which they have a published break, which only a planner can change.
pub data Withdrawal { count: Size, kept: List<time.Date> }

// Withdraws the user's own requests and offers from `first_date` to `last_date`, both included.
export mutation withdraw_run(
  user: User,
  edit db: State,
  now: Now,
  first_date: time.Date,
  last_date: time.Date,
) -> Withdrawal {
  spec before = old db
  claim if fails { identical(db, before) }
  claim identical(db, State { ..before, requests: db.requests })

  // A colleague's request is never changed, even by a planner, and nor is one outside the run.
  claim every key: (time.Date, Text) {
    (key.1 == user.id and first_date <= key.0 <= last_date)
      or identical(db.requests.row(key), before.requests.row(key))
  }

  // None of theirs is left behind to hold a place, unless it has a published break.
  claim if succeeds and before.is_sound() {
    every date: time.Date {
      if first_date <= date <= last_date {
        db.request_of(date, user.id)
          == if has_break(before, date, user.id) { before.request_of(date, user.id) } else { none }
      }
    }
  }

  // They're told of just the published breaks that they still have in the run.
  claim if succeeds and before.is_sound() {
    every date: time.Date {
      result.kept.has(date) == (first_date <= date <= last_date and has_break(db, date, user.id))
    }
  }

  // Only the lack of a desk, dates out of order or a day that's over can refuse it.
  claim if before.is_sound() {
    succeeds
      == (before.postings.has(user.id) and first_date <= last_date and every date: time.Date {
        not (before.days.has(date) and first_date <= date <= last_date)
          or date >= before.zone.local(now).date
      })
  }

  me = access.myself(user)
  check_has_desk(db, me)
  run = days.in_run(db, first_date, last_date)
  today = db.zone.local(now).date
  if run.first_where(date => date < today) is some(date) {
    fail calls.invalid("{date} is over, so its requests can't change.")
  }

  kept = days_with_break(db, me, run)
  withdrawn = days_with_request(db, me, run).filter(date => not kept.has(date))
  remove_requests(edit db, me, withdrawn)
  Withdrawal { count: withdrawn.size, kept }
}

fn remove_requests(edit db: State, subject: Subject, dates: [time.Date]) {
  claim has_only_removed(db, old db, subject.id, dates)

  for done, date in dates {
    invariant has_only_removed(db, old db, subject.id, dates[..done])

    db.requests.remove((date, subject.id))
  }
}

spec fn has_only_removed(db: State, before: State, person_id: Str, dates: [time.Date]) -> Bool {
  every key: (time.Date, Text) {
    if key.1 == person_id and dates.has(key.0) {
      not db.requests.has(key)
    } else {
      identical(db.requests.row(key), before.requests.row(key))
    }
  }
}

// These two read their rows in a `map`, since the privacy proof can't follow one into a `filter`.
fn days_with_request(db: State, subject: Subject, dates: [time.Date]) -> List<time.Date> {
  claim every date: time.Date {
    result.has(date) == (dates.has(date) and db.request_of(date, subject.id) is not none)
  }

  found = dates.map(date => (date, access.own_request(db, subject, date)))
  found.filter(it => it.1 is not none).map(it => it.0)
}

fn days_with_break(db: State, subject: Subject, dates: [time.Date]) -> List<time.Date> {
  claim every date: time.Date {
    result.has(date) == (dates.has(date) and has_break(db, date, subject.id))
  }

  found = dates.map(date => (date, access.own_break(db, subject, date)))
  found.filter(it => it.1 is not none).map(it => it.0)
}

spec fn has_break(db: State, date: time.Date, person_id: Str) -> Bool {
  any desk_id: Text {
    any taken in db.breaks_at(date, desk_id) { taken.person_id == person_id }
  }
}

// Asks for iftar on each day whose sheet isn't out yet, unless it already has their request.
pub fn fill_open_days(edit db: State, now: Moment, subject: Subject) {
  today = db.zone.local(now).date
  for (date, day) in access.own_days(db, subject, today) {
    invariant every key: (time.Date, Text) {
      (key.1 == subject.id and key.0 >= today)
        or identical(db.requests.row(key), (old db).requests.row(key))
    }

    if date >= today and not day.is_published and access.own_request(db, subject, date) is none {
      request = Request { choice: :iftar, asked_at: now }
      db.requests.put((date, subject.id), Private(subject.id, request))
    }
  }
}

pub fn set_request(
  edit db: State,
  now: Moment,
  subject: Subject,
  date: time.Date,
  choice: Choice?,
) {
  spec before = old db
  claim if succeeds and before.is_sound() { db.has_sound_breaks() }
  claim if succeeds { db.request_of(date, subject.id)?.choice == choice }
  claim if succeeds and before.is_published(date) and choice is some(late_choice) {
    fairness.has_joined_fairly(before, db, now, date, subject.id, late_choice)
  }

  // Nobody at a desk is refused for a draft, unless its day is over.
  claim if before.is_sound()
      and before.postings.has(subject.id)
      and before.days.row(date)?.is_published == false {
    succeeds == (date >= before.zone.local(now).date)
  }

  check_has_desk(db, subject)
  day = days.open_day(db, now, date)
  if access.own_break(db, subject, date) is not none {
    fail calls.invalid("The sheet has been published, so only a planner can change this break.")
  }

  chosen = choice else return db.requests.remove((date, subject.id))
  minute = db.zone.local(now).minutes_into(date)
  if day.is_published {
    check_at_work(access.own_hours(db, subject, date), day.evening, minute)
  }

  if access.is_closed_to(subject, day, minute) {
    fail calls.invalid(
      "Requests for this sheet closed at {clock(day.evening.last_call())}. See a planner."
    )
  }

  // Changing one's mind doesn't lose one's place in a tie.
  asked_at = access.own_request(db, subject, date)?.asked_at else now
  db.requests.put((date, subject.id), Private(subject.id, Request { choice: chosen, asked_at }))

  if day.is_published {
    next_wave = day.evening.next_wave(minute)
    turn = access.add_own_late_break(edit db, subject, date, day.evening, chosen, next_wave)
    if day.evening.over_at(turn) > midnight {
      fail calls.invalid(
        if access.own_iftar_wave(db, subject, date, next_wave) < day.evening.wave_count() {
          "Going last would run past midnight, but asking for iftar would get a place."
        } else {
          "There's no free place left before midnight."
        }
      )
    }
  }
}

fn check_has_desk(db: State, subject: Subject) {
  if access.own_desk(db, subject) is none {
    fail calls.forbidden("Only someone who works at a desk can have a break.")
  }
}

fn check_at_work(hours: Hours, evening: Evening, minute: Size) {
  if not hours.is_on_duty(evening) {
    fail calls.invalid("Only someone who is on duty at sunset can join a published sheet.")
  }

  if hours.end() is some(end) and end <= minute {
    fail calls.invalid("That shift ended at {clock(end)}, so it's too late for a break.")
  }
}
