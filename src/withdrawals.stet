// "No break for a run of days". This is a part of requests.stet, since the call's address has that
// module's name.
part of requests

// `kept` are the days on which they have a published break, which only a planner can change.
pub data Withdrawal { count: Size, kept: List<time.Date> }

// Withdraws the user's own requests and offers from `first_date` to `last_date`, both included.
export mutation withdraw_run(
  user: User,
  edit db: State,
  now: Now,
  first_date: time.Date,
  last_date: time.Date,
) -> Withdrawal {
  spec before = old db
  claim if fails { identical(db, before) }
  claim identical(db, State { ..before, requests: db.requests })

  // A colleague's request is never changed, even by a planner, and nor is one outside the run.
  claim every key: (time.Date, Text) {
    (key.1 == user.id and first_date <= key.0 <= last_date)
      or identical(db.requests.row(key), before.requests.row(key))
  }

  // None of theirs is left behind to hold a place, unless it has a published break.
  claim if succeeds and before.is_sound() {
    every date: time.Date {
      if first_date <= date <= last_date {
        db.request_of(date, user.id)
          == if has_break(before, date, user.id) { before.request_of(date, user.id) } else { none }
      }
    }
  }

  // They're told of just the published breaks that they still have in the run.
  claim if succeeds and before.is_sound() {
    every date: time.Date {
      result.kept.has(date) == (first_date <= date <= last_date and has_break(db, date, user.id))
    }
  }

  // Only the lack of a desk, dates out of order or a day that's over can refuse it.
  claim if before.is_sound() {
    succeeds
      == (before.postings.has(user.id) and first_date <= last_date and every date: time.Date {
        not (before.days.has(date) and first_date <= date <= last_date)
          or date >= before.zone.local(now).date
      })
  }

  me = access.myself(user)
  check_has_desk(db, me)
  run = days.in_run(db, first_date, last_date)
  today = db.zone.local(now).date
  if run.first_where(date => date < today) is some(date) {
    fail calls.invalid("{date} is over, so its requests can't change.")
  }

  kept = days_with_break(db, me, run)
  withdrawn = days_with_request(db, me, run).filter(date => not kept.has(date))
  remove_requests(edit db, me, withdrawn)
  Withdrawal { count: withdrawn.size, kept }
}

// These two read their rows in a `map`, since the privacy proof can't follow one into a `filter`.
fn days_with_request(db: State, subject: Subject, dates: [time.Date]) -> List<time.Date> {
  claim every date: time.Date {
    result.has(date) == (dates.has(date) and db.request_of(date, subject.id) is not none)
  }

  found = dates.map(date => (date, access.own_request(db, subject, date)))
  found.filter(it => it.1 is not none).map(it => it.0)
}

fn days_with_break(db: State, subject: Subject, dates: [time.Date]) -> List<time.Date> {
  claim every date: time.Date {
    result.has(date) == (dates.has(date) and has_break(db, date, subject.id))
  }

  found = dates.map(date => (date, access.own_break(db, subject, date)))
  found.filter(it => it.1 is not none).map(it => it.0)
}

fn remove_requests(edit db: State, subject: Subject, dates: [time.Date]) {
  claim has_only_removed(db, old db, subject.id, dates)

  for done, date in dates {
    invariant has_only_removed(db, old db, subject.id, dates[..done])

    db.requests.remove((date, subject.id))
  }
}

// ## What's claimed of a run

spec fn has_break(db: State, date: time.Date, person_id: Str) -> Bool {
  any desk_id: Text {
    any taken in db.breaks_at(date, desk_id) { taken.person_id == person_id }
  }
}

spec fn has_only_removed(db: State, before: State, person_id: Str, dates: [time.Date]) -> Bool {
  every key: (time.Date, Text) {
    if key.1 == person_id and dates.has(key.0) {
      not db.requests.has(key)
    } else {
      identical(db.requests.row(key), before.requests.row(key))
    }
  }
}
