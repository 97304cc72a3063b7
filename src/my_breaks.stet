// What someone sees of their own Ramadan.
import time
import server/backend { Now, User }
import ../share/evening { Evening, Turn }
import ../share/hotel_clock { LocalTime }
import ../share/hours { Hours }
import ./access
import ./rota { Choice }
import ./state { State }

pub data MyBreak { turn: Turn, moved_from: Turn?, desk_name: Text }

pub data MyDay {
  key date: time.Date,
  evening: Evening,
  is_published: Bool,
  is_closed: Bool,  // to this person's late requests
  hours: Hours,
  choice: Choice?,
  given: MyBreak?,
}

pub data Overview { desk_name: Text, now: LocalTime, days: List<MyDay> }

// A day shows its own evening, and the person's own hours and choice. It shows their break if they
// have one, and never anyone else's.
spec fn is_as_saved(db: State, person_id: Str, shown: MyDay) -> Bool {
  db.days.row(shown.date) is some(day)
    and shown.evening == day.evening
    and shown.is_published == day.is_published
    and shown.hours == db.hours_of(shown.date, person_id)
    and shown.choice == db.request_of(shown.date, person_id)?.choice
    and is_own_break(db, person_id, shown.date, shown.given)
}

spec fn is_own_break(db: State, person_id: Str, date: time.Date, shown: MyBreak?) -> Bool {
  (every desk_id: Text {
    every taken in db.breaks_at(date, desk_id) { taken.person_id != person_id or shown is not none }
  })
    and if shown is some(given) {
      any desk_id: Text {
        any taken in db.breaks_at(date, desk_id) {
          taken.person_id == person_id and taken.turn == given.turn
        }
      }
    }
}

// This is none for someone who has no desk.
export query overview(user: User, db: State, now: Now) -> Overview? {
  claim succeeds
    and (result is none)
      == not (db.postings.row(user.id) is some(desk_id) and db.desks.has(desk_id))
  claim if succeeds and result is some(mine) {
    every shown in mine.days { is_as_saved(db, user.id, shown) }
  }

  me = access.myself(user)
  (_, desk) = try access.own_desk(db, me)
  local = db.zone.local(now)
  days = access.own_days(db, me, local.date).map(((date, day)) => MyDay {
    date,
    evening: day.evening,
    is_published: day.is_published,
    is_closed: access.is_closed_to(me, day, local.minutes_into(date)),
    hours: access.own_hours(db, me, date),
    choice: access.own_request(db, me, date)?.choice,
    given: my_break(db, me, date),
  })

  Overview { desk_name: desk.name, now: local, days }
}

fn my_break(db: State, me: access.Subject, date: time.Date) -> MyBreak? {
  claim is_own_break(db, me.id, date, result)

  (desk_id, given) = try access.own_break(db, me, date)
  desk = db.desks.get(desk_id) else panic("a desk that has breaks is never removed")
  MyBreak { turn: given.turn, moved_from: given.moved_from, desk_name: desk.name }
}
