// What someone sees of their own Ramadan.
import time
import server/backend { Now, User }
import ../share/evening { Evening, Wave }
import ../share/hotel_clock { LocalTime }
import ./access
import ./rota { Choice }
import ./state { State }

pub data MyBreak { wave: Wave, moved_from: Wave?, desk_name: Text }

pub data MyDay {
  key date: time.Date,
  evening: Evening,
  is_published: Bool,
  choice: Choice?,
  given: MyBreak?,
}

pub data Overview { desk_name: Text, now: LocalTime, days: List<MyDay> }

// This is none for someone who has no desk.
export query overview(user: User, db: State, now: Now) -> Overview? {
  me = access.myself(user)
  (_, desk) = try access.own_desk(db, me)
  local = db.zone.local(now)
  days = access.own_days(db, me, local.date).map(((date, day)) => MyDay {
    date,
    evening: day.evening,
    is_published: day.is_published,
    choice: access.own_request(db, me, date)?.choice,
    given: my_break(db, me, date),
  })

  Overview { desk_name: desk.name, now: local, days }
}

fn my_break(db: State, me: access.Subject, date: time.Date) -> MyBreak? {
  (desk_id, given) = try access.own_break(db, me, date)
  desk = db.desks.get(desk_id) else panic("a desk that has breaks is never removed")
  MyBreak { wave: given.wave, moved_from: given.moved_from, desk_name: desk.name }
}
