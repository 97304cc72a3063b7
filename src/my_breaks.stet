// What someone sees of their own Ramadan.
import time
import server/backend { Now, User }
import ../share/evening { Evening }
import ../share/hotel_clock { LocalTime }
import ./access
import ./rota { Choice }
import ./state { State }

pub data MyDay { key date: time.Date, evening: Evening, is_published: Bool, choice: Choice? }

pub data Overview { desk_name: Text, now: LocalTime, days: List<MyDay> }

// This is none for someone who has no desk.
export query overview(user: User, db: State, now: Now) -> Overview? {
  me = access.myself(user)
  (_, desk) = try access.own_desk(db, me)
  local = db.zone.local(now)
  days = access.own_days(db, me, local.date).map(((date, day)) => MyDay {
    date,
    evening: day.evening,
    is_published: day.is_published,
    choice: access.own_request(db, me, date)?.choice,
  })

  Overview { desk_name: desk.name, now: local, days }
}
