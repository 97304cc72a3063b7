// Who may see and do what. Queries and mutations get their rows from these functions, and don't
// test the user themselves. One that takes a `Planner` can't be called for anyone else.
import calls
import time
import server/backend { User }
import server/private_rows
import ../share/evening { Evening, Turn, Wave }
import ../share/hours { Hours }
import ./roles { Planner, Role }
import ./rota { Break, Choice, Rota }
import ./state { Day, Desk, Request, State }

// ## Desks

// Every desk with its id, in the order that they were added.
pub fn desks(db: State, _planner: Planner) -> List<(Text, Desk)> {
  claim identical(result, db.desks.entries())

  db.desks.all().to_list()
}

pub fn desk(db: State, _planner: Planner, id: Str) -> Desk {
  db.desks.get(id) else fail calls.not_found("That desk has been removed.")
}

// The ids of those who work at a desk.
pub fn people_at(db: State, _planner: Planner, desk_id: Str) -> List<Text> {
  claim every id: Text { result.has(id) == (db.postings.row(id) == desk_id) }

  db.postings.all_with_key(it => it.desk, desk_id).keys()
}

// ## Days

// Looking back this far takes in all of this Ramadan, and none of the last.
const days_counted = 60

// The days of the Ramadan that `date` is in, and any that come after it.
fn season(db: State, date: time.Date) -> List<(time.Date, Day)> {
  first = date.plus_days(-days_counted) else date

  // A proof can't follow a walk `from` a date, and this table only grows by 30 rows a year.
  db.days.all().to_list().filter(it => it.0 >= first)
}

pub fn days(db: State, _planner: Planner, date: time.Date) -> List<(time.Date, Day)> {
  season(db, date)
}

// ## Everyone's shifts, requests and breaks

pub fn hours_of(db: State, planner: Planner, date: time.Date, person_id: Str) -> Hours {
  own_hours(db, on_behalf_of(planner, person_id), date)
}

// A day's requests, by person.
pub fn requests(db: State, planner: Planner, date: time.Date) -> Map<Text, Request> {
  claim every id: Text { result.get(id) == db.request_of(date, id) }

  var found = Map<Text, Request>()
  keys = db.requests.keys_in(:under(date))
  for done, (_, person_id) in keys {
    invariant every id, request in found { db.request_of(date, id) == request }
    invariant every i in 0..done { found.get(keys[i].1) == db.request_of(date, keys[i].1) }

    if own_request(db, on_behalf_of(planner, person_id), date) is some(request) {
      found[person_id] = request
    }
  }

  found
}

pub fn desk_rota(db: State, planner: Planner, date: time.Date, desk_id: Str) -> Rota {
  claim succeeds == db.desks.has(desk_id)
  claim if succeeds {
    identical(result.breaks, db.breaks_at(date, desk_id))
      and result.limit == db.limit_at(date, desk_id)
  }

  _ = desk(db, planner, desk_id)
  open_rota(db, date, desk_id)
}

fn open_rota(db: State, date: time.Date, desk_id: Str) -> Rota {
  db.read_rota(private_rows.read_as(state.planners), date, desk_id) else panic("that desk exists")
}

// ## One person's own rows

// The person whose shifts, requests and breaks a call is about. Only this file can make one, so
// staff can't ask about a colleague.
pub check Subject { pub readonly id: Text, is_caller_planner: Bool }

pub fn myself(user: User) -> Subject {
  claim result.id == user.id

  Subject { id: user.id, is_caller_planner: user.role >= Role.planner.rank() }
}

pub fn on_behalf_of(_planner: Planner, person_id: Str) -> Subject {
  Subject { id: person_id, is_caller_planner: true }
}

// Waiting is counted from sunset, so staff who asked at night would earn hours of it. `minute` is
// how much of that day has gone by.
pub fn is_closed_to(subject: Subject, day: Day, minute: Size) -> Bool {
  day.is_published and minute > day.evening.last_call() and not subject.is_caller_planner
}

pub fn own_desk(db: State, subject: Subject) -> (Text, Desk)? {
  id = try db.postings.get(subject.id)
  (id, try db.desks.get(id))
}

// Someone who has no desk may be a stranger who has just joined, so they get no days.
pub fn own_days(db: State, subject: Subject, today: time.Date) -> List<(time.Date, Day)> {
  if db.postings.has(subject.id) { season(db, today) } else { [] }
}

pub fn own_hours(db: State, subject: Subject, date: time.Date) -> Hours {
  claim if result is not :unset { db.roster.row((date, subject.id))?.owner == subject.id }
  claim result == db.hours_of(date, subject.id)

  stored = db.roster.get((date, subject.id)) else return :unset
  stored.read(private_rows.read_as(subject.id)) else :unset
}

pub fn own_request(db: State, subject: Subject, date: time.Date) -> Request? {
  claim if result is not none { db.requests.row((date, subject.id))?.owner == subject.id }
  claim result == db.request_of(date, subject.id)

  stored = try db.requests.get((date, subject.id))
  stored.read(private_rows.read_as(subject.id))
}

// Someone's published break, and the id of its desk.
pub fn own_break(db: State, subject: Subject, date: time.Date) -> (Text, Break)? {
  claim if result is some((desk_id, found)) {
    found.person_id == subject.id and db.breaks_at(date, desk_id).has(found)
  }

  // No break of theirs is missed.
  claim every desk_id: Text {
    every taken in db.breaks_at(date, desk_id) {
      taken.person_id != subject.id or (result is some((at_desk, _)) and at_desk == desk_id)
    }
  }

  ((_, desk_id), _) = try db.rotas.find(it => it.person, (date, subject.id))
  saved = open_rota(db, date, desk_id)
  (desk_id, try saved.breaks.first_where(it => it.person_id == subject.id))
}

// The wave that a late request for iftar would get at their own desk.
pub fn own_iftar_wave(db: State, subject: Subject, date: time.Date, next_wave: Wave) -> Wave {
  claim db.postings.row(subject.id) is some(own_desk_id)
    and db.rota_at(date, own_desk_id) is some(published)
    and published.is_first_open(:iftar, next_wave, result)

  desk_id = db.postings.get(subject.id) else panic("only someone at a desk can ask")
  open_rota(db, date, desk_id).first_open(:iftar, next_wave)
}

// This is here so that staff can join a rota without being given it.
pub fn add_own_late_break(
  edit db: State,
  subject: Subject,
  date: time.Date,
  evening: Evening,
  choice: Choice,
  next_wave: Wave,
) -> Turn {
  claim db.postings.row(subject.id) is some(own_desk_id)
    and db.rotas.differs_only_at(old db.rotas, (date, own_desk_id))
    and db.rota_at(date, own_desk_id) is some(after)
    and (old db).rota_at(date, own_desk_id) is some(before)
    and after.extends(before)
    and before.is_late_turn(choice, next_wave, db.hours_of(date, subject.id), evening, result)
    and identical(
      db.breaks_at(date, own_desk_id),
      (old db).breaks_at(date, own_desk_id)
        + [Break { person_id: subject.id, turn: result, is_late: true }],
    )

  desk_id = db.postings.get(subject.id) else panic("only someone at a desk can ask")
  published = open_rota(db, date, desk_id)
  turn = published.late_turn(choice, next_wave, own_hours(db, subject, date), evening)
  db.put_rota(date, desk_id, published.with_break(Break {
    person_id: subject.id,
    turn,
    is_late: true,
  }))

  turn
}
