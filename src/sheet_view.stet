// The planner's view of a day's rotas, with each person's name and whoever is listed apart.
import time
import ../share/evening { Evening, Turn }
import ./access
import ./account
import ./candidates
import ./roles { Planner }
import ./rota { Break, Candidate, Limit, Rota }
import ./state { Day, State }

// Someone's break. `waited` is their minutes on earlier days.
pub data Place {
  key person_id: Text,
  name: Text,
  turn: Turn,
  has_offered: Bool,
  waited: Int,
  is_late: Bool,
  is_moved: Bool,
}

// Someone who asked, and has no break because they aren't on duty. They have no shift if they're
// off.
pub data OffDuty { key person_id: Text, name: Text, shift_span: Text? }

// Someone who asked and is on duty, but has no break. They were off, or had no desk, when the sheet
// was published or for a while since.
pub data Unplaced { key person_id: Text, name: Text }

pub data DeskSheet {
  key id: Text,
  name: Text,
  limit: Limit,
  places: List<Place>,
  off_duty: List<OffDuty>,
  unplaced: List<Unplaced>,
}

pub data Sheet { date: time.Date, evening: Evening, is_published: Bool, desks: List<DeskSheet> }

pub fn describe(
  db: State,
  planner: Planner,
  date: time.Date,
  day: Day,
  rotas: Map<Text, Rota>,
) -> Sheet {
  claim if succeeds and has_every_staffed_desk(db, rotas) {
    names_all_who_asked(db, date, result.desks)
  }

  asking = candidates.for_day(db, planner, date)
  left_out = without_breaks(asking, rotas)
  var desks = List<DeskSheet>()
  for id, shown in rotas {
    invariant every done_id, done in rotas {
      _rest.has(done_id) or any desk in desks { shows_desk(db, desk, done_id, done, left_out) }
    }

    desks.push(describe_desk(db, planner, day.evening, id, shown, asking, left_out))
  }

  Sheet { date, evening: day.evening, is_published: day.is_published, desks }
}

// A break at any desk counts, and so does one that had left before a change of shift.
fn without_breaks(asking: Map<Text, Candidate>, rotas: Map<Text, Rota>) -> List<Candidate> {
  claim every _, candidate in asking {
    result.has(candidate) or any _, shown in rotas {
      any taken in shown.breaks { taken.person_id == candidate.person_id }
    }
  }

  placed = Set.of(rotas.values().flat_map(it => it.breaks.map(taken => taken.person_id)))
  asking.values().filter(it => not placed.has(it.person_id))
}

fn describe_desk(
  db: State,
  planner: Planner,
  evening: Evening,
  id: Str,
  shown: Rota,
  asking: Map<Text, Candidate>,
  left_out: [Candidate],
) -> DeskSheet {
  claim if succeeds { shows_desk(db, result, id, shown, left_out) }

  apart = left_out.filter(it => db.postings.get(it.person_id) == id)
  DeskSheet {
    id,
    name: access.desk(db, planner, id).name,
    limit: shown.limit,
    places: shown.breaks.map(taken => place_of(db, asking, taken)),
    off_duty: apart.filter(it => not it.hours.is_on_duty(evening)).map(it => off_duty_of(db, it)),
    unplaced: apart
      .filter(it => it.hours.is_on_duty(evening))
      .map(it => Unplaced { person_id: it.person_id, name: account.name_of(db, it.person_id) }),
  }
}

fn place_of(db: State, asking: Map<Text, Candidate>, taken: Break) -> Place {
  candidate = asking.get(taken.person_id) else panic("every break has a request")
  Place {
    person_id: taken.person_id,
    name: account.name_of(db, taken.person_id),
    turn: taken.turn,
    has_offered: candidate.choice is :later,
    waited: candidate.history.waited,
    is_late: taken.is_late,
    is_moved: taken.moved_from is not none,
  }
}

fn off_duty_of(db: State, candidate: Candidate) -> OffDuty {
  Candidate { person_id, hours, .. } = candidate
  shift_span = if hours is :shift(shift) { some(shift.span()) } else { none }
  OffDuty { person_id, name: account.name_of(db, person_id), shift_span }
}

// ## What's claimed of the view

// Everyone at a desk who asked has a break on the sheet, or is listed apart at their own desk.
pub spec fn names_all_who_asked(db: State, date: time.Date, desks: [DeskSheet]) -> Bool {
  every id: Text {
    if db.postings.row(id) is some(desk_id) and db.request_of(date, id) is not none {
      any desk in desks {
        has_place(desk, id) or (desk.id == desk_id and is_listed_apart(desk, id))
      }
    }
  }
}

spec fn has_every_staffed_desk(db: State, rotas: Map<Text, Rota>) -> Bool {
  every person_id: Text {
    if db.postings.row(person_id) is some(desk_id) { rotas.has(desk_id) }
  }
}

// The desk has a place for each break, and lists apart each of its own people who is `left_out`.
spec fn shows_desk(
  db: State,
  desk: DeskSheet,
  id: Str,
  shown: Rota,
  left_out: [Candidate],
) -> Bool {
  desk.id == id
    and (every taken in shown.breaks { has_place(desk, taken.person_id) })
    and every candidate in left_out {
      db.postings.row(candidate.person_id) != id or is_listed_apart(desk, candidate.person_id)
    }
}

spec fn has_place(desk: DeskSheet, person_id: Str) -> Bool {
  any place in desk.places { place.person_id == person_id }
}

spec fn is_listed_apart(desk: DeskSheet, person_id: Str) -> Bool {
  (any listed in desk.off_duty { listed.person_id == person_id })
    or any listed in desk.unplaced { listed.person_id == person_id }
}
