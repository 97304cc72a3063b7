// How many minutes each person has waited.
import fields
import time
import server/backend { Now }
import ../share/evening { Evening }
import ./access
import ./account
import ./roles { Planner }
import ./rota { Break, History }
import ./state { Day, State }

// ## What counts

// Someone's wait for each of their breaks in the 60 days before `date`, at whichever desk.
pub spec fn waits_before(db: State, date: time.Date, person_id: Str) -> [Int] {
  season = db.days.entries().filter(it => it.0 >= (date.plus_days(-60) else date))
  waits(db, season.filter(it => it.0 < date), person_id)
}

spec fn waits(db: State, days: [(time.Date, Day)], person_id: Str) -> [Int] {
  db.desks.entries().flat_map(desk => waits_at(db, desk.0, days, person_id))
}

// Each day's breaks are timed by that day's own evening.
spec fn waits_at(db: State, desk_id: Str, days: [(time.Date, Day)], person_id: Str) -> [Int] {
  days.flat_map(day => waits_in(db.breaks_at(day.0, desk_id), day.1.evening, person_id))
}

spec fn waits_in(breaks: [Break], evening: Evening, person_id: Str) -> [Int] {
  breaks.filter(it => it.person_id == person_id).map(it => wait_of(it, evening))
}

spec fn wait_of(taken: Break, evening: Evening) -> Int {
  match taken.turn {
    :wave(wave) => wave * evening.break_minutes
    :end_of_shift(minute) => minute - (evening.sunset.hour * 60 + evening.sunset.minute)
  }
}

pub spec fn adds_up(history: History, minutes: [Int]) -> Bool {
  has_gained(history, minutes, History {})
}

spec fn has_gained(history: History, minutes: [Int], start: History) -> Bool {
  history.waited == start.waited + minutes.sum()
    and history.breaks == start.breaks + minutes.size
    and history.at_sunset == start.at_sunset + minutes.count(it => it == 0)
}

spec fn history_in(found: Map<Text, History>, person_id: Str) -> History {
  found.get(person_id) else History {}
}

// ## Adding it up

// Adds up each person's published breaks on these days, at whichever desks they worked.
fn histories(db: State, planner: Planner, days: [(time.Date, Day)]) -> Map<Text, History> {
  claim succeeds and every id: Text { adds_up(history_in(result, id), waits(db, days, id)) }

  var found = Map<Text, History>()
  desks = access.desks(db, planner)
  for done, (desk_id, _) in desks {
    invariant every id: Text {
      adds_up(history_in(found, id), desks[..done].flat_map(it => waits_at(db, it.0, days, id)))
    }

    spec start = found
    for days_done, (date, day) in days {
      invariant every id: Text {
        has_gained(
          history_in(found, id),
          waits_at(db, desk_id, days[..days_done], id),
          history_in(start, id),
        )
      }

      add_waits(edit found, access.desk_rota(db, planner, date, desk_id).breaks, day.evening)
    }
  }

  found
}

fn add_waits(edit found: Map<Text, History>, breaks: [Break], evening: Evening) {
  claim every id: Text {
    has_gained(history_in(found, id), waits_in(breaks, evening, id), history_in(old found, id))
  }

  for done, taken in breaks {
    invariant every id: Text {
      has_gained(
        history_in(found, id),
        waits_in(breaks[..done], evening, id),
        history_in(old found, id),
      )
    }

    found.get_or_insert(taken.person_id, History {}).add(evening.wait_until(taken.turn))
  }
}

pub fn histories_before(db: State, planner: Planner, date: time.Date) -> Map<Text, History> {
  claim succeeds and every id: Text { adds_up(history_in(result, id), waits_before(db, date, id)) }

  histories(db, planner, access.days(db, planner, date).filter(((other, _)) => other < date))
}

pub data Tally { key id: Text, name: Text, desk_name: Text, history: History }

pub Tally is fields.Fields

// Everyone who has a desk, with their share of this Ramadan's published sheets.
export query tallies(planner: Planner, db: State, now: Now) -> List<Tally> {
  by_person = histories(db, planner, access.days(db, planner, db.zone.local(now).date))
  access.desks(db, planner).flat_map(((desk_id, desk)) => {
    access.people_at(db, planner, desk_id).map(id => Tally {
      id,
      name: account.name_of(db, id),
      desk_name: desk.name,
      history: by_person.get(id) else History {},
    })
  })
}
