// A day's sheet, as planners see it. A draft is worked out afresh from the requests each time, and
// publishing saves it.
import calls { Seen }
import time
import server/backend { Now }
import ../share/evening { Evening, Wave }
import ../share/hotel_clock { LocalTime }
import ./access
import ./account
import ./days
import ./roles { Planner }
import ./rota { Candidate, History, Limit, Rota }
import ./state { Day, State }
import ./waiting

// Someone's break. `waited` is their minutes on earlier days.
pub data Place {
  key person_id: Text,
  name: Text,
  wave: Wave,
  has_offered: Bool,
  waited: Int,
  is_late: Bool,
  is_moved: Bool,
}

pub data DeskSheet { key id: Text, name: Text, limit: Limit, places: List<Place> }
pub data Sheet { date: time.Date, evening: Evening, is_published: Bool, desks: List<DeskSheet> }

// `uncounted_day` is the first earlier day that's still to be published.
pub data SheetPage {
  sheet: Sheet,
  now: LocalTime,
  previous: time.Date?,
  next: time.Date?,
  uncounted_day: time.Date?,
}

export query page(planner: Planner, db: State, now: Now, date: time.Date) -> SheetPage {
  day = db.days.get(date) else fail calls.not_found("That day has no sheet.")
  local = db.zone.local(now)
  season = access.days(db, planner, date)
  dates = season.map(it => it.0)
  drafts = season.filter(it => not it.1.is_published).map(it => it.0)
  SheetPage {
    sheet: current(db, planner, now, date, day),
    now: local,
    previous: dates.last_where(other => other < date),
    next: dates.first_where(other => other > date),
    uncounted_day: drafts.first_where(other => local.date <= other < date),
  }
}

// Saves the draft, as long as it's still the one that the planner was looking at.
export mutation publish(planner: Planner, edit db: State, now: Now, seen: Seen<Sheet>) {
  date = seen.value.date
  day = days.open_day(db, now, date)
  if day.is_published { fail calls.invalid("This sheet has already been published.") }

  rotas = rotas_for(db, planner, now, date, day)
  seen.check_unchanged(
    describe(db, planner, date, day, rotas),
    message: "The waves have changed since you looked. Check them, and publish again.",
  )

  for desk_id, arranged in rotas {
    invariant db.keeps_other_rotas(old db, date)

    check_ends_by_midnight(day.evening, arranged)
    db.put_rota(date, desk_id, arranged)
  }

  db.days.put(date, Day { ..day, is_published: true })
}

pub fn check_ends_by_midnight(evening: Evening, checked: Rota) {
  if checked.breaks.any(it => it.wave >= evening.wave_count()) {
    fail calls.invalid(
      "The waves would run past midnight. Shorten the break, or let more leave together."
    )
  }
}

pub fn current(db: State, planner: Planner, now: Moment, date: time.Date, day: Day) -> Sheet {
  describe(db, planner, date, day, rotas_for(db, planner, now, date, day))
}

// The published or drafted rota of each desk that has people or breaks, by the desk's id.
fn rotas_for(
  db: State,
  planner: Planner,
  now: Moment,
  date: time.Date,
  day: Day,
) -> Map<Text, Rota> {
  // If the sun has already set, nobody is given a time that has gone.
  first_wave = day.evening.next_wave(db.zone.local(now).minutes_into(date))
  asking = candidates(db, planner, date)
  var rotas = Map<Text, Rota>()
  for (desk_id, _) in access.desks(db, planner) {
    saved = access.desk_rota(db, planner, date, desk_id)
    people = access.people_at(db, planner, desk_id)
    if people.is_empty() and saved.breaks.is_empty() { continue }

    rotas[desk_id] = if day.is_published {
      saved
    } else {
      rota.arrange(people.filter_map(id => copy asking.get(id)), saved.limit, first_wave)
    }
  }

  rotas
}

fn candidates(db: State, planner: Planner, date: time.Date) -> Map<Text, Candidate> {
  histories = waiting.histories_before(db, planner, date)
  var found = Map<Text, Candidate>()
  for person_id, request in access.requests(db, planner, date) {
    found[person_id] = Candidate {
      person_id,
      choice: request.choice,
      history: histories.get(person_id) else History {},
      asked_at: request.asked_at,
    }
  }

  found
}

fn describe(
  db: State,
  planner: Planner,
  date: time.Date,
  day: Day,
  rotas: Map<Text, Rota>,
) -> Sheet {
  asking = candidates(db, planner, date)
  desks = rotas.map((id, shown) => DeskSheet {
    id,
    name: access.desk(db, planner, id).name,
    limit: shown.limit,
    places: shown.breaks.map(taken => {
      candidate = asking.get(taken.person_id) else panic("every break has a request")
      Place {
        person_id: taken.person_id,
        name: account.name_of(db, taken.person_id),
        wave: taken.wave,
        has_offered: candidate.choice is :later,
        waited: candidate.history.waited,
        is_late: taken.is_late,
        is_moved: taken.moved_from is not none,
      }
    }),
  })

  Sheet { date, evening: day.evening, is_published: day.is_published, desks }
}
