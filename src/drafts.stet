// Drafting the waves. A draft isn't saved, but is worked out afresh from the requests each time.
import time
import ../share/evening { Evening, Wave }
import ./access
import ./candidates { are_all_asking, is_as_saved }
import ./fairness { is_fair, is_owed_break }
import ./roles { Planner }
import ./rota { Candidate, Rota }
import ./state { Day, State }

// The published or drafted rota of each desk that has people or breaks, by the desk's id.
pub fn rotas_for(
  db: State,
  planner: Planner,
  now: Moment,
  date: time.Date,
  day: Day,
) -> Map<Text, Rota> {
  claim if succeeds and not day.is_published {
    are_fair(db, date, day.evening, fairness.next_wave(db, now, date, day), result)
  }

  // No desk that has people is left out.
  claim if succeeds {
    every person_id: Text {
      if db.postings.row(person_id) is some(desk_id) and db.desks.has(desk_id) {
        result.has(desk_id)
      }
    }
  }

  // If the sun has already set, nobody is given a time that has gone.
  first_wave = day.evening.next_wave(db.zone.local(now).minutes_into(date))
  asking = candidates.for_day(db, planner, date)
  var rotas = Map<Text, Rota>()
  desks = access.desks(db, planner)
  for done, (desk_id, _) in desks {
    invariant day.is_published or are_fair(db, date, day.evening, first_wave, rotas)
    invariant every i in 0..done {
      rotas.has(desks[i].0) or every id: Text { db.postings.row(id) != desks[i].0 }
    }

    saved = access.desk_rota(db, planner, date, desk_id)
    people = access.people_at(db, planner, desk_id)
    if people.is_empty() and saved.breaks.is_empty() { continue }

    rotas[desk_id] = if day.is_published {
      saved
    } else {
      draft(db, planner, date, day.evening, desk_id, asking, first_wave)
    }
  }

  rotas
}

fn draft(
  db: State,
  planner: Planner,
  date: time.Date,
  evening: Evening,
  desk_id: Str,
  asking: Map<Text, Candidate>,
  first_wave: Wave,
) -> Rota {
  proved require are_all_asking(db, date, asking)
  claim if succeeds {
    is_fair(db, date, evening, desk_id, first_wave, result.breaks)
      and result.limit == db.limit_at(date, desk_id)
  }

  claim if succeeds { db.all_fit(date, evening, 0, result.breaks) }

  saved = access.desk_rota(db, planner, date, desk_id)
  here = access.people_at(db, planner, desk_id)
    .filter_map(id => copy asking.get(id))
    .filter(it => it.hours.is_on_duty(evening))
  prove every candidate in here {
    is_as_saved(db, date, candidate)
      and is_owed_break(db, date, evening, desk_id, candidate.person_id)
  }

  prove every id: Text {
    if is_owed_break(db, date, evening, desk_id, id) {
      asking.get(id) is some(candidate) and here.has(candidate)
    }
  }

  arranged = rota.arrange(here, evening, saved.limit, first_wave)
  prove fairness.has_all_who_are_owed(db, date, evening, desk_id, arranged.breaks)
  prove fairness.is_in_order(db, date, arranged.breaks)
  Rota { ..arranged, has_usual_limit: saved.has_usual_limit }
}

// ## What's claimed of a draft

spec fn are_fair(
  db: State,
  date: time.Date,
  evening: Evening,
  first_wave: Wave,
  rotas: Map<Text, Rota>,
) -> Bool {
  every id, drafted in rotas {
    db.desks.has(id)
      and is_fair(db, date, evening, id, first_wave, drafted.breaks)
      and db.all_fit(date, evening, 0, drafted.breaks)
      and drafted.limit == db.limit_at(date, id)
  }
}
