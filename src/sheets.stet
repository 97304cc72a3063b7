// Showing a day's sheet to a planner, and publishing it. drafts.stet works out its waves, and
// sheet_view.stet describes them.
import calls { Seen }
import time
import server/backend { Now }
import ../share/hotel_clock { LocalTime }
import ./access
import ./days
import ./drafts
import ./fairness
import ./roles { Planner }
import ./rota
import ./sheet_view { names_all_who_asked, Sheet }
import ./state { Day, State }

// `uncounted_day` is the first earlier day that's still to be published.
pub data SheetPage {
  sheet: Sheet,
  now: LocalTime,
  has_begun: Bool,
  previous: time.Date?,
  next: time.Date?,
  uncounted_day: time.Date?,
}

export query page(planner: Planner, db: State, now: Now, date: time.Date) -> SheetPage {
  claim if succeeds and db.is_sound() { names_all_who_asked(db, date, result.sheet.desks) }

  day = db.days.get(date) else fail calls.not_found("That day has no sheet.")
  local = db.zone.local(now)
  season = access.days(db, planner, date)
  dates = season.map(it => it.0)
  unpublished = season.filter(it => not it.1.is_published).map(it => it.0)
  SheetPage {
    sheet: current(db, planner, now, date, day),
    now: local,
    has_begun: day.has_begun(local.minutes_into(date)),
    previous: dates.last_where(other => other < date),
    next: dates.first_where(other => other > date),
    uncounted_day: unpublished.first_where(other => local.date <= other < date),
  }
}

// The sheet as it was published, or else as it's drafted now.
pub fn current(db: State, planner: Planner, now: Moment, date: time.Date, day: Day) -> Sheet {
  claim if succeeds and db.is_sound() { names_all_who_asked(db, date, result.desks) }

  sheet_view.describe(db, planner, date, day, drafts.rotas_for(db, planner, now, date, day))
}

// Saves the draft, as long as it's still the one that the planner was looking at.
export mutation publish(planner: Planner, edit db: State, now: Now, seen: Seen<Sheet>) {
  claim if succeeds and (old db).is_sound() {
    fairness.is_published_fairly(old db, db, now, seen.value.date)
  }

  claim if succeeds and (old db).is_sound() { db.has_sound_breaks() }
  claim if succeeds and (old db).is_sound() and (old db).keeps_to_shifts(now) {
    db.keeps_to_shifts(now)
  }

  date = seen.value.date
  day = days.open_day(db, now, date)
  if day.is_published { fail calls.invalid("This sheet has already been published.") }

  rotas = drafts.rotas_for(db, planner, now, date, day)
  seen.check_unchanged(
    sheet_view.describe(db, planner, date, day, rotas),
    message: "The waves have changed since you looked. Check them, and publish again.",
  )

  for desk_id, arranged in rotas {
    invariant db.keeps_other_rotas(old db, date)
    invariant every id: Text {
      if rotas.get(id) is some(saved) and not _rest.has(id) {
        identical(db.breaks_at(date, id), saved.breaks)
          and db.limit_at(date, id) == saved.limit
          and rota.ends_by_midnight(day.evening, saved.breaks)
      } else {
        identical(db.rotas.row((date, id)), (old db).rotas.row((date, id)))
      }
    }

    arranged.check_ends_by_midnight(day.evening)
    db.put_rota(date, desk_id, arranged)
  }

  db.days.put(date, Day { ..day, is_published: true })
}
