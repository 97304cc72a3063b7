// What a planner can change about a whole day.
import calls { Edit, Seen }
import time
import server/backend { Now }
import ../share/evening { Evening }
import ./access
import ./confirming { Preview }
import ./corrections
import ./days
import ./roles { Planner }
import ./rota { Limit, Rota }
import ./sheet_view { Sheet }
import ./sheets
import ./state { Day, State }

export query preview_evening(
  planner: Planner,
  db: State,
  now: Now,
  date: time.Date,
  evening: Evening,
) -> Preview {
  confirming.preview(
    db,
    trial => corrections.apply_evening(edit trial, planner, now, date, evening),
  )
}

// Everyone on a published sheet keeps their wave if their shift allows, so their times move with
// the sunset. `confirmed` is the preview's digest.
export mutation set_evening(
  planner: Planner,
  edit db: State,
  now: Now,
  date: time.Date,
  change: Edit<Evening>,
  confirmed: Text = "",
) -> Evening {
  evening = change.over(days.open_day(db, now, date).evening)
  confirming.check_confirmed(
    corrections.apply_evening(edit db, planner, now, date, evening),
    confirmed,
  )
  evening
}

// Sets how many may leave a desk together, for this day alone.
export mutation set_limit(
  planner: Planner,
  edit db: State,
  now: Now,
  date: time.Date,
  desk_id: Text,
  change: Edit<Limit>,
) -> Limit {
  day = days.open_day(db, now, date)
  saved = access.desk_rota(db, planner, date, desk_id)
  limit = change.over(saved.limit)
  is_usual = limit == access.desk(db, planner, desk_id).usual_limit
  if day.is_published {
    changed = rota.with_limit(saved.breaks, limit, is_usual)
      else fail calls.invalid("A published wave has more people than that. Move them first.")
    db.put_rota(date, desk_id, changed)
  } else {
    set_draft_limit(edit db, date, desk_id, limit, is_usual)
  }

  limit
}

// A draft that has the desk's usual limit goes on following it.
fn set_draft_limit(edit db: State, date: time.Date, desk_id: Str, limit: Limit, is_usual: Bool) {
  if is_usual {
    db.rotas.remove((date, desk_id))
  } else {
    db.put_rota(date, desk_id, rota.for_draft(limit))
  }
}

// Makes a published sheet a draft again. Its requests stay, and are arranged afresh.
export mutation take_back(planner: Planner, edit db: State, now: Now, seen: Seen<Sheet>) {
  claim if succeeds and (old db).is_sound() { db.has_sound_breaks() }

  date = seen.value.date
  day = days.open_day(db, now, date)
  if day.has_begun(db.zone.local(now).minutes_into(date)) {
    fail calls.invalid("The breaks have begun, so they can only be changed one at a time.")
  }

  seen.check_unchanged(sheets.current(db, planner, now, date, day))
  desks = access.desks(db, planner)
  for done, (desk_id, _) in desks {
    invariant db.keeps_other_rotas(old db, date)
    invariant every i in 0..done { db.breaks_at(date, desks[i].0).is_empty() }
    invariant every id: Text {
      db.desks.has(id) or identical(db.rotas.row((date, id)), (old db).rotas.row((date, id)))
    }

    Rota { limit, has_usual_limit, .. } = access.desk_rota(db, planner, date, desk_id)
    set_draft_limit(edit db, date, desk_id, limit, has_usual_limit)
  }

  db.days.put(date, Day { ..day, is_published: false })
}

// For when the moon is sighted a day earlier or later than the timetable expected.
export mutation remove(_: Planner, edit db: State, now: Now, date: time.Date) {
  if days.open_day(db, now, date).is_published {
    fail calls.invalid("That day's sheet has been published. Take it back first.")
  }

  _ = db.roster.remove_range(:under(date))
  _ = db.requests.remove_range(:under(date))
  _ = db.rotas.remove_range(:under(date))
  db.days.remove(date)
}
