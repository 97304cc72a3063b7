// Correcting a day's evening, or the hotel's clock. On a published sheet, either moves every wave
// in real time, but not the people who have already left. The page calls these through
// day_settings.stet and days.stet.
import calls
import time
import ../share/evening { clock, Evening, latest_sunset }
import ../share/hotel_clock { Zone }
import ./access
import ./confirming { Effect }
import ./days
import ./due_elsewhere
import ./fitting
import ./roles { Planner }
import ./state { Day, State }

pub fn apply_evening(
  edit db: State,
  planner: Planner,
  now: Moment,
  date: time.Date,
  evening: Evening,
) -> List<Effect> {
  claim if succeeds and (old db).is_sound() { db.has_sound_breaks() }

  day = days.open_day(db, now, date)
  minute = db.zone.local(now).minutes_into(date)
  if day.has_begun(minute) and evening.break_minutes != day.evening.break_minutes {
    fail calls.invalid("The breaks have begun, so their length can't change.")
  }

  correct(edit db, planner, now, date, day, evening, db.zone)
}

// Only today's sheet can be under way, so no other day needs correcting.
pub fn apply_zone(edit db: State, planner: Planner, now: Moment, zone: Zone) -> List<Effect> {
  today = db.zone.local(now).date
  if zone.local(now).date < today {
    fail calls.invalid("That would bring back a day that's over. Choose it after 01:00.")
  }

  if db.days.get(today) is some(day) {
    return correct(edit db, planner, now, today, day, day.evening, zone)
  }

  db.zone = zone
  []
}

// Gives the day this evening, and the hotel this clock. Each step can refuse, so their order
// decides which refusal a planner gets.
fn correct(
  edit db: State,
  planner: Planner,
  now: Moment,
  date: time.Date,
  day: Day,
  evening: Evening,
  zone: Zone,
) -> List<Effect> {
  before = copy db

  // Even a new clock needs this, since it can bring back a wave that had left when someone's shift
  // was changed.
  effects = fitting.refit(edit db, planner, date, evening, zone.local(now).minutes_into(date))

  // This goes by the sheet as it was, since a correction has to wait for whoever has left, even if
  // fitting has just taken them off.
  db.days.put(date, corrected_day(before, planner, now, date, day, evening, zone))
  db.zone = zone

  // This comes last, since it judges the breaks that are left, at their new times.
  due_elsewhere.check_new_times(db, planner, now, date)
  effects
}

// Returns the day as it's to be saved, unless its new sunset is too early.
fn corrected_day(
  db: State,
  planner: Planner,
  now: Moment,
  date: time.Date,
  day: Day,
  evening: Evening,
  zone: Zone,
) -> Day {
  is_moved = evening.sunset != day.evening.sunset or zone != db.zone
  if not (day.is_published and is_moved) { return Day { ..day, evening } }

  back_by_utc = max(day.back_by_utc, db.zone.to_utc(last_return(db, planner, now, date, day)))
  earliest = max(zone.local(now).minutes_into(date), zone.from_utc(back_by_utc))
  if evening.start_of(0) < earliest {
    subject = if zone == db.zone { "This sunset" } else { "On that clock, today's sunset" }
    fail calls.invalid(too_early(subject, earliest))
  }

  had_begun = day.has_begun(db.zone.local(now).minutes_into(date))
  Day { ..day, evening, back_by_utc, had_begun }
}

// The minute at which the last of the breaks that have begun ends, or 0 if none has.
fn last_return(db: State, planner: Planner, now: Moment, date: time.Date, day: Day) -> Int {
  claim if succeeds {
    every id: Text {
      not db.desks.has(id) or are_back_by(db, now, date, day, id, result)
    }
  }

  minute = db.zone.local(now).minutes_into(date)
  var last = 0
  desks = access.desks(db, planner)
  for done, (desk_id, _) in desks {
    invariant every i in 0..done { are_back_by(db, now, date, day, desks[i].0, last) }

    breaks = access.desk_rota(db, planner, date, desk_id).breaks
    begun = breaks.filter(it => day.evening.leaves_at(it.turn) <= minute)
    last = max(last, begun.map(it => day.evening.over_at(it.turn)).max() else 0)
  }

  last
}

fn too_early(subject: Str, earliest: Int) -> Text {
  if earliest > latest_sunset {
    "{subject} would have to be {clock(earliest)} or later, so it's too late to change it."
  } else {
    "{subject} can't be before {clock(earliest)}, or someone would be given a time that has gone, or be sent out before others are back."
  }
}

// ## What's claimed of `last_return`

spec fn are_back_by(
  db: State,
  now: Moment,
  date: time.Date,
  day: Day,
  desk_id: Str,
  end: Int,
) -> Bool {
  every taken in db.breaks_at(date, desk_id) {
    day.evening.leaves_at(taken.turn) > db.zone.local(now).minutes_into(date)
      or day.evening.over_at(taken.turn) <= end
  }
}
