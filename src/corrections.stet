// Correcting a published day's sunset, or the hotel's clock. Either moves every wave in real time,
// but not the people who have already left.
import calls
import time
import ../share/evening { clock, Evening, latest_sunset }
import ../share/hotel_clock { Zone }
import ./access
import ./roles { Planner }
import ./state { Day, State }

// Returns the day as it's to be saved once it has this evening, and the hotel has this clock.
pub fn corrected_day(
  db: State,
  planner: Planner,
  now: Moment,
  date: time.Date,
  day: Day,
  evening: Evening,
  zone: Zone,
) -> Day {
  is_moved = evening.sunset != day.evening.sunset or zone != db.zone
  if not (day.is_published and is_moved) { return Day { ..day, evening } }

  back_by_utc = max(day.back_by_utc, db.zone.to_utc(last_return(db, planner, now, date, day)))
  earliest = max(zone.local(now).minutes_into(date), zone.from_utc(back_by_utc))
  if evening.start_of(0) < earliest {
    subject = if zone == db.zone { "This sunset" } else { "On that clock, today's sunset" }
    fail calls.invalid(too_early(subject, earliest))
  }

  had_begun = day.has_begun(db.zone.local(now).minutes_into(date))
  Day { ..day, evening, back_by_utc, had_begun }
}

// The minute at which the last of the breaks that have begun ends, or 0 if none has.
fn last_return(db: State, planner: Planner, now: Moment, date: time.Date, day: Day) -> Int {
  claim if succeeds {
    every id: Text {
      not db.desks.has(id) or are_back_by(db, now, date, day, id, result)
    }
  }

  minute = db.zone.local(now).minutes_into(date)
  var last = 0
  desks = access.desks(db, planner)
  for done, (desk_id, _) in desks {
    invariant every i in 0..done { are_back_by(db, now, date, day, desks[i].0, last) }

    breaks = access.desk_rota(db, planner, date, desk_id).breaks
    begun = breaks.filter(it => day.evening.leaves_at(it.turn) <= minute)
    last = max(last, begun.map(it => day.evening.over_at(it.turn)).max() else 0)
  }

  last
}

spec fn are_back_by(
  db: State,
  now: Moment,
  date: time.Date,
  day: Day,
  desk_id: Str,
  end: Int,
) -> Bool {
  every taken in db.breaks_at(date, desk_id) {
    day.evening.leaves_at(taken.turn) > db.zone.local(now).minutes_into(date)
      or day.evening.over_at(taken.turn) <= end
  }
}

fn too_early(subject: Str, earliest: Int) -> Text {
  if earliest > latest_sunset {
    "{subject} would have to be {clock(earliest)} or later, so it's too late to change it."
  } else {
    "{subject} can't be before {clock(earliest)}, or someone would be given a time that has gone, or be sent out before others are back."
  }
}
