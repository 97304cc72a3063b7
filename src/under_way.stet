// What no change may do to an evening that's under way. `State.rules` has these proved of every
// change, and nothing here runs.
part of state

// Whether today's sheet is published, and a new sunset or clock has moved its times.
spec fn State.is_correction_of(self, before: State, today: time.Date) -> Bool {
  before.is_published(today)
    and (@zone != before.zone
      or @days.row(today)?.evening.sunset != before.days.row(today)?.evening.sunset)
}

// A minute on the hotel's clock, as one that means the same whichever clock is chosen.
spec fn State.in_utc(self, minute: Int) -> Int { minute - @zone.offset / 1m }

// After a correction, no wave has a time that has gone, or leaves while a break that had begun at
// any desk is still running. That covers the waves that are only filled later. Each such break's
// end is saved and never forgotten, so it binds every later correction too.
spec fn State.is_corrected_safely(self, before: State, now: Moment) -> Bool {
  LocalTime { date: today, minute } = before.zone.local(now)
  old_day = before.days.row(today) else return true
  day = @days.row(today) else return true
  are_ends_saved = every desk_id: Text {
    every taken in before.breaks_at(today, desk_id) {
      old_day.evening.leaves_at(taken.turn) > minute
        or before.in_utc(old_day.evening.over_at(taken.turn)) <= day.back_by_utc
    }
  }

  waves_wait = every wave: Wave {
    day.evening.start_of(wave) >= @zone.local(now).minutes_into(today)
      and @in_utc(day.evening.start_of(wave)) >= day.back_by_utc
  }

  day.back_by_utc >= old_day.back_by_utc
    and if @is_correction_of(before, today) { are_ends_saved and waves_wait }
}

// Whether a day's sheet is published, and has reached its sunset or one that it had earlier.
spec fn State.has_begun(self, now: Moment, date: time.Date) -> Bool {
  day = @days.row(date) else return false
  day.is_published
    and (day.had_begun or @zone.local(now).minutes_into(date) >= day.evening.start_of(0))
}

// A sheet that had begun still has, so it's still published. Its length is as it was.
spec fn State.keeps_begun_sheets(self, before: State, now: Moment) -> Bool {
  every date: time.Date {
    if before.has_begun(now, date) {
      @has_begun(now, date)
        and @days.row(date)?.evening.break_minutes == before.days.row(date)?.evening.break_minutes
    }
  }
}
