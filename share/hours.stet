// When someone is at work on one day.
import json { Json }
import time
import ./evening { clock, midnight, minute_of }

pub type WholeMinute = time.TimeOfDay where it.second == 0 and it.ms == 0, "Enter a time."

// A shift belongs to the day that it starts on. None is long enough to reach the next day's sunset.
pub data Shift { start: WholeMinute, end: WholeMinute }
  where 1 <= end_after(@start, @end) - minute_of(@start) <= 16 * 60,
    "A shift lasts from 1 minute to 16 hours."

// The whole of a shift is for a planner to set, and for its owner to see.
pub Shift is Json

// This counts on past midnight, if the shift does.
fn end_after(start: time.TimeOfDay, end: time.TimeOfDay) -> Size {
  minute_of(end) + if minute_of(end) < minute_of(start) { midnight } else { 0 }
}

// `unset` is for someone who has no entry in the roster, and so is at work all evening.
pub type Hours = unset | off | shift(Shift)

// As in "10:00–19:00".
pub fn Shift.span(self) -> Text { "{clock(minute_of(@start))}–{clock(minute_of(@end))}" }
