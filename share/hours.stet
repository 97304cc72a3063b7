// When someone is at work on one day.
import json { Json }
import time
import ./evening { clock, Evening, midnight, minute_of, Turn, Wave }

pub type WholeMinute = time.TimeOfDay where it.second == 0 and it.ms == 0, "Enter a time."

// A shift belongs to the day that it starts on. None is long enough to reach the next day's sunset.
pub data Shift { start: WholeMinute, end: WholeMinute }
  where 1 <= end_after(@start, @end) - minute_of(@start) <= 16 * 60,
    "A shift lasts from 1 minute to 16 hours."

// The whole of a shift is for a planner to set, and for its owner to see.
pub Shift is Json

// This counts on past midnight, if the shift does.
fn end_after(start: time.TimeOfDay, end: time.TimeOfDay) -> Size {
  minute_of(end) + if minute_of(end) < minute_of(start) { midnight } else { 0 }
}

// `unset` is for someone who has no entry in the roster, and so is at work all evening.
pub type Hours = unset | off | shift(Shift)

// The minute at which their shift ends, if they have one.
pub fn Hours.end(self) -> Size? {
  if self is :shift(shift) { end_after(shift.start, shift.end) } else { none }
}

// Whether they're at work in this minute of the day.
pub fn Hours.covers(self, minute: Int) -> Bool {
  match self {
    :unset => true
    :off => false
    :shift(shift) => minute_of(shift.start) <= minute < end_after(shift.start, shift.end)
  }
}

pub fn Hours.is_on_duty(self, evening: Evening) -> Bool { @covers(evening.start_of(0)) }

pub fn Hours.has_ended(self, minute: Int) -> Bool { @end() is some(end) and end <= minute }

// What someone on duty gets when this is the wave that they're due.
pub fn Hours.turn_for(self, evening: Evening, wave: Wave) -> Turn {
  claim if @is_on_duty(evening) {
    if @covers(evening.start_of(wave)) {
      result == :wave(wave)
    } else {
      result is :end_of_shift(minute) and @end() == minute
    }
  }

  if @end() is some(end) and end <= evening.start_of(wave) {
    :end_of_shift(end)
  } else {
    :wave(wave)
  }
}

// The rules and the code both ask who is on duty, so this says it again in hours and minutes.
pub proof fn duty_is_judged_at_sunset(shift: Shift, evening: Evening) {
  spec start = shift.start.hour * 60 + shift.start.minute
  spec length = (shift.end.hour * 60 + shift.end.minute - start + 24 * 60) % (24 * 60)
  spec sunset = evening.sunset.hour * 60 + evening.sunset.minute
  claim Hours.shift(shift).end() == start + length
  claim Hours.shift(shift).is_on_duty(evening) == (start <= sunset and start + length > sunset)
  claim every minute: Int {
    Hours.shift(shift).covers(minute) == (start <= minute < start + length)
  }

  claim Hours.unset.is_on_duty(evening) and not Hours.off.is_on_duty(evening)
}

// As in "10:00–19:00".
pub fn Shift.span(self) -> Text { "{clock(minute_of(@start))}–{clock(minute_of(@end))}" }
