// When an evening's waves begin and end. A time of day is a count of minutes since midnight.
import time

pub const midnight = 24 * 60

// The sun sets between these hours all year in the Gulf, so anything else is a slip.
pub type Sunset = time.TimeOfDay
  where 16 <= it.hour < 20 and it.second == 0 and it.ms == 0, "Enter a time from 16:00 to 19:59."

pub const latest_sunset = 19 * 60 + 59

pub type BreakMinutes = Int where 5 <= it <= 120, "Enter from 5 to 120 minutes."

// Wave 0 leaves at sunset, and each later one leaves as the one before it comes back.
pub type Wave = Size

// When someone goes: with a wave, or in the minute that their shift ends. End of shift takes no
// place, and has no length.
pub type Turn = wave(Wave) | end_of_shift(Size)

pub fn Turn.as_wave(self) -> Wave? {
  if self is :wave(wave) { wave } else { none }
}

pub data Evening { sunset: Sunset, break_minutes: BreakMinutes }

pub fn minute_of(of_day: time.TimeOfDay) -> Int { of_day.hour * 60 + of_day.minute }

// How many minutes after sunset a wave leaves.
pub fn Evening.wait_for(self, wave: Wave) -> Int { wave * @break_minutes }

pub fn Evening.start_of(self, wave: Wave) -> Int { minute_of(@sunset) + @wait_for(wave) }
pub fn Evening.end_of(self, wave: Wave) -> Int { @start_of(wave) + @break_minutes }

pub fn Evening.leaves_at(self, turn: Turn) -> Int {
  match turn {
    :wave(wave) => @start_of(wave)
    :end_of_shift(minute) => minute
  }
}

pub fn Evening.over_at(self, turn: Turn) -> Int {
  if turn is :wave(wave) { @end_of(wave) } else { @leaves_at(turn) }
}

pub fn Evening.wait_until(self, turn: Turn) -> Int { @leaves_at(turn) - minute_of(@sunset) }

// The last minute in which staff can join a published sheet by themselves.
pub fn Evening.last_call(self) -> Int { @start_of(0) + 60 }

// How many waves are back by midnight.
pub fn Evening.wave_count(self) -> Size {
  claim every wave: Wave { (wave < result) == (@end_of(wave) <= midnight) }

  (midnight - minute_of(@sunset)) / @break_minutes
}

// The first wave that hasn't left before this minute.
pub fn Evening.next_wave(self, minute: Size) -> Wave {
  claim every wave: Wave { (wave >= result) == (@start_of(wave) >= minute) }

  max(0, minute - minute_of(@sunset)).ceil_div(@break_minutes)
}

pub proof fn waiting_counts_from_sunset(evening: Evening, wave: Wave) {
  claim evening.wait_for(wave)
    == evening.start_of(wave) - (evening.sunset.hour * 60 + evening.sunset.minute)
  claim evening.wait_for(0) == 0
}

// The rules and the code both time a turn with these, so only this would notice a mistake in them.
pub proof fn end_of_shift_has_no_length(evening: Evening, wave: Wave, minute: Size) {
  claim evening.leaves_at(:end_of_shift(minute)) == minute
    and evening.over_at(:end_of_shift(minute)) == minute
  claim evening.leaves_at(:wave(wave)) == evening.start_of(wave)
  claim evening.over_at(:wave(wave)) == evening.start_of(wave) + evening.break_minutes
}

// So a limit on each wave is a limit on how many are away at any minute.
pub proof fn waves_never_overlap(evening: Evening, earlier: Wave, later: Wave) {
  claim if earlier < later { evening.end_of(earlier) <= evening.start_of(later) }
}

// Writes a time of day as in "18:05".
pub fn clock(minute: Int) -> Text {
  "{(minute / 60 % 24).zero_pad(2)}:{(minute % 60).zero_pad(2)}"
}
