// How the screens write dates, times and choices.
import locale
import time
import ../../share/evening { clock, Evening, Turn }
import ../../share/hours { Hours }
import ../../src/rota { Choice }

// As in "Mon 1 Mar".
pub fn short_date(date: time.Date) -> Text {
  "{locale.date(date, :short_weekday)} {date.day} {locale.date(date, :short_month)}"
}

pub fn sunset(evening: Evening) -> Text { clock(evening.start_of(0)) }

pub fn day_name(date: time.Date, today: time.Date) -> Text {
  if date == today { "Today" } else { short_date(date) }
}

pub table choice(chosen: Choice) -> Str {
  :iftar => "At iftar"
  :later => "Can go later"
}

// As in "Monday 1 March".
pub fn long_date(date: time.Date) -> Text {
  "{locale.date(date, :weekday)} {date.day} {locale.date(date, :month)}"
}

pub fn wait(minutes: Int) -> Text {
  if minutes == 0 { "At sunset" } else { "{minutes} min after sunset" }
}

pub fn span(evening: Evening, turn: Turn) -> Text {
  match turn {
    :wave(wave) => "{clock(evening.start_of(wave))}–{clock(evening.end_of(wave))}"
    :end_of_shift(minute) => "End of shift, {clock(minute)}"
  }
}

pub fn hours(shown: Hours) -> Text? {
  match shown {
    :unset => none
    :off => "Off"
    :shift(shift) => "Shift {shift.span()}"
  }
}

pub fn length(minutes: Int) -> Text {
  if minutes < 60 { "{minutes} min" } else { "{minutes / 60} h {minutes % 60} min" }
}
