// How the screens write dates, times and choices.
import locale
import time
import ../../share/evening { clock, Evening }
import ../../src/rota { Choice }

// As in "Mon 1 Mar".
pub fn short_date(date: time.Date) -> Text {
  "{locale.date(date, :short_weekday)} {date.day} {locale.date(date, :short_month)}"
}

pub fn sunset(evening: Evening) -> Text { clock(evening.start_of(0)) }

pub fn day_name(date: time.Date, today: time.Date) -> Text {
  if date == today { "Today" } else { short_date(date) }
}

pub table choice(chosen: Choice) -> Str {
  :iftar => "At iftar"
  :later => "Can go later"
}
