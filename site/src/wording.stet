// How the screens write dates and times.
import locale
import time
import ../../share/evening { clock, Evening }

// As in "Mon 1 Mar".
pub fn short_date(date: time.Date) -> Text {
  "{locale.date(date, :short_weekday)} {date.day} {locale.date(date, :short_month)}"
}

pub fn sunset(evening: Evening) -> Text { clock(evening.start_of(0)) }
