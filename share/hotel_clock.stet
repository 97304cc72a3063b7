// The date and time at the hotel, whatever the server's or a phone's own zone is.
import time
import ./evening { midnight, minute_of }

// No Gulf country moves its clocks in summer.
pub table Zone | offset: Duration | label: Str {
  gulf         | 4h               | "UAE and Oman (UTC+4)"
  arabia       | 3h               | "Bahrain, Kuwait, Qatar and Saudi Arabia (UTC+3)"
}

pub data LocalTime { date: time.Date, minute: Size }

pub fn Zone.local(self, now: Moment) -> LocalTime {
  shifted = now + @offset
  LocalTime { date: time.date(shifted), minute: minute_of(time.time_of_day(shifted)) }
}

// These convert a minute of the day between this clock and UTC.
pub fn Zone.to_utc(self, minute: Int) -> Int { minute - @offset / 1m }
pub fn Zone.from_utc(self, minute: Int) -> Int { minute + @offset / 1m }

// How many minutes of `date` have gone by.
pub fn LocalTime.minutes_into(self, date: time.Date) -> Size {
  if date > @date { 0 } else if date < @date { midnight } else { @minute }
}
