fn time_at(shown: Str) -> WholeMinute {
  time.TimeOfDay.parse(shown) else panic("that isn't a time")
}

pub fn shift(start: Str, end: Str) -> Hours {
  :shift(Shift { start: time_at(start), end: time_at(end) })
}
