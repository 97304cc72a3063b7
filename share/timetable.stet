// Reads the sunsets that a planner types, or pastes from a Ramadan timetable.
import calls
import time
import unicode
import ./evening { Sunset }

// Ramadan has 29 or 30 days, and its first day isn't certain until the night before.
const max_days = 31

// Reads one sunset from each line. A blank line between two is refused, since skipping it would
// put every later sunset on the wrong day.
pub fn read_sunsets(text: Str) -> List<Sunset> {
  lines = unicode.trim(text).lines()
  if not (1 <= lines.size <= max_days) {
    fail calls.invalid("Enter from 1 to {max_days} sunsets, one on each line.", field: "sunsets")
  }

  var sunsets = List<Sunset>()
  for index, line in lines {
    sunset = read_sunset(line) else fail calls.invalid(
      "Line {index + 1} isn't a time from 16:00 to 19:59.",
      field: "sunsets",
    )
    sunsets.push(sunset)
  }

  sunsets
}

// Timetables print 18:05 as 6:05, 6.05 or 6:05 PM too.
fn read_sunset(line: Str) -> Sunset? {
  text = unicode.trim(line).lower_ascii().replace(".", ":")
  (hours, some(minutes)) = unicode.trim(text.strip_suffix("pm") else text).cut(':') else return none
  if hours.size > 2 or minutes.size != 2 { return none }
  hour = try hours.parse_digits(10)
  Sunset.of(
    try time.TimeOfDay.of(if hour < 12 { hour + 12 } else { hour }, try minutes.parse_digits(10), 0)
  )
}
