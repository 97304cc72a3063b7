import ./evening { clock, minute_of }

fn times(text: Str) -> List<Text> { read_sunsets(text).map(sunset => clock(minute_of(sunset))) }

test "a sunset can be written as any timetable prints it" {
  expect times(each("18:05", "6:05", "06:05", " 6.05 ", "6:05 PM", "6:05pm\n\n")) == ["18:05"]
  expect times("16:00\r\n19:59") == ["16:00", "19:59"]
}

test "a line that isn't a sunset is named" {
  line = each("", "15:59", "20:00", "18:60", "18:5", "6:05 am", "-6:05", "1805", "18:05 18:06")
  expect times("18:04\n{line}\n18:06") fails e and e.message.starts_with("Line 2 ")
}

test "a timetable has from 1 to 31 days" {
  expect times("18:00\n".repeat(31)).size == 31
  expect times("18:00\n".repeat(each(0, 32))) fails e
    and e.message.starts_with("Enter from 1 to 31")
}
