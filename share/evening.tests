pub fn evening_at(sunset: Str, break_minutes: Int) -> Evening {
  Evening { sunset: time.TimeOfDay.parse(sunset) else panic("that isn't a time"), break_minutes }
}

test "waves follow one another from sunset" {
  evening = evening_at("18:21", 25)
  expect [0, 1, 2].map(wave => clock(evening.start_of(wave))) == ["18:21", "18:46", "19:11"]
  expect evening.wait_for(2) == 50 and clock(evening.end_of(2)) == "19:36"
}

test "a wave can be joined until the minute that it leaves in is over" {
  evening = evening_at("18:00", 20)
  expect [0, 1080, 1081, 1100, 1101].map(minute => evening.next_wave(minute)) == [0, 0, 1, 1, 2]
}

expect evening_at("18:00", 120).wave_count() == 3
expect evening_at("18:01", 120).wave_count() == 2
expect clock(midnight) == "00:00"
