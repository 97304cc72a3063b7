test "the day turns at the hotel's midnight" {
  now = time.parse("2027-03-01T20:00:00Z") else never
  (dubai, doha) = (Zone.gulf.local(now), Zone.arabia.local(now))
  expect "{dubai.date}" == "2027-03-02" and dubai.minute == 0
  expect "{doha.date}" == "2027-03-01" and doha.minute == 23 * 60
  expect dubai.minutes_into(doha.date) == 24 * 60 and doha.minutes_into(dubai.date) == 0
}
