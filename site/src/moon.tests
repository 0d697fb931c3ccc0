fn sky_on(date: Str) -> Sky { sky(time.Date.parse(date) else panic("that's a date")) }

test "it's dark after an eclipse of the Sun, and bright during one of the Moon" {
  expect sky_on(each("1999-08-11", "2024-04-08", "2027-08-02")) is :dark
  expect sky_on(each("2018-07-27", "2025-09-07", "2028-12-31")) is :bright
}

test "it's gray a week either side of a new moon" {
  expect sky_on(each("2024-04-01", "2024-04-15")) is :gray
}
