import ./helpers/shorthand { march, monday_to_friday }
import ./state { sample }

// Gives the days of March on which that day's stretch begins and ends, as seen on `today`.
fn stretch_of(db: State, day: Int, today: Int = 1) -> (Int, Int) {
  first = start_of(db, march(day), march(today))
  (first.day, end_of(db, first).day)
}

test "a stretch runs from a crew day to the day before the next, and a mark beats the weekday" {
  var db = sample()
  expect stretch_of(db, 6) == (6, 6)
  db.crew_weekdays = monday_to_friday
  expect stretch_of(db, 4) == (4, 4) and stretch_of(db, each(5, 6, 7)) == (5, 7)

  for day in 8..=12 { db.crew_marks.put(march(day), false) }
  expect stretch_of(db, 10) == (5, 14)
  db.crew_marks.put(march(7), true)
  expect stretch_of(db, 6) == (5, 6) and stretch_of(db, 10) == (7, 14)
}

test "nights that are over aren't part of a stretch" {
  var db = sample()
  db.crew_weekdays = monday_to_friday
  expect stretch_of(db, 7, today: 6) == (6, 7)
}

test "the last stretch ends with the calendar" {
  var db = sample()
  db.crew_weekdays = [:monday]
  last = time.Date.of(9999, 12, 31) else panic("that's a date")
  expect end_of(db, start_of(db, last, march(1))) == last
}
