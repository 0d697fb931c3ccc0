part of forecast

// No booked night is missing from the first of these on. Any of the free ones may be.
spec fn skip_no_booking(db: State, days: [Demand]) -> Bool {
  days.is_empty() or have_every_booking(db, days[0].date, days)
}

spec fn are_the_filters_of(wanted: [List<FilterId>], days: [Demand]) -> Bool {
  wanted.size == days.size and every i, day in days { identical(wanted[i], day.filters) }
}

// `days` ends with the last of `booked`, and has every afternoon up to that one.
spec fn are_the_days_so_far(
  db: State,
  tonight: time.Date,
  booked: [Demand],
  days: [Demand],
) -> Bool {
  if booked.is_empty() { return days.is_empty() }
  last = booked[booked.size - 1].date
  days.size > 0
    and days[days.size - 1].date == last
    and (every day in days {
      tonight <= day.date <= last and is_as_saved(db, day) and has_afternoon(db, tonight, day.date)
    })
    and (every i in 0..days.size {
      every j in 0..i { days[j].date < days[i].date }
    })
    and every date: time.Date {
      if date <= last and has_afternoon(db, tonight, date) {
        any day in days { day.date == date }
      }
    }
}

// The planner only asks `wanted` which of two filters is needed first.
proof fn days_keep_their_order(db: State, days: [Demand], wanted: [List<FilterId>]) {
  require days.size > 0, are_the_filters_of(wanted, days)
  claim if skip_no_booking(db, days) {
    every id: FilterId {
      every other: FilterId {
        planner.is_needed_as_soon(id, other, wanted)
          == is_needed_as_soon(db, days[0].date, id, other)
      }
    }
  }
}
