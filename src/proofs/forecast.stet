part of forecast

// No night is missing from the first of these on.
spec fn are_booked_in_a_row(db: State, nights: [Demand]) -> Bool {
  nights.is_empty() or have_every_booking(db, nights[0].date, nights)
}

spec fn are_the_filters_of(wanted: [List<FilterId>], nights: [Demand]) -> Bool {
  wanted.size == nights.size and every i, night in nights { identical(wanted[i], night.filters) }
}

// `days` ends with the last of `nights`, and has every afternoon up to that one.
spec fn are_the_days_so_far(
  db: State,
  tonight: time.Date,
  nights: [Demand],
  days: [Demand],
) -> Bool {
  if nights.is_empty() { return days.is_empty() }
  last = nights[nights.size - 1].date
  days.size > 0
    and days[days.size - 1].date == last
    and (every day in days {
      tonight <= day.date <= last and is_as_saved(db, day) and has_afternoon(db, tonight, day.date)
    })
    and (every i in 0..days.size {
      every j in 0..i { days[j].date < days[i].date }
    })
    and every date: time.Date {
      if date <= last and has_afternoon(db, tonight, date) {
        any day in days { day.date == date }
      }
    }
}

// The planner only asks `wanted` which of two filters is needed first.
proof fn nights_keep_their_order(db: State, nights: [Demand], wanted: [List<FilterId>]) {
  require nights.size > 0, are_the_filters_of(wanted, nights)
  claim if are_booked_in_a_row(db, nights) {
    every id: FilterId {
      every other: FilterId {
        planner.is_needed_as_soon(id, other, wanted)
          == is_needed_as_soon(db, nights[0].date, id, other)
      }
    }
  }
}
