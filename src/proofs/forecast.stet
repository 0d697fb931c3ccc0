part of forecast

spec fn are_booked_in_a_row(db: State, nights: [Demand]) -> Bool {
  nights.is_empty() or are_the_booked_nights(db, nights[0].date, nights)
}

// The planner only asks `later` which of two filters is needed first.
spec fn stands_for_the_nights_after(db: State, date: time.Date, later: [List<FilterId>]) -> Bool {
  every id: FilterId {
    every other: FilterId {
      if planner.is_needed_as_soon(id, other, later) and not needs(db, date, other) {
        is_needed_as_soon(db, date, id, other)
      }
    }
  }
}

proof fn later_nights_keep_their_order(
  db: State,
  nights: [Demand],
  i: Int,
  later: [List<FilterId>],
) {
  require 0 <= i < nights.size, later.size == nights.size - i - 1
  require every n in 0..later.size { identical(later[n], nights[i + 1 + n].filters) }
  claim if are_booked_in_a_row(db, nights) {
    stands_for_the_nights_after(db, nights[i].date, later)
  }
}
