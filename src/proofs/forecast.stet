part of forecast

// No night is missing from the first of these on.
spec fn are_booked_in_a_row(db: State, nights: [Demand]) -> Bool {
  nights.is_empty() or have_every_booking(db, nights[0].date, nights)
}

spec fn are_the_filters_of(wanted: [List<FilterId>], nights: [Demand]) -> Bool {
  wanted.size == nights.size and every i, night in nights { identical(wanted[i], night.filters) }
}
