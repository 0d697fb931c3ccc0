// What the claims mean by a stretch, and by its fitting the wheel. None of this runs.
part of stretches

pub spec fn is_first_crew_day(db: State, from: time.Date, day: time.Date) -> Bool {
  day >= from and has_crew(db, day) and every date: time.Date {
    if from <= date < day { not has_crew(db, date) }
  }
}

// Whether a coming stretch begins on that date.
pub spec fn begins_on(db: State, tonight: time.Date, date: time.Date) -> Bool {
  date == tonight or (date > tonight and has_crew(db, date))
}

// Whether `date` is in the stretch that begins on `first`.
pub spec fn includes(db: State, first: time.Date, date: time.Date) -> Bool {
  first <= date and every between: time.Date {
    if first < between <= date { not has_crew(db, between) }
  }
}

pub spec fn lists(db: State, first: time.Date, id: FilterId) -> Bool {
  any date: time.Date { includes(db, first, date) and forecast.needs(db, date, id) }
}

// It lists no more different filters than the wheel has slots.
pub spec fn fits(db: State, first: time.Date) -> Bool {
  every ids: List<FilterId> {
    if ids.all_distinct(id => id) and every id in ids { lists(db, first, id) } {
      ids.size <= db.observatory.slots
    }
  }
}

// Each coming stretch that fit before a change still does.
pub spec fn still_fit(before: State, after: State, tonight: time.Date) -> Bool {
  every first: time.Date {
    if begins_on(after, tonight, first) and fits(before, first) { fits(after, first) }
  }
}

pub spec fn same_crew_days(before: State, after: State) -> Bool {
  after.crew_weekdays == before.crew_weekdays
    and every date: time.Date { after.crew_marks.row(date) == before.crew_marks.row(date) }
}

pub spec fn has_nothing_new(before: State, after: State, first: time.Date) -> Bool {
  every id: FilterId {
    if lists(after, first, id) { lists(before, first, id) }
  }
}
