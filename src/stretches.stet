// Which days have a crew. A stretch is a crew day's night and the nights up to the next crew day.
// It's named by its first date, which is tonight's if its crew day has passed.
part stretch_rules
part proofs/stretches

import time
import ../share/booking { night_name }
import ./forecast
import ./state { FilterId, State, Weekday }

pub fn has_crew(db: State, date: time.Date) -> Bool {
  // The plan and all of its claims call this, so only this and the tests would notice a mistake.
  claim if db.crew_marks.row(date) is some(mark) {
    result == mark
  } else {
    result == any weekday in db.crew_weekdays { Int(weekday) + 1 == date.weekday() }
  }

  db.crew_marks.get(date) else db.crew_weekdays.has(Weekday.all[date.weekday() - 1])
}

// The first day from `from` on that has a crew.
pub fn first_crew_day(db: State, from: time.Date) -> time.Date {
  claim is_first_crew_day(db, from, result)

  var day = from
  while not has_crew(db, day) {
    invariant from <= day and every date: time.Date {
      if from <= date < day { not has_crew(db, date) }
    }

    day = day.plus_days(1) else panic("it's not yet the year 9999")
  }

  day
}

// The first date of the stretch that `date` is in, looking back no further than `earliest`.
pub fn start_of(db: State, date: time.Date, earliest: time.Date) -> time.Date {
  require earliest <= date
  claim begins_on(db, earliest, result) and includes(db, result, date)

  var first = date
  while first > earliest and not has_crew(db, first) {
    invariant earliest <= first and includes(db, first, date)

    first = first.plus_days(-1) else panic("`earliest` is earlier still")
  }

  first
}

// The last date of the stretch that begins on `first`.
pub fn end_of(db: State, first: time.Date) -> time.Date {
  claim every date: time.Date { includes(db, first, date) == (first <= date <= result) }

  var last = first
  while last.plus_days(1) is some(next) and not has_crew(db, next) {
    invariant includes(db, first, last)

    last = next
  }

  last
}

// As in "Mar 5 to Mar 7".
pub fn name_of(db: State, first: time.Date, tonight: time.Date) -> Text {
  "{night_name(first, tonight)} to {night_name(end_of(db, first), tonight)}"
}

// ## Fitting the wheel

// This includes those that are out of service.
pub fn filters_of(db: State, first: time.Date) -> Set<FilterId> {
  claim every id: FilterId { result.has(id) == lists(db, first, id) }

  dates = first.through(end_of(db, first))
  var ids = Set<FilterId>()
  for done, date in dates {
    invariant every id: FilterId {
      ids.has(id) == any n in 0..done { forecast.needs(db, dates[n], id) }
    }

    night = db.nights.get(date) else continue
    for id in night.filters { _ = ids.add(id) }
  }

  prove every date: time.Date { dates.has(date) == includes(db, first, date) }
  ids
}

pub fn is_overfull(db: State, first: time.Date) -> Bool {
  claim result == not fits(db, first)

  listed = filters_of(db, first).into_list()
  prove listed.all_distinct(id => id) and every id in listed { lists(db, first, id) }
  prove every ids: List<FilterId> {
    if ids.all_distinct(id => id) and every id in ids { lists(db, first, id) } {
      ids.size <= listed.size
    }
  } by {
    pigeonhole(ids, id => id, listed)
  }

  listed.size > db.observatory.slots
}

// The first date of each coming stretch that doesn't fit, in order.
pub fn overfull(db: State, now: Moment) -> List<time.Date> {
  claim every first: time.Date {
    result.has(first) == (begins_on(db, db.tonight(now), first) and not fits(db, first))
  }

  tonight = db.tonight(now)
  dates = forecast.planned_days(db, now).map(day => day.date)
  prove every first: time.Date {
    if begins_on(db, tonight, first) and not fits(db, first) { dates.has(first) }
  } by {
    prove any id: FilterId { lists(db, first, id) }
    prove forecast.has_afternoon(db, tonight, first)
  }

  dates.filter(date => (date == tonight or has_crew(db, date)) and is_overfull(db, date))
}
