// What the plan has to be, in terms of the saved rows. None of this runs, and it shares no code
// with the planner. forecast.stet is proved against it, and schedule.stet's replies are too.
part of forecast

// There's an afternoon for each date that has to have one, in order. The first starts from the
// saved wheel, and each of the others from the wheel that the one before it left.
pub spec fn is_the_plan(db: State, tonight: time.Date, planned: [Afternoon]) -> Bool {
  (every afternoon in planned { has_afternoon(db, tonight, afternoon.date) })
    and (every date: time.Date {
      if has_afternoon(db, tonight, date) {
        any afternoon in planned { afternoon.date == date }
      }
    })
    and (every i in 0..planned.size {
      every j in 0..i { planned[j].date < planned[i].date }
    })
    and every i, afternoon in planned {
      is_right_afternoon(db, wheel_before(db, planned, i), afternoon)
    }
}

// It's a coming night that's booked, or the first of a stretch that has one.
pub spec fn has_afternoon(db: State, tonight: time.Date, date: time.Date) -> Bool {
  if db.nights.row(date) is not none { return date >= tonight }
  stretches.begins_on(db, tonight, date) and any night: time.Date {
    stretches.includes(db, date, night) and db.nights.row(night) is not none
  }
}

// `booked` has every night that's booked from `tonight` on, and no other, in order.
pub spec fn are_the_booked_nights(db: State, tonight: time.Date, booked: [Demand]) -> Bool {
  have_every_booking(db, tonight, booked)
    and every night in booked { db.nights.row(night.date) is not none }
}

pub spec fn are_the_days(db: State, tonight: time.Date, days: [Demand]) -> Bool {
  have_every_booking(db, tonight, days)
    and (every day in days { has_afternoon(db, tonight, day.date) })
    and every date: time.Date {
      if has_afternoon(db, tonight, date) {
        any day in days { day.date == date }
      }
    }
}

// `days` has every night that's booked from `tonight` on, and perhaps some free ones, in order.
pub spec fn have_every_booking(db: State, tonight: time.Date, days: [Demand]) -> Bool {
  (every day in days { day.date >= tonight and is_as_saved(db, day) })
    and (every date: time.Date {
      if date >= tonight and db.nights.row(date) is not none {
        any day in days { day.date == date }
      }
    })
    and every i in 0..days.size {
      every j in 0..i { days[j].date < days[i].date }
    }
}

spec fn is_as_saved(db: State, day: Demand) -> Bool {
  saved = db.nights.row(day.date) else return day.filters.is_empty()
  identical(saved.filters, day.filters)
}

pub spec fn is_right_afternoon(db: State, wheel: [FilterId?], afternoon: Afternoon) -> Bool {
  opaque
  is_right_list(db, afternoon.date, wheel, afternoon.moves)
    and is_left_by(wheel, afternoon.moves, afternoon.wheel)
}

pub spec fn wheel_before(db: State, planned: [Afternoon], i: Int) -> [FilterId?] {
  if 0 < i <= planned.size { planned[i - 1].wheel } else { saved_wheel(db) }
}

pub spec fn saved_wheel(db: State) -> [FilterId?] {
  claim every slot in 1..=db.observatory.slots { result[slot - 1] == db.wheel.row(slot) }

  range_list(0, db.observatory.slots).map(index => db.wheel.row(index + 1))
}

pub spec fn is_right_list(db: State, date: time.Date, wheel: [FilterId?], moves: [Move]) -> Bool {
  (stretches.has_crew(db, date) or moves.is_empty())
    and names_what_each_slot_holds(wheel, moves)
    and moves.all_distinct(move => move.slot)
    and moves.all_distinct(move => move.load)
    and keeps_what_the_night_needs(db, date, moves)
    and only_makes_way_for_sooner(db, date, moves)
    and fills_empty_slots_first(wheel, moves)
    and removes_the_longest_idle(db, date, wheel, moves)
    and loads_only_what_is_lacking(db, date, wheel, moves)
    and loads_all_that_is_lacking(db, date, wheel, moves)
}

spec fn names_what_each_slot_holds(wheel: [FilterId?], moves: [Move]) -> Bool {
  every move in moves {
    1 <= move.slot <= wheel.size and move.remove == wheel[move.slot - 1]
  }
}

spec fn keeps_what_the_night_needs(db: State, date: time.Date, moves: [Move]) -> Bool {
  every move in moves {
    if move.remove is some(removed) { not needs(db, date, removed) }
  }
}

// Everything that goes in is needed sooner than anything that comes out.
spec fn only_makes_way_for_sooner(db: State, date: time.Date, moves: [Move]) -> Bool {
  every move in moves {
    every other in moves {
      if other.remove is some(removed) { not is_needed_as_soon(db, date, removed, move.load) }
    }
  }
}

spec fn fills_empty_slots_first(wheel: [FilterId?], moves: [Move]) -> Bool {
  every move in moves {
    every index, held in wheel {
      if move.remove is not none and held is none { opens(moves, index + 1) }
    }
  }
}

spec fn removes_the_longest_idle(
  db: State,
  date: time.Date,
  wheel: [FilterId?],
  moves: [Move],
) -> Bool {
  every move in moves {
    every index, held in wheel {
      if move.remove is some(removed) and held is some(kept) and not opens(moves, index + 1) {
        is_needed_as_soon(db, date, kept, removed)
      }
    }
  }
}

spec fn loads_only_what_is_lacking(
  db: State,
  date: time.Date,
  wheel: [FilterId?],
  moves: [Move],
) -> Bool {
  every move in moves {
    stretches.lists(db, date, move.load)
      and not wheel.has(move.load)
      and not is_out_of_service(db, move.load)
  }
}

spec fn loads_all_that_is_lacking(
  db: State,
  date: time.Date,
  wheel: [FilterId?],
  moves: [Move],
) -> Bool {
  every id: FilterId {
    if stretches.has_crew(db, date) and stretches.lists(db, date, id) {
      wheel.has(id)
        or is_out_of_service(db, id)
        or (any move in moves { move.load == id })
        or leaves_no_room_for(db, date, wheel, moves, id)
    }
  }
}

// Each slot ends up with a filter that's needed no later than this one.
spec fn leaves_no_room_for(
  db: State,
  date: time.Date,
  wheel: [FilterId?],
  moves: [Move],
  id: FilterId,
) -> Bool {
  (every move in moves { is_needed_as_soon(db, date, move.load, id) })
    and every index, held in wheel {
      opens(moves, index + 1) or (held is some(kept) and is_needed_as_soon(db, date, kept, id))
    }
}

// Whether making `moves` turns the wheel `before` into the wheel `after`.
pub spec fn is_left_by(before: [FilterId?], moves: [Move], after: [FilterId?]) -> Bool {
  after.size == before.size
    and (every move in moves {
      1 <= move.slot <= after.size and after[move.slot - 1] == move.load
    })
    and every index, held in before { opens(moves, index + 1) or after[index] == held }
}

pub spec fn is_needed_as_soon(db: State, from: time.Date, id: FilterId, other: FilterId) -> Bool {
  every date: time.Date {
    if date >= from and needs(db, date, other) {
      any sooner: time.Date { from <= sooner <= date and needs(db, sooner, id) }
    }
  }
}

pub spec fn needs(db: State, date: time.Date, id: FilterId) -> Bool {
  db.nights.row(date) is some(night) and night.filters.has(id)
}

pub spec fn is_out_of_service(db: State, id: FilterId) -> Bool {
  db.filters.row(id) is some(filter) and filter.fault is not none
}

pub spec fn opens(moves: [Move], slot: Int) -> Bool {
  any move in moves { move.slot == slot }
}
