part of schedule

// A filter that's in a slot after `to` afternoons has been there since it was last loaded.
proof fn stays_unless_loaded(
  db: State,
  tonight: time.Date,
  planned: [Afternoon],
  id: FilterId,
  index: Int,
  from: Int,
  to: Int,
) {
  require forecast.is_the_plan(db, tonight, planned), 0 <= from <= to <= planned.size
  require 0 <= index < forecast.wheel_before(db, planned, to).size
  require forecast.wheel_before(db, planned, to)[index] == id
  require every n in from..to {
    every move in planned[n].moves { move.load != id }
  }

  claim every n in from..=to {
    forecast.wheel_before(db, planned, n).get(index) == some(some(id))
  }

  claim every n in from..to { not forecast.opens(planned[n].moves, index + 1) }

  if from < to {
    prove forecast.is_right_afternoon(
      db,
      forecast.wheel_before(db, planned, to - 1),
      planned[to - 1],
    )
    stays_unless_loaded(db, tonight, planned, id, index, from, to - 1)
  }
}

proof fn stays_unless_opened(
  db: State,
  tonight: time.Date,
  planned: [Afternoon],
  slot: Int,
  count: Int,
) {
  require forecast.is_the_plan(db, tonight, planned), 0 <= count <= planned.size
  require 1 <= slot <= db.observatory.slots
  require every n in 0..count { not forecast.opens(planned[n].moves, slot) }
  claim forecast.wheel_before(db, planned, count).get(slot - 1) == some(db.wheel.row(slot))

  if count > 0 {
    stays_unless_opened(db, tonight, planned, slot, count - 1)
    prove forecast.is_right_afternoon(
      db,
      forecast.wheel_before(db, planned, count - 1),
      planned[count - 1],
    )
  }
}

proof fn no_filter_twice_after(db: State, tonight: time.Date, planned: [Afternoon], count: Int) {
  require db.is_valid(), forecast.is_the_plan(db, tonight, planned), 0 <= count <= planned.size
  claim forecast.wheel_before(db, planned, count).size == db.observatory.slots
  claim planner.has_no_filter_twice(forecast.wheel_before(db, planned, count))

  if count > 0 {
    no_filter_twice_after(db, tonight, planned, count - 1)
    adds_no_second_copy(db, forecast.wheel_before(db, planned, count - 1), planned[count - 1])
  }
}

proof fn adds_no_second_copy(db: State, wheel: [FilterId?], afternoon: Afternoon) {
  require forecast.is_right_afternoon(db, wheel, afternoon), planner.has_no_filter_twice(wheel)
  claim afternoon.wheel.size == wheel.size and planner.has_no_filter_twice(afternoon.wheel)
}
