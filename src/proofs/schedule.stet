part of schedule

// A filter that's in a slot after `to` afternoons has been there since it was last loaded.
proof fn stays_unless_loaded(
  db: State,
  tonight: time.Date,
  planned: [Afternoon],
  id: FilterId,
  index: Int,
  from: Int,
  to: Int,
) {
  require forecast.is_the_plan(db, tonight, planned), 0 <= from <= to <= planned.size
  require 0 <= index < forecast.wheel_before(db, planned, to).size
  require forecast.wheel_before(db, planned, to)[index] == id
  require every n in from..to {
    every move in planned[n].moves { move.load != id }
  }

  claim every n in from..=to {
    forecast.wheel_before(db, planned, n).get(index) == some(some(id))
  }

  claim every n in from..to { not forecast.opens(planned[n].moves, index + 1) }

  if from < to {
    prove forecast.is_right_afternoon(
      db,
      forecast.wheel_before(db, planned, to - 1),
      planned[to - 1],
    )
    stays_unless_loaded(db, tonight, planned, id, index, from, to - 1)
  }
}

proof fn stays_unless_opened(
  db: State,
  tonight: time.Date,
  planned: [Afternoon],
  slot: Int,
  count: Int,
) {
  require forecast.is_the_plan(db, tonight, planned), 0 <= count <= planned.size
  require 1 <= slot <= db.observatory.slots
  require every n in 0..count { not forecast.opens(planned[n].moves, slot) }
  claim forecast.wheel_before(db, planned, count).get(slot - 1) == some(db.wheel.row(slot))

  if count > 0 {
    stays_unless_opened(db, tonight, planned, slot, count - 1)
    prove forecast.is_right_afternoon(
      db,
      forecast.wheel_before(db, planned, count - 1),
      planned[count - 1],
    )
  }
}

proof fn no_filter_twice_after(db: State, tonight: time.Date, planned: [Afternoon], count: Int) {
  require db.is_valid(), forecast.is_the_plan(db, tonight, planned), 0 <= count <= planned.size
  claim forecast.wheel_before(db, planned, count).size == db.observatory.slots
  claim planner.has_no_filter_twice(forecast.wheel_before(db, planned, count))

  if count > 0 {
    no_filter_twice_after(db, tonight, planned, count - 1)
    adds_no_second_copy(db, forecast.wheel_before(db, planned, count - 1), planned[count - 1])
  }
}

proof fn adds_no_second_copy(db: State, wheel: [FilterId?], afternoon: Afternoon) {
  require forecast.is_right_afternoon(db, wheel, afternoon), planner.has_no_filter_twice(wheel)
  claim afternoon.wheel.size == wheel.size and planner.has_no_filter_twice(afternoon.wheel)
}

proof fn stays_without_crew(
  db: State,
  tonight: time.Date,
  planned: [Afternoon],
  first: Int,
  last: Int,
) {
  require forecast.is_the_plan(db, tonight, planned), 0 <= first <= last < planned.size
  require stretches.includes(db, planned[first].date, planned[last].date)
  claim planned[last].wheel == planned[first].wheel

  if first < last {
    stays_without_crew(db, tonight, planned, first, last - 1)
    prove forecast.is_right_afternoon(db, forecast.wheel_before(db, planned, last), planned[last])
    prove planned[last].moves.is_empty()
  }
}

proof fn readies_the_night(db: State, wheel: [FilterId?], afternoon: Afternoon, date: time.Date) {
  require forecast.is_right_afternoon(db, wheel, afternoon), planner.has_no_filter_twice(wheel)
  require wheel.size == db.observatory.slots, db.nights_fit_from(afternoon.date)
  require stretches.has_crew(db, afternoon.date), stretches.includes(db, afternoon.date, date)
  require date == afternoon.date or stretches.fits(db, afternoon.date)
  claim is_ready_for(db, date, afternoon.wheel)

  adds_no_second_copy(db, wheel, afternoon)
  prove every id: FilterId {
    if forecast.needs(db, date, id) and db.is_in_service(id) { afternoon.wheel.has(id) }
  } by {
    if not afternoon.wheel.has(id) {
      is_crowded_out(db, wheel, afternoon, id)
      ids = afternoon.wheel.map(held => held else id) + [id]
      prove ids.all_distinct(it => it)
      prove every other in ids { forecast.is_needed_as_soon(db, afternoon.date, other, id) }
      if date == afternoon.date and db.nights.row(date) is some(night) {
        prove every other in ids { night.filters.has(other) }
        pigeonhole(ids, it => it, night.filters)
      } else {
        prove every other in ids { stretches.lists(db, afternoon.date, other) }
      }
    }
  }
}

// A filter of the stretch only ends up out of a wheel that's full of ones that are needed as soon.
proof fn is_crowded_out(db: State, wheel: [FilterId?], afternoon: Afternoon, id: FilterId) {
  require forecast.is_right_afternoon(db, wheel, afternoon), stretches.has_crew(db, afternoon.date)
  require stretches.lists(db, afternoon.date, id), db.is_in_service(id), not afternoon.wheel.has(id)
  claim every held in afternoon.wheel {
    held is some(other) and forecast.is_needed_as_soon(db, afternoon.date, other, id)
  }

  prove every move in afternoon.moves {
    forecast.is_needed_as_soon(db, afternoon.date, move.load, id)
  } by {
    one_is_needed_as_soon(db, afternoon.date, move.load, id)
  }

  prove every index, held in wheel {
    forecast.opens(afternoon.moves, index + 1)
      or (held is some(kept) and forecast.is_needed_as_soon(db, afternoon.date, kept, id))
  } by {
    if wheel.find(some(id)) is some(was_in) {
      prove any move in afternoon.moves { move.slot == was_in + 1 and move.remove == id }
    }
  }
}

proof fn one_is_needed_as_soon(db: State, from: time.Date, id: FilterId, other: FilterId) {
  claim forecast.is_needed_as_soon(db, from, id, other)
    or forecast.is_needed_as_soon(db, from, other, id)
}
