// Runs the planner on the saved nights, for this afternoon and for each one after it. A list called
// `booked` has only booked nights. One called `days` also has the free ones that begin a stretch.
part plan_rules
part proofs/forecast

import time
import ./planner
import ./state { FilterId, State }
import ./stretches

// `slot` counts from 1, as the numbers on the wheel do.
pub data Move { slot: Int, remove: FilterId?, load: FilterId }

// `wheel` is as it will be once the moves have been made.
pub data Afternoon { date: time.Date, moves: List<Move>, wheel: List<FilterId?> }

// The filters that a date's night needs. A free night needs none.
pub data Demand { date: time.Date, filters: List<FilterId> }

pub fn booked_nights(db: State, now: Moment) -> List<Demand> {
  claim are_the_booked_nights(db, db.tonight(now), result)

  db.coming_nights(now).map(((date, night)) => Demand { date, filters: night.filters })
}

// The coming days that the plan has an afternoon for.
pub fn planned_days(db: State, now: Moment) -> List<Demand> {
  claim are_the_days(db, db.tonight(now), result)

  with_first_days(db, db.tonight(now), booked_nights(db, now))
}

// Adds the first day of each stretch that has one of `booked`, if its own night is free. A stretch
// that's under way on `from` begins there.
fn with_first_days(db: State, from: time.Date, booked: [Demand]) -> List<Demand> {
  claim if are_the_booked_nights(db, from, booked) { are_the_days(db, from, result) }

  var days = List<Demand>()
  for done, night in booked {
    invariant if are_the_booked_nights(db, from, booked) {
      are_the_days_so_far(db, from, booked[..done], days)
    }

    // Looking back no further than the last booked night keeps a long stretch quick.
    previous = days.last()?.date
    earliest = previous else from
    first = stretches.start_of(db, night.date, earliest)
    if first != night.date and first != previous { days.push(Demand { date: first, filters: [] }) }
    days.push(night)
  }

  days
}

pub fn next_need(demands: [Demand], id: FilterId) -> time.Date? {
  demands.first_where(demand => demand.filters.has(id))?.date
}

// Gives an afternoon for each of `days`, supposing that the crew follows the plan.
pub fn afternoons(db: State, days: [Demand]) -> List<Afternoon> {
  claim every tonight: time.Date {
    if are_the_days(db, tonight, days) { is_the_plan(db, tonight, result) }
  }

  claim if days.size > 0 { result.first()?.moves == first_moves(db, days) }

  faulty = out_of_service(db)
  wanted = days.map(day => copy day.filters)
  var wheel = db.slots(), planned = List<Afternoon>()
  for i, day in days {
    invariant planned.size == i and identical(wheel[..], wheel_before(db, planned, i))
    invariant every j, afternoon in planned { afternoon.date == days[j].date }
    invariant if i > 0 { planned[0].moves == first_moves(db, days) }
    invariant if skip_no_booking(db, days) {
      every j, afternoon in planned {
        is_right_afternoon(db, wheel_before(db, planned, j), afternoon)
      }
    }

    moves = moves_for(db, wheel, days[i..], wanted[i..], faulty)
    make_moves(edit wheel, moves)
    planned.push(Afternoon { date: day.date, moves, wheel })
  }

  planned
}

pub fn out_of_service(db: State) -> List<FilterId> {
  claim every id: FilterId { result.has(id) == is_out_of_service(db, id) }

  db.filters.all().keys().filter(id => db.filters.get(id)?.fault is not none)
}

// The list for the first of `days`. `wanted` has just their filters.
fn moves_for(
  db: State,
  wheel: [FilterId?],
  days: [Demand],
  wanted: [List<FilterId>],
  faulty: [FilterId],
) -> List<Move> {
  require days.size > 0
  proved require are_the_filters_of(wanted, days)
  proved require every id: FilterId { faulty.has(id) == is_out_of_service(db, id) }
  claim result.all_distinct(move => move.slot)
  claim if skip_no_booking(db, days) { is_right_list(db, days[0].date, wheel, result) }

  if not stretches.has_crew(db, days[0].date) { return [] }
  last = stretches.end_of(db, days[0].date)
  stretch_size = days.find_where(day => day.date > last) else days.size
  steps = planner.plan(wheel, wanted, stretch_size, faulty)
  proof days_keep_their_order(db, days, wanted)
  prove if skip_no_booking(db, days) {
    every id: FilterId {
      planner.is_listed(id, wanted, stretch_size) == stretches.lists(db, days[0].date, id)
    }
  }

  moves = steps.map(step => Move { slot: step.index + 1, remove: step.remove, load: step.load })
  prove every index in 0..wheel.size { opens(moves, index + 1) == planner.opens(steps, index) }
  moves
}

fn make_moves(edit wheel: List<FilterId?>, moves: [Move]) {
  proved require moves.all_distinct(move => move.slot)
  claim is_left_by(old wheel, moves, wheel)

  for move in moves { wheel[move.slot - 1] = move.load }
}

// The booked nights as they'd be with `filters` on each of `dates`.
pub fn supposing(db: State, now: Moment, dates: [time.Date], filters: [FilterId]) -> List<Demand> {
  // These are the only nights that the planner is given without their having passed the saved
  // rules.
  proved require could_be_saved(db, filters)

  others = booked_nights(db, now).filter(night => not dates.has(night.date))
  (others + dates.map(date => Demand { date, filters })).sorted_by(night => night.date)
}

pub spec fn could_be_saved(db: State, filters: [FilterId]) -> Bool {
  filters.size <= db.observatory.slots and every id in filters { db.filters.row(id) is not none }
}

pub fn count_swaps(db: State, from: time.Date, booked: [Demand]) -> Int {
  afternoons(db, with_first_days(db, from, booked)).sum(afternoon => afternoon.moves.size)
}

// A filter that a night lists, and that won't be in the wheel then.
pub data Shortage { date: time.Date, id: FilterId }

// Gives the earliest night's first.
pub fn shortages(db: State, from: time.Date, booked: [Demand]) -> List<Shortage> {
  days = with_first_days(db, from, booked)
  var found = List<Shortage>()
  for i, afternoon in afternoons(db, days) {
    for id in days[i].filters {
      if not afternoon.wheel.has(id) { found.push(Shortage { date: afternoon.date, id }) }
    }
  }

  found
}

// The day crew's list. It's empty if there's no crew today, or nobody has booked in its stretch.
pub fn todays_moves(db: State, now: Moment) -> List<Move> {
  claim is_right_list(db, db.tonight(now), saved_wheel(db), result)
  claim if planned_days(db, now).first()?.date == db.tonight(now) {
    result == first_moves(db, planned_days(db, now))
  } else {
    result.is_empty()
  }

  days = planned_days(db, now)
  if days.first()?.date != db.tonight(now) { return [] }
  first_moves(db, days)
}

fn first_moves(db: State, days: [Demand]) -> List<Move> {
  require days.size > 0
  claim if skip_no_booking(db, days) { is_right_list(db, days[0].date, saved_wheel(db), result) }

  wanted = days.map(day => copy day.filters)
  moves_for(db, db.slots(), days, wanted, out_of_service(db))
}
