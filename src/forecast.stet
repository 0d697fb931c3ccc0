// Runs the planner on the saved nights, for this afternoon and for each one after it.
part plan_rules
part proofs/forecast

import time
import ./planner
import ./state { FilterId, State }
import ./stretches

// `slot` counts from 1, as the numbers on the wheel do.
pub data Move { slot: Int, remove: FilterId?, load: FilterId }

// `wheel` is as it will be once the moves have been made.
pub data Afternoon { date: time.Date, moves: List<Move>, wheel: List<FilterId?> }

// A free night has no filters.
pub data Demand { date: time.Date, filters: List<FilterId> }

pub fn demands(db: State, now: Moment) -> List<Demand> {
  claim are_the_booked_nights(db, db.tonight(now), result)

  db.coming_nights(now).map(((date, night)) => Demand { date, filters: night.filters })
}

// The coming days that the plan has an afternoon for.
pub fn days(db: State, now: Moment) -> List<Demand> {
  claim are_the_days(db, db.tonight(now), result)

  with_first_days(db, db.tonight(now), demands(db, now))
}

// Adds the first day of each stretch that `nights` are in, if its own night is free.
fn with_first_days(db: State, tonight: time.Date, nights: [Demand]) -> List<Demand> {
  claim if are_the_booked_nights(db, tonight, nights) { are_the_days(db, tonight, result) }

  var all = List<Demand>()
  for done, night in nights {
    invariant if are_the_booked_nights(db, tonight, nights) {
      are_the_days_so_far(db, tonight, nights[..done], all)
    }

    // Looking back no further than the night before keeps a long stretch quick.
    previous = all.last()?.date
    first = stretches.start_of(db, night.date, previous else tonight)
    if first != night.date and first != previous { all.push(Demand { date: first, filters: [] }) }
    all.push(night)
  }

  all
}

pub fn next_need(nights: [Demand], id: FilterId) -> time.Date? {
  nights.first_where(night => night.filters.has(id))?.date
}

// Gives an afternoon for each of `nights`, supposing that the crew follows the plan.
pub fn afternoons(db: State, nights: [Demand]) -> List<Afternoon> {
  claim every tonight: time.Date {
    if are_the_days(db, tonight, nights) { is_the_plan(db, tonight, result) }
  }

  claim if nights.size > 0 { result.first()?.moves == first_moves(db, nights) }

  faulty = out_of_service(db)
  wanted = nights.map(night => copy night.filters)
  var wheel = db.slots(), planned = List<Afternoon>()
  for i, night in nights {
    invariant planned.size == i and identical(wheel[..], wheel_before(db, planned, i))
    invariant every j, afternoon in planned { afternoon.date == nights[j].date }
    invariant if i > 0 { planned[0].moves == first_moves(db, nights) }
    invariant if are_booked_in_a_row(db, nights) {
      every j, afternoon in planned {
        is_right_afternoon(db, wheel_before(db, planned, j), afternoon)
      }
    }

    moves = moves_for(db, wheel, nights[i..], wanted[i..], faulty)
    make_moves(edit wheel, moves)
    planned.push(Afternoon { date: night.date, moves, wheel })
  }

  planned
}

pub fn out_of_service(db: State) -> List<FilterId> {
  claim every id: FilterId { result.has(id) == is_out_of_service(db, id) }

  db.filters.all().keys().filter(id => db.filters.get(id)?.fault is not none)
}

// The list for the afternoon before the first of `nights`. `wanted` has just their filters.
fn moves_for(
  db: State,
  wheel: [FilterId?],
  nights: [Demand],
  wanted: [List<FilterId>],
  faulty: [FilterId],
) -> List<Move> {
  require nights.size > 0
  proved require are_the_filters_of(wanted, nights)
  proved require every id: FilterId { faulty.has(id) == is_out_of_service(db, id) }
  claim result.all_distinct(move => move.slot)
  claim if are_booked_in_a_row(db, nights) { is_right_list(db, nights[0].date, wheel, result) }

  if not stretches.has_crew(db, nights[0].date) { return [] }
  last = stretches.end_of(db, nights[0].date)
  stretch_size = nights.find_where(night => night.date > last) else nights.size
  steps = planner.plan(wheel, wanted, stretch_size, faulty)
  proof nights_keep_their_order(db, nights, wanted)
  prove if are_booked_in_a_row(db, nights) {
    every id: FilterId {
      planner.is_listed(id, wanted, stretch_size) == stretches.lists(db, nights[0].date, id)
    }
  }

  moves = steps.map(step => Move { slot: step.index + 1, remove: step.remove, load: step.load })
  prove every index in 0..wheel.size { opens(moves, index + 1) == planner.opens(steps, index) }
  moves
}

fn make_moves(edit wheel: List<FilterId?>, moves: [Move]) {
  proved require moves.all_distinct(move => move.slot)
  claim is_left_by(old wheel, moves, wheel)

  for move in moves { wheel[move.slot - 1] = move.load }
}

// The coming nights as they'd be with `filters` on each of `dates`.
pub fn supposing(db: State, now: Moment, dates: [time.Date], filters: [FilterId]) -> List<Demand> {
  // These are the only nights that the planner is given without their having passed the saved
  // rules.
  proved require could_be_saved(db, filters)

  others = demands(db, now).filter(night => not dates.has(night.date))
  (others + dates.map(date => Demand { date, filters })).sorted_by(night => night.date)
}

pub spec fn could_be_saved(db: State, filters: [FilterId]) -> Bool {
  filters.size <= db.observatory.slots and every id in filters { db.filters.row(id) is not none }
}

pub fn count_swaps(db: State, tonight: time.Date, nights: [Demand]) -> Int {
  afternoons(db, with_first_days(db, tonight, nights)).sum(afternoon => afternoon.moves.size)
}

// A filter that a night lists, and that won't be in the wheel then.
pub data Shortage { date: time.Date, id: FilterId }

// Gives the earliest night's first.
pub fn shortages(db: State, tonight: time.Date, nights: [Demand]) -> List<Shortage> {
  all = with_first_days(db, tonight, nights)
  var found = List<Shortage>()
  for i, afternoon in afternoons(db, all) {
    for id in all[i].filters {
      if not afternoon.wheel.has(id) { found.push(Shortage { date: afternoon.date, id }) }
    }
  }

  found
}

// The day crew's list. It's empty if there's no crew today, or nobody has booked in its stretch.
pub fn todays_moves(db: State, now: Moment) -> List<Move> {
  claim is_right_list(db, db.tonight(now), saved_wheel(db), result)
  claim if days(db, now).first()?.date == db.tonight(now) {
    result == first_moves(db, days(db, now))
  } else {
    result.is_empty()
  }

  nights = days(db, now)
  if nights.first()?.date != db.tonight(now) { return [] }
  first_moves(db, nights)
}

fn first_moves(db: State, nights: [Demand]) -> List<Move> {
  require nights.size > 0
  claim if are_booked_in_a_row(db, nights) {
    is_right_list(db, nights[0].date, saved_wheel(db), result)
  }

  wanted = nights.map(night => copy night.filters)
  moves_for(db, db.slots(), nights, wanted, out_of_service(db))
}
