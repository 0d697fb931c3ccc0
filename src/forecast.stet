// Runs the planner on the saved nights, for this afternoon and for each one after it.
part plan_rules
part proofs/forecast

import time
import ./planner
import ./state { FilterId, FilterList, State }

// `slot` counts from 1, as the numbers on the wheel do.
pub data Move { slot: Int, remove: FilterId?, load: FilterId }

// `wheel` is as it will be once the moves have been made.
pub data Afternoon { date: time.Date, moves: List<Move>, wheel: List<FilterId?> }

pub data Demand { date: time.Date, filters: FilterList }

pub fn demands(db: State, now: Moment) -> List<Demand> {
  claim are_the_booked_nights(db, db.tonight(now), result)

  db.coming_nights(now).map(((date, night)) => Demand { date, filters: night.filters })
}

pub fn next_need(nights: [Demand], id: FilterId) -> time.Date? {
  nights.first_where(night => night.filters.has(id))?.date
}

// Gives an afternoon for each of `nights`, supposing that the crew follows the plan.
pub fn afternoons(db: State, nights: [Demand]) -> List<Afternoon> {
  claim every tonight: time.Date {
    if are_the_booked_nights(db, tonight, nights) { is_the_plan(db, tonight, result) }
  }

  claim if nights.size > 0 { result.first()?.moves == first_moves(db, nights) }

  faulty = out_of_service(db)
  wanted = nights.map(night => copy night.filters)
  var wheel = db.slots(), planned = List<Afternoon>()
  for i, night in nights {
    invariant planned.size == i and identical(wheel[..], wheel_before(db, planned, i))
    invariant every j, afternoon in planned { afternoon.date == nights[j].date }
    invariant if i > 0 { planned[0].moves == first_moves(db, nights) }
    invariant if are_booked_in_a_row(db, nights) {
      every j, afternoon in planned {
        is_right_afternoon(db, wheel_before(db, planned, j), afternoon)
      }
    }

    moves = moves_for(db, wheel, night, wanted[i + 1..], faulty)
    proof later_nights_keep_their_order(db, nights, i, wanted[i + 1..])
    make_moves(edit wheel, moves)
    planned.push(Afternoon { date: night.date, moves, wheel })
  }

  planned
}

fn out_of_service(db: State) -> List<FilterId> {
  claim every id: FilterId { result.has(id) == is_out_of_service(db, id) }

  db.filters.all().keys().filter(id => db.filters.get(id)?.fault is not none)
}

// Only the claims read `_db`.
fn moves_for(
  _db: State,
  wheel: [FilterId?],
  night: Demand,
  later: [List<FilterId>],
  faulty: [FilterId],
) -> List<Move> {
  proved require every id: FilterId { faulty.has(id) == is_out_of_service(_db, id) }
  claim result.all_distinct(move => move.slot)
  claim if is_booked(_db, night) and stands_for_the_nights_after(_db, night.date, later) {
    is_right_list(_db, night.date, wheel, result)
  }

  steps = planner.plan(wheel, [copy night.filters] + later, 1, faulty)
  moves = steps.map(step => Move { slot: step.index + 1, remove: step.remove, load: step.load })
  prove every index in 0..wheel.size { opens(moves, index + 1) == planner.opens(steps, index) }
  moves
}

fn make_moves(edit wheel: List<FilterId?>, moves: [Move]) {
  proved require moves.all_distinct(move => move.slot)
  claim is_left_by(old wheel, moves, wheel)

  for move in moves { wheel[move.slot - 1] = move.load }
}

// How many more swaps the coming nights take with `wanted` among them than with its date left free.
pub fn added_swaps(db: State, now: Moment, wanted: Demand) -> Int {
  // This is the only night that the planner is given without its having passed the saved rules.
  proved require could_be_saved(db, wanted.filters)

  others = demands(db, now).filter(night => night.date != wanted.date)
  with_wanted = (others + [wanted]).sorted_by(night => night.date)
  count_swaps(db, with_wanted) - count_swaps(db, others)
}

pub spec fn could_be_saved(db: State, filters: [FilterId]) -> Bool {
  filters.size <= db.observatory.slots and every id in filters { db.filters.row(id) is not none }
}

fn count_swaps(db: State, nights: [Demand]) -> Int {
  afternoons(db, nights).sum(afternoon => afternoon.moves.size)
}

// The day crew's list. It's empty if nobody has booked tonight.
pub fn todays_moves(db: State, now: Moment) -> List<Move> {
  claim is_right_list(db, db.tonight(now), saved_wheel(db), result)
  claim if db.nights.row(db.tonight(now)) is not none {
    demands(db, now).size > 0 and result == first_moves(db, demands(db, now))
  }

  (tonight, nights) = (db.tonight(now), demands(db, now))
  prove if db.nights.row(tonight) is not none { nights.size > 0 and nights[0].date == tonight }
  if nights.first()?.date != tonight { return [] }
  first_moves(db, nights)
}

fn first_moves(db: State, nights: [Demand]) -> List<Move> {
  require nights.size > 0
  claim if are_booked_in_a_row(db, nights) {
    is_right_list(db, nights[0].date, saved_wheel(db), result)
  }

  wanted = nights.map(night => copy night.filters)
  proof later_nights_keep_their_order(db, nights, 0, wanted[1..])
  moves_for(db, db.slots(), nights[0], wanted[1..], out_of_service(db))
}
