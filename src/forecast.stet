// Runs the planner on the saved nights, for this afternoon and for each one after it.
import time
import ./planner
import ./state { FilterId, FilterList, State }

// `slot` counts from 1, as the numbers on the wheel do.
pub data Move { slot: Int, remove: FilterId?, load: FilterId }

// `wheel` is as it will be once the moves have been made.
pub data Afternoon { date: time.Date, moves: List<Move>, wheel: List<FilterId?> }

pub data Demand { date: time.Date, filters: FilterList }

pub fn demands(db: State, now: Moment) -> List<Demand> {
  db.coming_nights(now).map(((date, night)) => Demand { date, filters: night.filters })
}

pub fn next_need(nights: [Demand], id: FilterId) -> time.Date? {
  nights.first_where(night => night.filters.has(id))?.date
}

// Gives an afternoon for each of `nights`, supposing that the crew follows the plan.
pub fn afternoons(db: State, nights: [Demand]) -> List<Afternoon> {
  out_of_service = db.filters.all().keys().filter(id => db.filter(id).fault is not none)
  needs = nights.map(night => copy night.filters)
  var wheel = db.slots(), planned = List<Afternoon>()
  for i, night in nights {
    steps = planner.plan(wheel, night.filters, needs[i + 1..], out_of_service)
    for step in steps { wheel[step.index] = step.load }
    moves = steps.map(step => Move { slot: step.index + 1, remove: step.remove, load: step.load })
    planned.push(Afternoon { date: night.date, moves, wheel })
  }

  planned
}

// How many more swaps the coming nights take with `wanted` among them than with its date left free.
pub fn added_swaps(db: State, now: Moment, wanted: Demand) -> Int {
  others = demands(db, now).filter(night => night.date != wanted.date)
  with_wanted = (others + [wanted]).sorted_by(night => night.date)
  count_swaps(db, with_wanted) - count_swaps(db, others)
}

fn count_swaps(db: State, nights: [Demand]) -> Int {
  afternoons(db, nights).sum(afternoon => afternoon.moves.size)
}

// The day crew's list. It's empty if nobody has booked tonight.
pub fn todays_moves(db: State, now: Moment) -> List<Move> {
  first = afternoons(db, demands(db, now)).first() else return []
  if first.date == db.tonight(now) { first.moves } else { [] }
}
