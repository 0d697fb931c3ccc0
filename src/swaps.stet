// Recording what the day crew has done to the wheel, and undoing a swap that was recorded by
// mistake.
import calls
import time
import server/backend { Tx, User }
import ./access
import ./forecast
import ./forecast { Move }
import ./state { FilterId, Reason, State, Swap }
import ./stretches

// Records a move from today's list. Its `remove` is what the technician saw in the slot.
export mutation record_planned(user: User, edit db: State, edit tx: Tx, move: Move) {
  // It's refused if the slot no longer holds what the technician saw.
  claim if (old db).wheel.row(move.slot) != move.remove { fails }

  // The crew can record all that's on today's list, and nothing else.
  claim succeeds
    == (access.may(user, :handle_filters) and forecast.todays_moves(old db, tx.now).has(move))
  claim if succeeds {
    is_saved(old db, db, tx, move.slot, move.remove, move.load, none)
  }

  claim if succeeds and (old db).is_valid() { db.is_valid() }

  access.permit(user, :handle_filters)
  check_holds(db, move.slot, move.remove)
  if not stretches.has_crew(db, db.tonight(tx.now)) {
    fail calls.invalid("There's no crew today, so there's no list. {if_done}")
  }

  if move.remove is some(id) and db.is_needed_tonight(id, tx.now) {
    fail calls.invalid("Tonight needs {name_of(db, id)} now, so it should stay in. {if_done}")
  }

  if not forecast.todays_moves(db, tx.now).has(move) {
    fail calls.invalid("The plan has changed since you saw it. {if_done}")
  }

  prove every slot in 1..=db.observatory.slots { db.wheel.row(slot) != move.load }
  prove if db.is_valid() { db.is_in_service(move.load) }
  prove if db.is_valid() { could_happen(db, move.slot, move.remove, move.load) }
  save(edit db, tx, move.slot, move.remove, move.load, none)
}

const if_done = "If you've already made that swap, record it as off the plan."

// Records any other swap, such as taking out a scratched filter. With no `load`, the slot is left
// empty.
export mutation record_other(
  user: User,
  edit db: State,
  edit tx: Tx,
  slot: Int,
  seen: FilterId?,
  load: FilterId?,
  reason: Reason,
) {
  // It's refused if the slot no longer holds what the technician saw.
  claim if (old db).wheel.row(slot) != seen { fails }

  // The crew can record any other swap that could have happened.
  claim succeeds == (access.may(user, :handle_filters) and could_happen(old db, slot, seen, load))
  claim if succeeds { is_saved(old db, db, tx, slot, seen, load, reason) }

  access.permit(user, :handle_filters)
  check_holds(db, slot, seen)
  match load {
    some(id) => check_can_load(db, id)
    none => if seen is none {
      fail calls.invalid("Choose a filter to load.", field: "load")
    }
  }

  save(edit db, tx, slot, seen, load, reason)
}

spec fn could_happen(db: State, slot: Int, removed: FilterId?, loaded: FilterId?) -> Bool {
  if not (1 <= slot <= db.observatory.slots) or db.wheel.row(slot) != removed { return false }
  id = loaded else return removed is not none
  db.is_in_service(id) and every other: Int { db.wheel.row(other) != id }
}

// The swap has been added to the log as it was described, and only its slot has changed.
spec fn is_saved(
  before: State,
  after: State,
  tx: Tx,
  slot: Int,
  removed: FilterId?,
  loaded: FilterId?,
  reason: Reason?,
) -> Bool {
  after.wheel.row(slot) == loaded
    and after.wheel.differs_only_at(before.wheel, slot)
    and after.swaps.size() == before.swaps.size() + 1
    and after.swaps.row(after.swaps.size()) == Swap {
      slot,
      removed,
      loaded,
      reason,
      technician_id: tx.user_id,
      at: tx.now,
      night: before.tonight(tx.now),
    }
}

fn check_holds(db: State, slot: Int, seen: FilterId?) {
  claim succeeds == (1 <= slot <= db.observatory.slots and db.wheel.row(slot) == seen)

  if not (1 <= slot <= db.observatory.slots) { fail calls.invalid("The wheel has no slot {slot}.") }
  held = db.wheel.get(slot)
  if held != seen {
    contents = if held is some(id) { "holds {name_of(db, id)}" } else { "is empty" }
    fail calls.invalid(
      "Slot {slot} has changed since you saw it, and now {contents}. Your swap wasn't recorded."
    )
  }
}

fn check_can_load(db: State, id: FilterId) {
  filter = db.filters.get(id)
    else fail calls.invalid("That filter has been removed from the cabinet.", field: "load")

  if filter.fault is not none {
    fail calls.invalid("{filter.label.name} is out of service.", field: "load")
  }

  if db.slot_of(id) is some(slot) {
    fail calls.invalid("{filter.label.name} is already in slot {slot}.", field: "load")
  }
}

fn save(edit db: State, tx: Tx, slot: Int, removed: FilterId?, loaded: FilterId?, reason: Reason?) {
  night = db.tonight(tx.now)
  db.record(Swap { slot, removed, loaded, reason, technician_id: tx.user_id, at: tx.now, night })
}

fn name_of(db: State, id: FilterId) -> Text { db.filter(id).label.name }

// ## Undoing

// `number` is the swap's in the log. A swap never changes, so that's all that the person saw.
export mutation undo(user: User, edit db: State, edit tx: Tx, number: Int) {
  // It's refused if the slot no longer holds what that swap left in it.
  claim if (old db).swaps.row(number) is some(swap)
      and (old db).wheel.row(swap.slot) != swap.loaded {
    fails
  }

  // The crew can undo each slot's latest swap of tonight, if its filter can go back, and no other.
  claim succeeds == (access.may(user, :handle_filters) and can_be_undone(old db, tx.now, number))
  claim if succeeds { is_undone(old db, db, number) }

  access.permit(user, :handle_filters)
  swap = db.swaps.get(number) else fail calls.not_found("There's no such swap.")
  if undo_refusal(db, db.tonight(tx.now), number, swap) is some(reason) {
    fail calls.invalid(reason)
  }

  check_can_put_back(db, swap)
  db.undo(number, tx.user_id, tx.now)
}

spec fn can_be_undone(db: State, now: Moment, number: Int) -> Bool {
  swap = db.swaps.row(number) else return false
  db.undos.row(number) is none
    and swap.night == db.tonight(now)
    and db.wheel.row(swap.slot) == swap.loaded
    and (swap.removed is none or could_happen(db, swap.slot, swap.loaded, swap.removed))
    and every later: Int {
      if later > number and db.swaps.row(later)?.slot == swap.slot {
        db.undos.row(later) is not none
      }
    }
}

// That swap's slot holds what it took out, and no other slot or swap has been touched.
spec fn is_undone(before: State, after: State, number: Int) -> Bool {
  swap = before.swaps.row(number) else return false
  after.wheel.row(swap.slot) == swap.removed
    and after.wheel.differs_only_at(before.wheel, swap.slot)
    and after.undos.row(number) is not none
    and after.undos.differs_only_at(before.undos, number)
    and identical(after.swaps, before.swaps)
}

// Returns none for each slot's latest swap, if that was for tonight. The page offers to undo those
// even if the filter can't go back, so that the refusal can say what's in the way.
pub fn undo_refusal(db: State, tonight: time.Date, number: Int, swap: Swap) -> Text? {
  if db.undos.has(number) { return "That swap is already undone." }
  if swap.night != tonight {
    return "That swap wasn't recorded for tonight, so it can't be undone."
  }

  if db.has_later_swap(number, swap.slot) or db.wheel.get(swap.slot) != swap.loaded {
    return "Slot {swap.slot} has had a later swap, which has to be undone first."
  }

  none
}

fn check_can_put_back(db: State, swap: Swap) {
  id = swap.removed else return
  refusal = "{name_of(db, id)} can't go back in slot {swap.slot}"
  if not (1 <= swap.slot <= db.observatory.slots) {
    fail calls.invalid("{refusal}, since the wheel no longer has that slot.")
  }

  if db.filter(id).fault is not none { fail calls.invalid("{refusal} while it's out of service.") }
  if db.slot_of(id) is some(slot) { fail calls.invalid("{refusal} while it's in slot {slot}.") }
}
