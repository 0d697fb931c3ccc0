// Plans one afternoon's swaps. This knows nothing of dates, people or the store.
//
// Taking out the filter that won't be needed for longest is Bélády's rule for caches. No other
// choice gets through the same nights with fewer loads, and planner.tests compares it with them
// all.

// `index` counts the slots from 0, and `remove` is none if that slot is empty.
pub data Step { index: Size, remove: Text?, load: Text }

// `wheel` has what's in each slot, and `needed` has that night's filters, each once. `later` has
// the filters of each night after it, in order.
pub fn plan(
  wheel: [Text?],
  needed: [Text],
  later: [List<Text>],
  out_of_service: [Text],
) -> List<Step> {
  proved require needed.all_distinct(filter => filter)

  // Each step names what its slot holds. No slot is opened twice, and no filter is loaded twice.
  claim every step in result { step.index < wheel.size and step.remove == wheel[step.index] }
  claim result.all_distinct(step => step.index)
  claim result.all_distinct(step => step.load)

  // It never removes a filter that's needed that night.
  claim every step in result {
    if step.remove is some(removed) { not needed.has(removed) }
  }

  // It only takes a filter out if it also fills every empty slot.
  claim every step in result {
    every index in 0..wheel.size {
      if step.remove is not none and wheel[index] is none { opens(result, index) }
    }
  }

  // So nothing comes out at all if the empty slots are enough for what the night lacks.
  claim if needed.count(filter => not wheel.has(filter)) <= wheel.count(slot => slot is none) {
    every step in result { step.remove is none }
  }

  // Whatever it leaves in the wheel is needed no later than what it takes out.
  claim every step in result {
    every index in 0..wheel.size {
      if step.remove is some(removed) and wheel[index] is some(kept) and not opens(result, index) {
        needed.has(kept) or is_needed_as_soon(kept, removed, later)
      }
    }
  }

  // It only loads what that night needs, lacks and can have.
  claim every step in result {
    needed.has(step.load) and not wheel.has(step.load) and not out_of_service.has(step.load)
  }

  // It loads all of that, so long as the night fits the wheel.
  claim if needed.size <= wheel.size and has_no_filter_twice(wheel) {
    every filter in needed {
      wheel.has(filter) or out_of_service.has(filter) or any step in result { step.load == filter }
    }
  }

  missing = needed.filter(filter => not wheel.has(filter) and not out_of_service.has(filter))
  spare = spare_slots(wheel, needed, later)
  proof there_is_room(wheel, needed)
  prove missing.size <= needed.count(filter => not wheel.has(filter))
  prove every n in 0..spare.size {
    if wheel[spare[n]] is not none { wheel.count(slot => slot is none) <= n }
  } by {
    empty_slots_are_among(wheel, spare[..n])
  }

  List.filled_by(min(missing.size, spare.size), n => Step {
    index: spare[n],
    remove: wheel[spare[n]],
    load: missing[n],
  })
}

pub spec fn opens(steps: [Step], index: Int) -> Bool {
  any step in steps { step.index == index }
}

spec fn holds_one_of(slot: Text?, filters: [Text]) -> Bool {
  slot is some(filter) and filters.has(filter)
}

pub spec fn is_needed_as_soon(filter: Text, other: Text, nights: [List<Text>]) -> Bool {
  every night in 0..nights.size {
    if nights[night].has(other) {
      any sooner in 0..=night { nights[sooner].has(filter) }
    }
  }
}

pub spec fn has_no_filter_twice(wheel: [Text?]) -> Bool {
  every i in 0..wheel.size {
    every j in 0..i { wheel[i] is none or wheel[i] != wheel[j] }
  }
}

// Each slot that a night keeps has a different one of its filters, so the other slots are enough
// for the rest.
proof fn there_is_room(wheel: [Text?], needed: [Text]) {
  claim if has_no_filter_twice(wheel) {
    wheel.count(slot => holds_one_of(slot, needed)) <= needed.count(filter => wheel.has(filter))
  }

  if has_no_filter_twice(wheel) {
    kept = wheel.filter(slot => holds_one_of(slot, needed))
    pigeonhole(kept, slot => slot else "", needed.filter(filter => wheel.has(filter)))
  }
}

proof fn empty_slots_are_among(wheel: [Text?], indexes: [Size]) {
  claim if every index in 0..wheel.size { wheel[index] is not none or indexes.has(index) } {
    wheel.count(slot => slot is none) <= indexes.size
  }

  if every index in 0..wheel.size { wheel[index] is not none or indexes.has(index) } {
    empty = range_list(0, wheel.size).filter(index => wheel[index] is none)
    prove empty.size == wheel.count(slot => slot is none)
    pigeonhole(empty, index => index, indexes)
  }
}

// The slots that tonight can do without, with the best to use first. Ties go to the lowest slot, so
// the rest of a list stays as it was whichever of its steps the crew does first.
fn spare_slots(wheel: [Text?], needed: [Text], later: [List<Text>]) -> List<Size> {
  claim result.size == wheel.count(slot => not holds_one_of(slot, needed))
  claim every index in result {
    index < wheel.size and not holds_one_of(wheel[index], needed)
  }

  claim every index in 0..wheel.size { holds_one_of(wheel[index], needed) or result.has(index) }
  claim every i in 0..result.size {
    every j in 0..i {
      result[j] != result[i]
        and idle_nights(wheel[result[j]], later) >= idle_nights(wheel[result[i]], later)
    }
  }

  var spare = List<Size>()
  for index, slot in wheel {
    invariant spare.all_distinct(it => it) and every earlier in spare { earlier < index }

    if not (slot is some(filter) and needed.has(filter)) { spare.push(index) }
  }

  spec unsorted = spare
  spare.sort_by(index => -idle_nights(wheel[index], later))
  proof permutation_distinct(unsorted, spare, it => it)
  spare
}

// How many of the later nights go by before what's in this slot is needed. An empty slot counts as
// idler than any filter.
fn idle_nights(slot: Text?, later: [List<Text>]) -> Int {
  filter = slot else return later.size + 1
  later.find_where(night => night.has(filter)) else later.size
}
