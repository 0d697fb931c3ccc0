// Plans one afternoon's swaps. This knows nothing of dates, people or the store.
//
// Taking out the filter that won't be needed for longest is Bélády's rule for caches. No other
// choice gets through the same nights with fewer loads, and planner.tests compares it with them
// all.
part proofs/planner

// `index` counts the slots from 0, and `remove` is none if that slot is empty.
pub data Step { index: Size, remove: Text?, load: Text }

// `wheel` has what's in each slot, and `nights` has the filters of that night and each later one,
// in order. The list loads for the first `stretch_size` of them, since there's no crew in between.
pub fn plan(
  wheel: [Text?],
  nights: [List<Text>],
  stretch_size: Size,
  out_of_service: [Text],
) -> List<Step> {
  require stretch_size <= nights.size

  // Each step names what its slot holds. No slot is opened twice, and no filter is loaded twice.
  claim every step in result { step.index < wheel.size and step.remove == wheel[step.index] }
  claim result.all_distinct(step => step.index)
  claim result.all_distinct(step => step.load)

  // All that it loads is needed sooner than anything that it removes. So it never removes a filter
  // that's needed that night.
  claim every step in result {
    every other in result {
      if other.remove is some(removed) { not is_needed_as_soon(removed, step.load, nights) }
    }
  }

  // It only takes a filter out if it also fills every empty slot.
  claim every step in result {
    every index in 0..wheel.size {
      if step.remove is not none and wheel[index] is none { opens(result, index) }
    }
  }

  // So nothing comes out at all if the empty slots are enough for what the stretch lacks.
  claim every lacking: List<Text> {
    if lacking.size <= wheel.count(slot => slot is none) and every filter: Text {
      if is_listed(filter, nights, stretch_size) { wheel.has(filter) or lacking.has(filter) }
    } {
      every step in result { step.remove is none }
    }
  }

  // Whatever it leaves in the wheel is needed no later than what it takes out.
  claim every step in result {
    every index in 0..wheel.size {
      if step.remove is some(removed) and wheel[index] is some(kept) and not opens(result, index) {
        is_needed_as_soon(kept, removed, nights)
      }
    }
  }

  // It only loads what the stretch needs, lacks and can have.
  claim every step in result {
    is_listed(step.load, nights, stretch_size)
      and not wheel.has(step.load)
      and not out_of_service.has(step.load)
  }

  // It loads all of that, unless it leaves the wheel full of filters that are needed no later.
  claim every filter: Text {
    if is_listed(filter, nights, stretch_size) {
      wheel.has(filter)
        or out_of_service.has(filter)
        or (any step in result { step.load == filter })
        or leaves_no_room_for(filter, wheel, nights, result)
    }
  }

  slots = idlest_first(wheel, nights)
  steps = pair_up(wheel, slots, nights, stretch_size, out_of_service)
  proof idle_means_later(nights)
  prove every n in 0..slots.size { opens(steps, slots[n]) == (n < steps.size) }
  prove every index in 0..wheel.size {
    opens(steps, index)
      or (steps.size < slots.size
        and idle_nights(wheel[index], nights) <= idle_nights(wheel[slots[steps.size]], nights))
  }

  prove every filter: Text {
    is_listed(filter, nights, stretch_size) == (idle_nights(filter, nights) < stretch_size)
  }

  prove every step in steps {
    every index in 0..wheel.size {
      opens(steps, index) or idle_nights(wheel[index], nights) <= idle_nights(step.remove, nights)
    }
  }

  prove every lacking: List<Text> {
    if lacking.size <= wheel.count(slot => slot is none)
        and every step in steps { lacking.has(step.load) } {
      every step in steps { step.remove is none }
    }
  } by {
    empty_slots_are_enough(wheel, steps, lacking)
  }

  steps
}

// Gives `slots` in turn to the filters that the stretch lacks, soonest first.
fn pair_up(
  wheel: [Text?],
  slots: [Size],
  nights: [List<Text>],
  stretch_size: Size,
  out_of_service: [Text],
) -> List<Step> {
  require stretch_size <= nights.size
  proved require is_idlest_first(slots, wheel, nights)
  claim are_paired(wheel, nights, slots, result, stretch_size - 1)
  claim result.all_distinct(step => step.load)
  claim every step in result {
    not wheel.has(step.load) and not out_of_service.has(step.load)
  }

  claim every filter: Text {
    if idle_nights(filter, nights) < stretch_size
        and not is_seen_to(filter, wheel, out_of_service, result) {
      (every step in result {
        idle_nights(step.load, nights) <= idle_nights(filter, nights)
      })
        and (result.size == slots.size
          or idle_nights(wheel[slots[result.size]], nights) <= idle_nights(filter, nights))
    }
  }

  var steps = List<Step>()
  for night in 0..stretch_size {
    invariant are_paired(wheel, nights, slots, steps, night - 1)
    invariant every filter: Text {
      if idle_nights(filter, nights) < night { is_seen_to(filter, wheel, out_of_service, steps) }
    }

    for at, filter in nights[night] {
      invariant are_paired(wheel, nights, slots, steps, night)
      invariant every earlier: Text {
        if idle_nights(earlier, nights) < night or nights[night][..at].has(earlier) {
          is_seen_to(earlier, wheel, out_of_service, steps)
        }
      }

      if wheel.has(filter) or out_of_service.has(filter) or steps.any(it => it.load == filter) {
        continue
      }

      // The other slots are needed no later than this one, and the other filters no sooner.
      if steps.size == slots.size or idle_nights(wheel[slots[steps.size]], nights) <= night {
        return steps
      }

      index = slots[steps.size]
      steps.push(Step { index, remove: wheel[index], load: filter })
    }
  }

  steps
}

pub spec fn opens(steps: [Step], index: Int) -> Bool {
  any step in steps { step.index == index }
}

pub spec fn is_listed(filter: Text, nights: [List<Text>], count: Int) -> Bool {
  any night in 0..nights.size { night < count and nights[night].has(filter) }
}

spec fn leaves_no_room_for(
  filter: Text,
  wheel: [Text?],
  nights: [List<Text>],
  steps: [Step],
) -> Bool {
  (every step in steps { is_needed_as_soon(step.load, filter, nights) })
    and every index, held in wheel {
      opens(steps, index) or (held is some(kept) and is_needed_as_soon(kept, filter, nights))
    }
}

pub spec fn is_needed_as_soon(filter: Text, other: Text, nights: [List<Text>]) -> Bool {
  every night in 0..nights.size {
    if nights[night].has(other) {
      any sooner in 0..=night { nights[sooner].has(filter) }
    }
  }
}

pub spec fn has_no_filter_twice(wheel: [Text?]) -> Bool {
  every i in 0..wheel.size {
    every j in 0..i { wheel[i] is none or wheel[i] != wheel[j] }
  }
}

// All the slots, with the best to use first. Ties go to the lowest slot, so the rest of a list
// stays as it was whichever of its steps the crew does first.
fn idlest_first(wheel: [Text?], nights: [List<Text>]) -> List<Size> {
  claim is_idlest_first(result, wheel, nights)

  var slots = List<Size>.filled_by(wheel.size, index => index)
  spec unsorted = slots
  slots.sort_by(index => -idle_nights(wheel[index], nights))
  proof permutation_distinct(unsorted, slots, it => it)
  slots
}

spec fn is_idlest_first(slots: [Size], wheel: [Text?], nights: [List<Text>]) -> Bool {
  slots.size == wheel.size
    and (every index in slots { index < wheel.size })
    and (every index in 0..wheel.size { slots.has(index) })
    and every i in 0..slots.size {
      every j in 0..i {
        slots[j] != slots[i]
          and idle_nights(wheel[slots[j]], nights) >= idle_nights(wheel[slots[i]], nights)
      }
    }
}

// How many of the nights go by before what's in this slot is needed. An empty slot counts as idler
// than any filter.
fn idle_nights(slot: Text?, nights: [List<Text>]) -> Int {
  filter = slot else return nights.size + 1
  nights.find_where(night => night.has(filter)) else nights.size
}
