part of planner

// The steps use the first of `slots`, for filters that are needed by `night`.
spec fn are_paired(
  wheel: [Text?],
  nights: [List<Text>],
  slots: [Size],
  steps: [Step],
  night: Int,
) -> Bool {
  steps.size <= slots.size
    and (every n, step in steps {
      step.index == slots[n]
        and step.index < wheel.size
        and step.remove == wheel[step.index]
        and idle_nights(step.load, nights) <= night
    })
    and every step in steps {
      every other in steps {
        idle_nights(step.load, nights) < idle_nights(other.remove, nights)
      }
    }
}

spec fn is_seen_to(filter: Text, wheel: [Text?], out_of_service: [Text], steps: [Step]) -> Bool {
  wheel.has(filter) or out_of_service.has(filter) or any step in steps { step.load == filter }
}

proof fn idle_means_later(nights: [List<Text>]) {
  claim every filter: Text {
    every other: Text {
      is_needed_as_soon(filter, other, nights)
        == (idle_nights(filter, nights) <= idle_nights(other, nights))
    }
  }
}

// Each empty slot takes a different one of the filters that are lacking, before any other slot
// does.
proof fn empty_slots_are_enough(wheel: [Text?], steps: [Step], lacking: [Text]) {
  require steps.all_distinct(step => step.load), every step in steps { lacking.has(step.load) }
  require every step in steps { step.index < wheel.size and step.remove == wheel[step.index] }
  require lacking.size <= wheel.count(slot => slot is none)
  claim if every index in 0..wheel.size { wheel[index] is not none or opens(steps, index) } {
    every step in steps { step.remove is none }
  }

  if every index in 0..wheel.size { wheel[index] is not none or opens(steps, index) } {
    empty = range_list(0, wheel.size).filter(index => wheel[index] is none)
    prove empty.size == wheel.count(slot => slot is none)
    pigeonhole(steps, step => step.load, lacking)
    pigeonhole(empty, index => index, steps.map(step => Int(step.index)))
  }
}
