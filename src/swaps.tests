import calls { Edit }
import server/scenarios { anonymous, wait }
import ./helpers/server { restart }
import ./helpers/shorthand { march }
import ./helpers/team { team, weekday_team }
import ./main { play }
import ./nights

test "each afternoon's list looks ahead, and following it readies the wheel" with scenarios {
  play(() => {
    crew = team()
    for day, filters in ["BV", "RI", "B", "UV"] { crew.book(crew.ann, day + 1, filters) }

    // On the 2nd, B is needed before V. On the 4th, nothing in the wheel is needed again.
    for (plan, wheel) in [
      ("1:->B 2:->V", "BV-"), ("3:->R 2:V>I", "BIR"), ("", "BIR"), ("1:B>U 2:I>V", "UVR"),
    ] {
      expect crew.plan() == plan
      crew.follow_plan()
      expect crew.wheel() == wheel and crew.plan() == ""
      wait(24h)
    }
  })
}

test "nothing is swapped for a night that isn't tonight" with scenarios {
  play(() => {
    crew = team()
    crew.book(crew.ann, 1, "B")
    crew.book(crew.ann, 3, "V")
    wait(24h)
    expect crew.plan() == ""
  })
}

test "a swap is refused if the slot no longer holds what the technician saw" with scenarios {
  play(() => {
    crew = team()
    crew.load("BVR")
    crew.book(crew.ann, 1, "I")
    move = copy crew.moves()[0]
    crew.manager.send(Server.swaps.record_other(1, crew.id("B"), crew.id("U"), "A test"))
    refusal = "Slot 1 has changed since you saw it, and now holds U. Your swap wasn't recorded."
    expect crew.tom.send(Server.swaps.record_planned(move)) fails e and e.message == refusal
    for seen in [some(crew.id("B")), none] {
      expect crew.tom.send(Server.swaps.record_other(1, seen, crew.id("I"), "Why not")) fails e
        and e.message == refusal
    }

    expect crew.wheel() == "UVR"
  })
}

test "a list that's out of date can't take out a filter that tonight now needs" with scenarios {
  play(() => {
    crew = team()
    crew.load("BVR")
    crew.book(crew.ann, 1, "I")
    move = copy crew.moves()[0]
    _ = crew.ann.send(
      Server.nights.update(march(1), Edit.of(crew.request("I"), crew.request("IB")))
    )
    expect crew.tom.send(Server.swaps.record_planned(move)) fails e
      and e.message.starts_with("Tonight needs B now, so it should stay in.")
    expect crew.plan() == "2:V>I"
  })
}

test "yesterday's list is refused" with scenarios {
  play(() => {
    crew = team()
    crew.book(crew.ann, 1, "I")
    move = copy crew.moves()[0]
    wait(24h)
    expect crew.tom.send(Server.swaps.record_planned(move)) fails e
      and e.message.starts_with("The plan has changed since you saw it.")
  })
}

test "a swap off the plan has to be one that could have happened" with scenarios {
  play(() => {
    crew = team()
    crew.load("B")
    cases: List<(Int, FilterId?, Text)> = [
      (2, crew.id("B"), "B is already in slot 1."),
      (2, none, "Choose a filter to load."),
      (2, "made-up", "That filter has been removed from the cabinet."),
      (0, crew.id("V"), "The wheel has no slot 0."),
      (4, crew.id("V"), "The wheel has no slot 4."),
    ]

    for (slot, load, refusal) in cases {
      expect crew.tom.send(Server.swaps.record_other(slot, none, load, "Why not")) fails e
        and e.message == refusal
    }
  })
}

test "only the day crew records swaps" with scenarios {
  play(() => {
    crew = team()
    crew.book(crew.ann, 1, "B")
    planned = Server.swaps.record_planned(crew.moves()[0])
    other = Server.swaps.record_other(1, none, crew.id("B"), "It's my night")
    for call in [planned, other] {
      expect crew.ann.send(call) fails e and e.message == "Only the day crew can do that."
      expect anonymous().send(call) fails e and e.kind is :signed_out
    }
  })
}

test "a swap that's sent again after the server is killed counts once" with scenarios {
  play(() => {
    crew = team()
    crew.book(crew.ann, 1, "BV")
    (same_call, move) = (crew.tom.with_header("idempotency-key", "k1"), copy crew.moves()[0])
    same_call.send(Server.swaps.record_planned(move))
    restart()
    same_call.send(Server.swaps.record_planned(move))
    expect crew.wheel() == "B--" and scenarios.stored_rows("swaps").size == 1
  })
}

test "the wheel can't lose a slot that has a filter in it" with scenarios {
  play(() => {
    crew = team()
    crew.load("BV")
    crew.resize_wheel(2)
    expect crew.resize_wheel(1) fails e and e.message == "Slot 2 has to be emptied first."
  })
}

// ## Undoing

test "a slot's swaps are undone latest first, and each only once" with scenarios {
  play(() => {
    crew = weekday_team(3)
    (first, second) = (crew.swap(1, "U", "R"), crew.swap(1, "R", "I"))
    expect crew.undo(first) fails e
      and e.message == "Slot 1 has had a later swap, which has to be undone first."
    crew.undo(second)
    expect crew.wheel() == "RBV" and crew.times_handled() == "U2 B1 V1 R1 I0"
    crew.undo(first)
    expect crew.wheel() == "UBV" and crew.times_handled() == "U1 B1 V1 R0 I0"

    // The slot is as the first swap left it, but that one stays undone.
    _ = crew.swap(1, "U", "R")
    expect crew.undo(first) fails e and e.message == "That swap is already undone."
  })
}

test "a swap isn't undone past later ones that leave its slot the same" with scenarios {
  play(() => {
    crew = weekday_team(3)
    first = crew.swap(1, "U", "R")
    _ = (crew.swap(1, "R", "I"), crew.swap(1, "I", "R"))
    expect crew.undo(first) fails e and e.message.starts_with("Slot 1 has had a later swap")
  })
}

test "a swap isn't undone past one for a later night, if the clock is set back" with scenarios {
  play(() => {
    crew = weekday_team(3)
    first = crew.swap(1, "U", "R")
    wait(20h)
    later = (crew.swap(1, "R", "I"), crew.swap(1, "I", "R")).1
    scenarios.move_clock(-10m)
    expect crew.undo(first) fails e and e.message.starts_with("Slot 1 has had a later swap")
    expect crew.undo(later) fails e
      and e.message.starts_with("That swap wasn't recorded for tonight")
  })
}

test "only the day crew undoes a swap, which they can on a day with no crew" with scenarios {
  play(() => {
    crew = weekday_team(6)
    call = Server.swaps.undo(crew.swap(3, "V", "-"))
    expect crew.ann.send(call) fails e and e.message == "Only the day crew can do that."
    expect anonymous().send(call) fails e and e.kind is :signed_out
    crew.tom.send(call)
    expect crew.wheel() == "UBV"
    for number in [0, 5, Int.max_value()] {
      expect crew.undo(number) fails e and e.kind is :not_found
    }
  })
}

test "an undo is refused while its filter is in another slot" with scenarios {
  play(() => {
    crew = weekday_team(3)
    (first, second) = (crew.swap(1, "U", "R"), crew.swap(2, "B", "U"))
    expect crew.undo(first) fails e
      and e.message == "U can't go back in slot 1 while it's in slot 2."
    crew.undo(second)
    crew.undo(first)
    expect crew.wheel() == "UBV"
  })
}

test "an undo is refused while its filter is out of service" with scenarios {
  play(() => {
    crew = weekday_team(3)
    number = crew.swap(1, "U", "R")
    crew.take_out_of_service("U", "Cracked")
    expect crew.undo(number) fails e
      and e.message == "U can't go back in slot 1 while it's out of service."
    crew.return_to_service("U")
    crew.undo(number)
    expect crew.wheel() == "UBV"
  })
}

test "an undo is refused while the wheel doesn't have its slot" with scenarios {
  play(() => {
    crew = weekday_team(3)
    number = crew.swap(3, "V", "-")
    crew.resize_wheel(2)
    expect crew.undo(number) fails e
      and e.message == "V can't go back in slot 3, since the wheel no longer has that slot."
    crew.resize_wheel(3)
    crew.undo(number)
    expect crew.wheel() == "UBV"
  })
}

test "a filter that only an undone swap names can't be deleted" with scenarios {
  play(() => {
    crew = weekday_team(3)
    crew.undo(crew.swap(1, "U", "R"))
    expect crew.delete_filter("R") fails e
      and e.message == "A night or a swap names R. Take it out of service instead."
  })
}

test "an undo that's sent again after the server is killed counts once" with scenarios {
  play(() => {
    crew = weekday_team(3)
    _ = crew.swap(1, "U", "R")
    call = Server.swaps.undo(crew.swap(1, "R", "I"))
    same_call = crew.tom.with_header("idempotency-key", "k1")
    same_call.send(call)
    restart()
    same_call.send(call)
    expect crew.wheel() == "RBV" and scenarios.stored_rows("undos").size == 1
  })
}
