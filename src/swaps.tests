import calls { Edit }
import server/scenarios { anonymous, wait }
import ./helpers/server { restart }
import ./helpers/shorthand { march }
import ./helpers/team { team }
import ./main { play }
import ./nights

test "each afternoon's list looks ahead, and following it readies the wheel" with scenarios {
  play(() => {
    crew = team()
    for day, filters in ["BV", "RI", "B", "UV"] { crew.book(crew.ann, day + 1, filters) }

    // On the 2nd, B is needed before V. On the 4th, nothing in the wheel is needed again.
    for (plan, wheel) in [
      ("1:->B 2:->V", "BV-"), ("3:->R 2:V>I", "BIR"), ("", "BIR"), ("1:B>U 2:I>V", "UVR"),
    ] {
      expect crew.plan() == plan
      crew.follow_plan()
      expect crew.wheel() == wheel and crew.plan() == ""
      wait(24h)
    }
  })
}

test "nothing is swapped for a night that isn't tonight" with scenarios {
  play(() => {
    crew = team()
    crew.book(crew.ann, 1, "B")
    crew.book(crew.ann, 3, "V")
    wait(24h)
    expect crew.plan() == ""
  })
}

test "a swap is refused if the slot no longer holds what the technician saw" with scenarios {
  play(() => {
    crew = team()
    crew.load("BVR")
    crew.book(crew.ann, 1, "I")
    move = copy crew.moves()[0]
    crew.manager.send(Server.swaps.record_other(1, crew.id("B"), crew.id("U"), "A test"))
    refusal = "Slot 1 has changed since you saw it, and now holds U. Your swap wasn't recorded."
    expect crew.tom.send(Server.swaps.record_planned(move)) fails e and e.message == refusal
    for seen in [some(crew.id("B")), none] {
      expect crew.tom.send(Server.swaps.record_other(1, seen, crew.id("I"), "Why not")) fails e
        and e.message == refusal
    }

    expect crew.wheel() == "UVR"
  })
}

test "a list that's out of date can't take out a filter that tonight now needs" with scenarios {
  play(() => {
    crew = team()
    crew.load("BVR")
    crew.book(crew.ann, 1, "I")
    move = copy crew.moves()[0]
    _ = crew.ann.send(
      Server.nights.update(march(1), Edit.of(crew.request("I"), crew.request("IB")))
    )
    expect crew.tom.send(Server.swaps.record_planned(move)) fails e
      and e.message.starts_with("Tonight needs B now, so it should stay in.")
    expect crew.plan() == "2:V>I"
  })
}

test "yesterday's list is refused" with scenarios {
  play(() => {
    crew = team()
    crew.book(crew.ann, 1, "I")
    move = copy crew.moves()[0]
    wait(24h)
    expect crew.tom.send(Server.swaps.record_planned(move)) fails e
      and e.message.starts_with("The plan has changed since you saw it.")
  })
}

test "a swap off the plan has to be one that could have happened" with scenarios {
  play(() => {
    crew = team()
    crew.load("B")
    cases: List<(Int, FilterId?, Text)> = [
      (2, crew.id("B"), "B is already in slot 1."),
      (2, none, "Choose a filter to load."),
      (2, "made-up", "That filter has been removed from the cabinet."),
      (0, crew.id("V"), "The wheel has no slot 0."),
      (4, crew.id("V"), "The wheel has no slot 4."),
    ]

    for (slot, load, refusal) in cases {
      expect crew.tom.send(Server.swaps.record_other(slot, none, load, "Why not")) fails e
        and e.message == refusal
    }
  })
}

test "only the day crew records swaps" with scenarios {
  play(() => {
    crew = team()
    crew.book(crew.ann, 1, "B")
    planned = Server.swaps.record_planned(crew.moves()[0])
    other = Server.swaps.record_other(1, none, crew.id("B"), "It's my night")
    for call in [planned, other] {
      expect crew.ann.send(call) fails e and e.message == "Only the day crew can do that."
      expect anonymous().send(call) fails e and e.kind is :signed_out
    }
  })
}

test "a swap that's sent again after the server is killed counts once" with scenarios {
  play(() => {
    crew = team()
    crew.book(crew.ann, 1, "BV")
    (same_call, move) = (crew.tom.with_header("idempotency-key", "k1"), copy crew.moves()[0])
    same_call.send(Server.swaps.record_planned(move))
    restart()
    same_call.send(Server.swaps.record_planned(move))
    expect crew.wheel() == "B--" and scenarios.stored_rows("swaps").size == 1
  })
}

test "the wheel can't lose a slot that has a filter in it" with scenarios {
  play(() => {
    crew = team()
    crew.load("BV")
    crew.resize_wheel(2)
    expect crew.resize_wheel(1) fails e and e.message == "Slot 2 has to be emptied first."
  })
}
