// Which swaps the server undoes. undo_screen.tests has the Tonight screen's part.
import server/scenarios { anonymous, wait }
import ./helpers/server { restart }
import ./helpers/team { weekday_team }
import ./main { play }
import ./swaps

test "a slot's swaps are undone latest first, and each only once" with scenarios {
  play(() => {
    crew = weekday_team(3)
    (first, second) = (crew.swap(1, "U", "R"), crew.swap(1, "R", "I"))
    expect crew.undo(first) fails e
      and e.message == "Slot 1 has had a later swap, which has to be undone first."
    crew.undo(second)
    expect crew.wheel() == "RBV" and crew.times_handled() == "U2 B1 V1 R1 I0"
    crew.undo(first)
    expect crew.wheel() == "UBV" and crew.times_handled() == "U1 B1 V1 R0 I0"

    // The slot is as the first swap left it, but that one stays undone.
    _ = crew.swap(1, "U", "R")
    expect crew.undo(first) fails e and e.message == "That swap is already undone."
  })
}

test "a swap isn't undone past later ones that leave its slot the same" with scenarios {
  play(() => {
    crew = weekday_team(3)
    first = crew.swap(1, "U", "R")
    _ = (crew.swap(1, "R", "I"), crew.swap(1, "I", "R"))
    expect crew.undo(first) fails e and e.message.starts_with("Slot 1 has had a later swap")
  })
}

test "a swap isn't undone past one for a later night, if the clock is set back" with scenarios {
  play(() => {
    crew = weekday_team(3)
    first = crew.swap(1, "U", "R")
    wait(20h)
    later = (crew.swap(1, "R", "I"), crew.swap(1, "I", "R")).1
    scenarios.move_clock(-10m)
    expect crew.undo(first) fails e and e.message.starts_with("Slot 1 has had a later swap")
    expect crew.undo(later) fails e
      and e.message.starts_with("That swap wasn't recorded for tonight")
  })
}

test "only the day crew undoes a swap, which they can on a day with no crew" with scenarios {
  play(() => {
    crew = weekday_team(6)
    call = Server.swaps.undo(crew.swap(3, "V", "-"))
    expect crew.ann.send(call) fails e and e.message == "Only the day crew can do that."
    expect anonymous().send(call) fails e and e.kind is :signed_out
    crew.tom.send(call)
    expect crew.wheel() == "UBV"
    for number in [0, 5, Int.max_value()] {
      expect crew.undo(number) fails e and e.kind is :not_found
    }
  })
}

test "an undo is refused while its filter is in another slot" with scenarios {
  play(() => {
    crew = weekday_team(3)
    (first, second) = (crew.swap(1, "U", "R"), crew.swap(2, "B", "U"))
    expect crew.undo(first) fails e
      and e.message == "U can't go back in slot 1 while it's in slot 2."
    crew.undo(second)
    crew.undo(first)
    expect crew.wheel() == "UBV"
  })
}

test "an undo is refused while its filter is out of service" with scenarios {
  play(() => {
    crew = weekday_team(3)
    number = crew.swap(1, "U", "R")
    crew.take_out_of_service("U", "Cracked")
    expect crew.undo(number) fails e
      and e.message == "U can't go back in slot 1 while it's out of service."
    crew.return_to_service("U")
    crew.undo(number)
    expect crew.wheel() == "UBV"
  })
}

test "an undo is refused while the wheel doesn't have its slot" with scenarios {
  play(() => {
    crew = weekday_team(3)
    number = crew.swap(3, "V", "-")
    crew.resize_wheel(2)
    expect crew.undo(number) fails e
      and e.message == "V can't go back in slot 3, since the wheel no longer has that slot."
    crew.resize_wheel(3)
    crew.undo(number)
    expect crew.wheel() == "UBV"
  })
}

test "a filter that only an undone swap names can't be deleted" with scenarios {
  play(() => {
    crew = weekday_team(3)
    crew.undo(crew.swap(1, "U", "R"))
    expect crew.delete_filter("R") fails e
      and e.message == "A night or a swap names R. Take it out of service instead."
  })
}

test "an undo that's sent again after the server is killed counts once" with scenarios {
  play(() => {
    crew = weekday_team(3)
    _ = crew.swap(1, "U", "R")
    call = Server.swaps.undo(crew.swap(1, "R", "I"))
    same_call = crew.tom.with_header("idempotency-key", "k1")
    same_call.send(call)
    restart()
    same_call.send(call)
    expect crew.wheel() == "RBV" and scenarios.stored_rows("undos").size == 1
  })
}
