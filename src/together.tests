// Several people act at the same moment, in many different orders.
import calls { Edit }
import tasks
import server/scenarios { TestClient }
import ./cabinet
import ./crew_days { Marking }
import ./helpers/server { is_accepted }
import ./helpers/shorthand { march, monday_to_friday }
import ./helpers/team { team }
import ./main { play }
import ./nights
import ./schedule
import ./swaps

test "of two people who swap the same slot at once, one is refused" with scenarios {
  simulate(only: [], () => play(() => {
    crew = team()
    crew.load("BVR")
    crew.book(crew.ann, 1, "I")
    planned = Server.swaps.record_planned(crew.moves()[0])
    other = Server.swaps.record_other(1, crew.id("B"), crew.id("U"), "Flat fields")
    (toms, managers) =
      tasks.all(() => is_accepted(crew.tom, planned), () => is_accepted(crew.manager, other))
    expect toms != managers
    expect crew.wheel() == if toms { "IVR" } else { "UVR" }
  }))
}

test "two people who each make a different swap from the list are both recorded" with scenarios {
  simulate(only: [], () => play(() => {
    crew = team()
    crew.load("BV")
    crew.book(crew.ann, 1, "RI")
    (moves, people) = (crew.moves(), [copy crew.tom, copy crew.manager])
    expect tasks.map_index(2, i => is_accepted(people[i], Server.swaps.record_planned(moves[i])))
      == [true, true]
    expect crew.wheel() == "IVR"
  }))
}

test "of two people who undo a swap at once, one is told that it's already undone" with scenarios {
  simulate(only: [], () => play(() => {
    crew = team()
    crew.load("U")
    (call, people) = (Server.swaps.undo(crew.swap(1, "U", "R")), [copy crew.tom, copy crew.manager])
    answers = tasks.map_index(2, i => {
      people[i].send(call) catch e { return Text(e.message) }
      Text("Undone")
    })

    expect answers.sorted() == ["That swap is already undone.", "Undone"]
    expect crew.wheel() == "U--" and crew.times_handled() == "U1 B0 V0 R0 I0"
  }))
}

type Rival = swaps_the_slot | loads_it_elsewhere | takes_it_out_of_service

test "of an undo and a change that's in its way, one is refused" with scenarios {
  rival = each(Rival.swaps_the_slot, Rival.loads_it_elsewhere, Rival.takes_it_out_of_service)
  simulate(only: [], () => play(() => {
    crew = team()
    crew.load("U")
    undo = Server.swaps.undo(crew.swap(1, "U", "R"))
    (call, wheel) = match rival {
      :swaps_the_slot => (Server.swaps.record_other(1, crew.id("R"), crew.id("I"), "A run"), "I--")
      :loads_it_elsewhere => (Server.swaps.record_other(2, none, crew.id("U"), "A run"), "RU-")
      :takes_it_out_of_service =>
        (Server.cabinet.take_out_of_service(crew.seen_filter("U"), "Cracked"), "R--")
    }

    (was_undone, was_changed) =
      tasks.all(() => is_accepted(crew.tom, undo), () => is_accepted(crew.manager, call))
    expect was_undone != was_changed
    expect crew.wheel() == if was_undone { "U--" } else { wheel }
  }))
}

test "of two runs that overlap, one is booked whole and the other not at all" with scenarios {
  simulate(only: [], () => play(() => {
    crew = team()
    (anns, bos) = tasks.all(
      () => is_accepted(crew.ann, Server.nights.book(march(2), 2, crew.request("B"))),
      () => is_accepted(crew.bo, Server.nights.book(march(3), 2, crew.request("V"))),
    )
    expect anns != bos
    booked = crew.tom.send(Server.schedule.plan()).reports
    expect booked.map(report => "{report.booking.date.day} {report.astronomer}").join(", ")
      == if anns { "2 ann, 3 ann" } else { "3 bo, 4 bo" }
  }))
}

test "a filter that's asked for as it's swapped out either stays or is put back on the list"
    with scenarios {
  simulate(only: [], () => play(() => {
    crew = team()
    crew.load("BVR")
    crew.book(crew.ann, 1, "I")
    swap = Server.swaps.record_planned(crew.moves()[0])
    change = Server.nights.update(march(1), Edit.of(crew.request("I"), crew.request("IB")))
    (was_swapped, was_changed) =
      tasks.all(() => is_accepted(crew.tom, swap), () => is_accepted(crew.ann, change))
    expect was_changed
    expect crew.plan() == if was_swapped { "2:V>B" } else { "2:V>I" }
  }))
}

test "a filter isn't both loaded and taken out of service" with scenarios {
  simulate(only: [], () => play(() => {
    crew = team()
    load = Server.swaps.record_other(1, none, crew.id("B"), "Flat fields")
    retire = Server.cabinet.take_out_of_service(crew.seen_filter("B"), "Cracked")
    (was_loaded, was_retired) =
      tasks.all(() => is_accepted(crew.tom, load), () => is_accepted(crew.manager, retire))
    expect was_loaded != was_retired
  }))
}

test "of two bookings that would overfill a weekend together, one is refused" with scenarios {
  simulate(only: [], () => play(() => {
    crew = team()
    crew.work_on(monday_to_friday)
    (anns, bos) = tasks.all(
      () => is_accepted(crew.ann, Server.nights.book(march(6), 1, crew.request("UB"))),
      () => is_accepted(crew.bo, Server.nights.book(march(7), 1, crew.request("RI"))),
    )
    expect anns != bos
  }))
}

test "a booking and a day off that clash aren't both saved without a warning" with scenarios {
  simulate(only: [], () => play(() => {
    crew = team()
    crew.work_on(monday_to_friday)
    crew.book(crew.ann, 4, "UB")
    day_off = Server.crew_days.mark(none, Marking { first: march(5), last: none, has_crew: false })
    (was_booked, was_marked) = tasks.all(
      () => is_accepted(crew.bo, Server.nights.book(march(6), 1, crew.request("RI"))),
      () => is_accepted(crew.manager, day_off),
    )
    expect was_booked != was_marked
  }))
}
