import server/scenarios { anonymous, wait }
import ./helpers/bookings { fits_only_with_fridays_crew }
import ./helpers/server { restart }
import ./helpers/shorthand { march }
import ./helpers/team { Team, team, weekday_team }
import ./main { play }
import ./schedule
import ./state { Weekday }

fn booked(crew: Team, day: Int) -> Booking? {
  crew.tom.send(Server.schedule.night(march(day)))?.booking
}

fn seen(crew: Team, day: Int) -> Seen<Booking> {
  Seen.of(booked(crew, day) else panic("that night is free"))
}

test "a run books each of its nights, or none if one is taken" with scenarios {
  play(() => {
    crew = team()
    crew.ann.send(Server.nights.book(march(4), 2, crew.request("BV")))
    expect crew.bo.send(Server.nights.book(march(2), 3, crew.request("R"))) fails e
      and e.message == "ann already has the night of Mar 4."
    expect [2, 3, 4, 5, 6].filter(day => booked(crew, day) is not none) == [4, 5]
    expect booked(crew, 5)?.request == crew.request("BV")
  })
}

test "only its astronomer edits a night, and a manager can also cancel it" with scenarios {
  play(() => {
    crew = team()
    crew.ann.send(Server.nights.book(march(2), 2, crew.request("BV")))
    change = Server.nights.update(march(2), Edit.of(crew.request("BV"), crew.request("R")))
    for other in [copy crew.bo, copy crew.tom, copy crew.manager] {
      expect other.send(change) fails e and e.message == "That isn't your night."
    }

    for other in [copy crew.bo, copy crew.tom] {
      expect other.send(Server.nights.cancel(seen(crew, 2))) fails e
        and e.message == "That isn't your night."
    }

    expect anonymous().send(change) fails e and e.kind is :signed_out
    _ = crew.ann.send(change)
    expect booked(crew, 2)?.request == crew.request("R")
    crew.ann.send(Server.nights.cancel(seen(crew, 2)))
    crew.manager.send(Server.nights.cancel(seen(crew, 3)))
    expect booked(crew, 2) is none and booked(crew, 3) is none
  })
}

test "a manager's Cancel misses a night that has gone to someone else" with scenarios {
  play(() => {
    crew = team()
    crew.book(crew.ann, 2, "B")
    anns = seen(crew, 2)
    crew.ann.send(Server.nights.cancel(anns))
    crew.book(crew.bo, 2, "B")
    expect crew.manager.send(Server.nights.cancel(anns)) fails e
      and e.message.contains("changed since you saw it")
  })
}

test "a night can be changed past midnight, but not once it's over" with scenarios {
  play(() => {
    crew = team()
    crew.book(crew.ann, 1, "B")
    wait(22h)
    _ = crew.ann.send(Server.nights.update(march(1), Edit.of(crew.request("B"), crew.request("V"))))
    wait(1h)
    too_late = Server.nights.update(march(1), Edit.of(crew.request("V"), crew.request("R")))
    expect crew.ann.send(too_late) fails e
      and e.message == "That night is over, so it can't be changed."
    expect crew.manager.send(Server.nights.cancel(seen(crew, 1))) fails e and e.kind is :forbidden
    expect crew.book(crew.bo, 1, "B") fails e and e.message == "The night of Mar 1 is over."
  })
}

test "a booking is refused in plain words" with scenarios {
  play(() => {
    crew = team()
    expect crew.book(crew.tom, 2, "B") fails e
      and e.message == "Only an astronomer can book a night."
    expect crew.book(crew.ann, 2, "UBVR") fails e and e.message == "The wheel only holds 3 filters."

    made_up = Request { program: "Cepheids", filters: ["made-up"] }
    expect crew.ann.send(Server.nights.book(march(2), 1, made_up)) fails e
      and e.message == "One of those filters has been removed from the cabinet."

    for text in ["2029-02-28", "9999-12-31"] {
      date = time.Date.parse(text) else panic("that's a date")
      expect crew.ann.send(Server.nights.book(date, 2, crew.request("B"))) fails e
        and e.message == "Nights can only be booked two years ahead."
    }
  })
}

test "the wheel can't be made too small for a coming night" with scenarios {
  play(() => {
    crew = team()
    crew.book(crew.ann, 1, "BVR")
    expect crew.resize_wheel(2) fails e
      and e.message == "The night of Mar 1 needs more slots than that."
    wait(24h)
    crew.resize_wheel(2)
  })
}

test "a choice that names a filter twice is refused, and not counted as two swaps" with scenarios {
  play(() => {
    crew = team()
    (path, b) = ("/_calls/nights/added_swaps", crew.id("B"))
    expect crew.ann.post(path, "\{\"date\":\"2027-03-02\",\"filters\":[\"{b}\"]}").body == "1"
    twice = crew.ann.post(path, "\{\"date\":\"2027-03-02\",\"filters\":[\"{b}\",\"{b}\"]}")
    expect twice.status() == 400 and twice.contains("Choose each filter only once.")
  })
}

test "the swaps aren't counted for a filter that isn't the cabinet's" with scenarios {
  play(() => {
    crew = team()
    expect crew.ann.send(Server.nights.added_swaps(march(2), [crew.id("B"), "made-up"])) fails e
      and e.message == "One of those filters has been removed from the cabinet."
  })
}

test "a form that was left open is still answered once its night is over" with scenarios {
  play(() => {
    crew = weekday_team(6)
    ids = crew.request("R").filters
    expect crew.ann.send(Server.nights.added_swaps(march(5), ids)) == 1
    expect crew.ann.send(Server.nights.missed_filters(march(5), ids, 1)) == []
  })
}

// ## Stretches

fn too_many(first: Int, last: Int) -> Text {
  "The nights of Mar {first} to Mar {last} would need 4 filters with no crew in between, and the wheel only holds 3. A manager can add a crew day."
}

test "no booking, edit or smaller wheel overfills a weekend, until it's given a crew day"
    with scenarios {
  play(() => {
    crew = weekday_team(1, "UB")
    crew.book(crew.ann, 6, "BR")
    crew.book(crew.ann, 7, "I")
    expect crew.book(crew.bo, 5, "V") fails e and e.message == too_many(5, 7)
    expect crew.bo.send(Server.nights.book(march(4), 2, crew.request("V"))) fails e
      and e.message == too_many(5, 7)
    expect booked(crew, 4) is none

    expect crew.change(crew.ann, 7, crew.request("IU")) fails e and e.message == too_many(5, 7)
    crew.change(crew.ann, 7, crew.request("U"))
    expect crew.resize_wheel(2) fails e
      and e.message
        == "The nights of Mar 5 to Mar 7 need more slots than that, with no crew in between."

    crew.mark(7, 7, true)
    crew.book(crew.bo, 5, "V")
  })
}

test "a stretch that doesn't fit is only refused a new filter" with scenarios {
  play(() => {
    crew = fits_only_with_fridays_crew()
    crew.mark(5, 5, false)
    expect crew.book(crew.bo, 7, "U") fails e and e.message.contains("Mar 4 to Mar 7 would need 5")
    expect crew.change(crew.ann, 6, crew.request("UV")) fails e and e.message == too_many(4, 7)
    crew.book(crew.bo, 7, "B")
    crew.book(crew.bo, 8, "U")
    crew.change(crew.ann, 6, Request { ..crew.request("IV"), program: "Quasars" })
    crew.edit_settings(it => it.name = "The Clark")
    expect crew.standings(6) == [:no_room, :in_slot(3)]
  })
}

test "a stretch counts filters that are out of service, but not nights that are over"
    with scenarios {
  play(() => {
    crew = weekday_team(5)
    crew.book(crew.ann, 5, "U")
    crew.book(crew.ann, 6, "BR")
    crew.take_out_of_service("R", "Scratched")
    expect crew.book(crew.bo, 7, "V") fails e and e.message == too_many(5, 7)
    wait(24h)
    expect crew.book(crew.bo, 7, "UV") fails e and e.message == too_many(6, 7)
    crew.book(crew.bo, 7, "V")
  })
}

test "a week off joins the stretch before it, however the weekdays are set" with scenarios {
  play(() => {
    crew = weekday_team(1)
    crew.mark(8, 12, false)
    crew.book(crew.ann, 9, "UBV")
    expect crew.book(crew.bo, 14, "R") fails e and e.message == too_many(5, 14)
    crew.work_on(Weekday.all)
    restart()
    expect crew.book(crew.bo, 12, "R") fails e and e.message == too_many(7, 12)
    for day in [6, 13] { crew.book(crew.bo, day, "R") }
  })
}
