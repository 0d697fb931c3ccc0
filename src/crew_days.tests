import server/scenarios { wait }
import ./helpers/bookings { fits_only_with_fridays_crew }
import ./helpers/server { restart }
import ./helpers/shorthand { march, monday_to_friday }
import ./helpers/team { Team, team, weekday_team }
import ./main { play }
import ./schedule
import ./state { Weekday }

fn marks(crew: Team) -> Text {
  marked = crew.ann.send(Server.crew_days.list()).marked
  marked.map(run => "{run.first.day}-{run.last.day} {run.has_crew}").join(", ")
}

test "every weekday has a crew until a manager chooses, and the choice is kept" with scenarios {
  play(() => {
    crew = team()
    expect crew.ann.send(Server.crew_days.list()).weekdays == Weekday.all
    crew.work_on(monday_to_friday)
    crew.mark(8, 12, false)
    restart()
    expect crew.tom.send(Server.crew_days.list()).weekdays == monday_to_friday
    expect marks(crew) == "8-12 false"
  })
}

test "marks replace each other, are cleared, and aren't listed once they're over" with scenarios {
  play(() => {
    crew = team()
    crew.mark(1, 9, false)
    crew.mark(4, 4, true)
    crew.mark(7, 7, none)
    expect marks(crew) == "1-3 false, 4-4 true, 5-6 false, 8-9 false"
    wait(24h)
    expect marks(crew) == "2-3 false, 4-4 true, 5-6 false, 8-9 false"
  })
}

// Counts the days from tonight's.
fn marking(first: Int, last: Int, has_crew: Bool?) -> Marking {
  Marking {
    first: march(1).plus_days(first) else panic("that's a date"),
    last: march(1).plus_days(last),
    has_crew,
  }
}

test "up to 31 dates are marked at once, from tonight's to 730 days ahead" with scenarios {
  play(() => {
    crew = team()
    for has_crew in [some(true), some(false), none] {
      for (first, last) in [(-1, -1), (-1, 0), (730, 731), (731, 731)] {
        expect crew.send_marking(marking(first, last, has_crew)) fails e
          and e.message == "Choose a date from tonight's to 730 days ahead."
      }

      expect crew.send_marking(marking(3, 2, has_crew)) fails e
        and e.message == "That's before the first date."
    }

    expect crew.manager.send(Server.crew_days.mark(none, marking(0, 31, false))) fails e
      and e.message == "Mark up to 31 dates at once."
    expect marks(crew) == ""

    crew.send_marking(marking(0, 30, false))
    crew.send_marking(Marking { ..marking(730, 730, true), last: none })
    expect marks(crew) == "1-31 false, 28-28 true"
    crew.send_marking(marking(0, 730, none))
    expect marks(crew) == ""
  })
}

test "a week with no crew day is refused" with scenarios {
  play(() => {
    manager = team().manager
    reply = manager.post("/_calls/crew_days/set_weekdays", `{"change":{"was":["monday"],"now":[]}}`)
    expect reply.status() == 400 and reply.contains("Choose at least one day.")
  })
}

test "only a manager changes the crew days" with scenarios {
  play(() => {
    crew = team()
    change = Edit.of(crew.ann.send(Server.crew_days.list()).weekdays, monday_to_friday)
    for user in [copy crew.ann, copy crew.tom] {
      expect user.send(Server.crew_days.set_weekdays(none, change)) fails e and e.kind is :forbidden
      expect user.send(Server.crew_days.mark(none, marking(1, 1, false))) fails e
        and e.kind is :forbidden
    }
  })
}

// ## What a change costs

fn friday(has_crew: Bool?) -> Marking { Marking { first: march(5), last: none, has_crew } }

fn warning_for(crew: Team, marking: Marking) -> Warning {
  crew.manager.send(Server.crew_days.warning_for_marking(marking))
}

fn is_unconfirmed(error: calls.CallError) -> Bool {
  error.message.contains("you haven't been shown")
}

test "a change that costs no night a filter needs no confirming" with scenarios {
  play(() => {
    crew = weekday_team(3, "UB")
    crew.book(crew.ann, 7, "R")
    expect warning_for(crew, friday(false)).losses == []
    crew.manager.send(Server.crew_days.mark(none, friday(false)))
    expect crew.standings(7) == [:due(march(4))]
  })
}

test "taking Friday's crew away is confirmed first, and so is giving it back" with scenarios {
  play(() => {
    crew = fits_only_with_fridays_crew()
    expect warning_for(crew, friday(false)).losses == [Loss { date: march(6), filters: ["I"] }]
    expect crew.manager.send(Server.crew_days.mark(none, friday(false))) fails e
      and is_unconfirmed(e)
    expect marks(crew) == "" and crew.standings(6) == [:due(march(5)), :in_slot(3)]

    crew.send_marking(friday(false))
    expect crew.words(crew.ann.send(Server.schedule.night(march(4)))?.chores else []) == "1:U>R"
    expect crew.standings(6) == [:no_room, :in_slot(3)]

    // Saturday is short already, so it isn't named again.
    crew.book(crew.bo, 7, "B")
    expect warning_for(crew, marking(20, 20, false)).losses == []
    expect warning_for(crew, friday(none)).losses == [Loss { date: march(7), filters: ["B"] }]
    crew.send_marking(friday(none))
    expect crew.standings(6) == [:due(march(5)), :in_slot(3)]
  })
}

test "a confirmation doesn't cover a loss that has come up since" with scenarios {
  play(() => {
    crew = fits_only_with_fridays_crew()
    thursdays: Weekdays = [:thursday]
    change = Edit.of(monday_to_friday, thursdays)
    shown = crew.manager.send(Server.crew_days.warning_for_weekdays(thursdays))
    expect shown.losses == [Loss { date: march(6), filters: ["I"] }]
    crew.book(crew.bo, 8, "UI")
    expect crew.manager.send(Server.crew_days.set_weekdays(shown.digest, change)) fails e
      and is_unconfirmed(e)
    expect crew.manager.send(Server.crew_days.warning_for_weekdays(thursdays)).losses[1]
      == Loss { date: march(8), filters: ["U", "I"] }

    crew.cancel(8)
    expect crew.manager.send(Server.crew_days.set_weekdays(shown.digest, change)) == thursdays
  })
}

test "taking today's crew away costs the filters that it hasn't loaded yet" with scenarios {
  play(() => {
    crew = weekday_team(5)
    crew.book(crew.ann, 5, "BR")
    expect warning_for(crew, friday(false)).losses == [Loss { date: march(5), filters: ["R"] }]
    crew.follow_plan()
    expect warning_for(crew, friday(false)).losses == []
  })
}
