import test_tabs { css }
import server/scenarios { wait }
import ./helpers/bookings { friday_loads_for_the_weekend, overfull_stretch }
import ./helpers/screens { rows }
import ./helpers/shorthand { march }
import ./helpers/team { team, weekday_team }
import ./main { play }
import ./state { Weekday }
import ./swaps

test "a filter only counts as in place if it stays until that night" with scenarios {
  play(() => {
    crew = team()
    crew.load("BVR")
    crew.book(crew.ann, 2, "BI")
    crew.book(crew.ann, 4, "VU")
    crew.book(crew.bo, 6, "RVU")

    // I takes R's slot on the 2nd, U takes B's on the 4th, and R takes I's on the 6th.
    expect crew.standings(2) == [:in_slot(1), :due(march(2))]
    expect crew.standings(6) == [:out_and_back(march(6)), :in_slot(2), :due(march(4))]

    crew.take_out_of_service("I", "Scratched")
    expect crew.standings(2) == [:in_slot(1), :out_of_service]
    expect crew.standings(6) == [:in_slot(3), :in_slot(2), :due(march(4))]

    wait(48h)
    expect crew.standings(2) == [:night_is_over, :night_is_over]
  })
}

test "the board has the next four nights, and the user's own next one" with scenarios {
  play(() => {
    crew = team()
    crew.ann.send(Server.nights.book(march(1), 7, crew.request("B")))
    crew.bo.send(Server.nights.book(march(20), 2, crew.request("V")))
    for (user, days) in [(copy crew.ann, "2 3 4 5"), (copy crew.bo, "2 3 4 5 20")] {
      upcoming = user.send(Server.schedule.board()).upcoming
      expect upcoming.map(report => "{report.booking.date.day}").join(" ") == days
    }
  })
}

test "a night that the clock brings back after the wheel has shrunk is shown as short of room"
    with scenarios, test_tabs {
  play(() => {
    crew = team()
    crew.book(crew.ann, 1, "BVR")
    wait(23h)
    crew.resize_wheel(2)
    scenarios.move_clock(-10m)
    expect crew.standings(1) == [:due(march(1)), :due(march(1)), :no_room]
    crew.follow_plan()

    tab = crew.ann.open_tab("/")
    expect tab.texts(css(".needs .status")) == ["In slot 1", "In slot 2", "No room in the wheel"]
    expect tab.texts(css(".night .badge")) == ["Short of a filter"]
    expect tab.is_visible("Tonight needs more filters than the wheel has slots.")
    tab.visit("/plan")
    expect rows(tab) == ["Mon, Mar 1 | B | V | You Lacks R | 0"]
  })
}

// ## Days with no crew

test "Friday's list loads for the weekend" with scenarios {
  play(() => {
    crew = friday_loads_for_the_weekend()
    expect crew.plan() == "3:V>R 1:U>I"
    chores = crew.tom.send(Server.schedule.board()).chores
    expect chores.map(chore => chore.later_night?.day) == [some(6), some(7)]
    expect crew.standings(7) == [:due(march(5)), :due(march(5))]
    expect crew.standings(8) == [:out_and_back(march(8))]
    crew.follow_plan()
    expect crew.standings(6) == [:in_slot(3)] and crew.standings(7) == [:in_slot(3), :in_slot(1)]
  })
}

test "with a crew on every day, each filter goes in on its own" with scenarios {
  play(() => {
    crew = friday_loads_for_the_weekend()
    crew.work_on(Weekday.all)
    reports = crew.ann.send(Server.schedule.plan()).reports
    expect reports.map(report => crew.words(report.chores)) == ["", "2:B>R", "3:V>I", ""]
  })
}

test "a crew day whose night is free loads for the nights after it" with scenarios {
  play(() => {
    crew = weekday_team(3, "U")
    crew.tom.send(Server.swaps.record_other(3, none, crew.id("V"), "Setting up"))
    crew.book(crew.ann, 7, "R")
    expect crew.standings(7) == [:due(march(5))] and crew.plan() == ""
    crew.mark(5, 5, false)
    expect crew.standings(7) == [:due(march(4))]
    crew.mark(5, 5, none)

    wait(48h)
    expect crew.plan() == "2:->R"
    crew.follow_plan()
    expect crew.standings(7) == [:in_slot(2)]
  })
}

test "a stretch that doesn't fit serves its earlier nights, in whatever order it's recorded"
    with scenarios {
  play(() => {
    crew = overfull_stretch()
    expect crew.plan() == "1:U>R 3:V>I" and crew.standings(7) == [:no_room]
    crew.tom.send(Server.swaps.record_planned(crew.moves()[1]))
    expect crew.plan() == "1:U>R"
    crew.follow_plan()
    expect crew.plan() == "" and crew.standings(7) == [:no_room]
  })
}

test "a filter that's out of service leaves room for a later night's" with scenarios {
  play(() => {
    crew = overfull_stretch()
    crew.take_out_of_service("R", "Scratched")
    expect crew.plan() == "1:U>I" and crew.standings(7) == [:in_slot(3)]
  })
}

test "a swap that Friday left undone can only be recorded off the plan on Saturday" with scenarios {
  play(() => {
    crew = friday_loads_for_the_weekend()
    fridays = crew.moves()
    crew.tom.send(Server.swaps.record_planned(fridays[0]))
    wait(24h)
    expect crew.plan() == "" and crew.standings(7) == [:in_slot(3), :no_crew]
    expect crew.tom.send(Server.swaps.record_planned(fridays[1])) fails e
      and e.message.starts_with("There's no crew today")
    crew.tom.send(Server.swaps.record_other(1, crew.id("U"), crew.id("I"), "Came in anyway"))
    expect crew.standings(7) == [:in_slot(3), :in_slot(1)]
  })
}

test "a crew that's added on Sunday loads what Friday left undone" with scenarios {
  play(() => {
    crew = friday_loads_for_the_weekend()
    crew.tom.send(Server.swaps.record_planned(crew.moves()[0]))
    wait(24h)
    crew.mark(7, 7, true)
    expect crew.standings(7) == [:in_slot(3), :due(march(7))]
    wait(24h)
    expect crew.plan() == "2:B>I"
  })
}
