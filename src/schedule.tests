import test_tabs { css }
import server/scenarios { wait }
import ./cabinet { seen_filter }
import ./main { play }
import ./team { Team, march, rows, team }

fn standings(crew: Team, day: Int) -> List<Standing> {
  report = crew.bo.send(Server.schedule.night(march(day))) else panic("that night is free")
  report.needs.map(need => need.standing)
}

test "a filter only counts as in place if it stays until that night" with scenarios {
  play(() => {
    crew = team()
    crew.load("BVR")
    crew.book(crew.ann, 2, "BI")
    crew.book(crew.ann, 4, "VU")
    crew.book(crew.bo, 6, "RVU")

    // I takes R's slot on the 2nd, U takes B's on the 4th, and R takes I's on the 6th.
    expect standings(crew, 2) == [:in_slot(1), :due(march(2))]
    expect standings(crew, 6) == [:out_and_back(march(6)), :in_slot(2), :due(march(4))]

    crew.tom.send(Server.cabinet.take_out_of_service(seen_filter(crew, "I"), "Scratched"))
    expect standings(crew, 2) == [:in_slot(1), :out_of_service]
    expect standings(crew, 6) == [:in_slot(3), :in_slot(2), :due(march(4))]

    wait(48h)
    expect standings(crew, 2) == [:night_is_over, :night_is_over]
  })
}

test "the board has the next four nights, and the user's own next one" with scenarios {
  play(() => {
    crew = team()
    crew.ann.send(Server.nights.book(march(1), 7, crew.request("B")))
    crew.bo.send(Server.nights.book(march(20), 2, crew.request("V")))
    for (user, days) in [(copy crew.ann, "2 3 4 5"), (copy crew.bo, "2 3 4 5 20")] {
      upcoming = user.send(Server.schedule.board()).upcoming
      expect upcoming.map(report => "{report.booking.date.day}").join(" ") == days
    }
  })
}

test "a night that the clock brings back after the wheel has shrunk is shown as short of room"
    with scenarios, test_tabs {
  play(() => {
    crew = team()
    crew.book(crew.ann, 1, "BVR")
    wait(23h)
    crew.resize_wheel(2)
    scenarios.move_clock(-10m)
    expect standings(crew, 1) == [:due(march(1)), :due(march(1)), :no_room]
    crew.follow_plan()

    tab = crew.ann.open_tab("/")
    expect tab.texts(css(".needs .status")) == ["In slot 1", "In slot 2", "No room in the wheel"]
    expect tab.is_visible("Too many filters")
    expect tab.is_visible("Tonight needs more filters than the wheel has slots.")
    tab.visit("/plan")
    expect rows(tab) == ["Mon, Mar 1 | B | V | You Lacks R | 0"]
  })
}
