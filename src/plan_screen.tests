import test_tabs { css }
import server/scenarios { wait }
import ./helpers/bookings { fits_only_with_fridays_crew, friday_loads_for_the_weekend }
import ./helpers/screens { rows }
import ./helpers/team { team, weekday_team }
import ./main { play }
import ./swaps

test "the plan shows what each slot will hold on each night" with scenarios, test_tabs {
  play(() => {
    crew = team()
    tab = crew.ann.open_tab("/plan")
    expect tab.is_visible("No coming night has been booked.")

    crew.load("B")
    crew.take_out_of_service("U", "Cracked")
    crew.book(crew.ann, 1, "BV")
    crew.book(crew.bo, 2, "RI")
    crew.book(crew.bo, 4, "BU")
    crew.book(crew.ann, 5, "VI")
    crew.book(crew.ann, 6, "V")
    tab.reload()
    expect rows(tab) == [
      "Mon, Mar 1 | B | V goes in | Empty | You | 1",
      "Tue, Mar 2 | B unused | I goes in | R goes in | bo | 2",
      "Thu, Mar 4 | B | I unused | R unused | bo Lacks U | 0",
      "Fri, Mar 5 | V goes in | I | R unused | You | 1",
      "Sat, Mar 6 | V | I unused | R unused | You | 0",
    ]
    expect tab.texts(css(".stats dd")) == ["5", "4", "2", "1"]
    expect tab.count(css(".crew-summary")) == 0
  })
}

test "a swap is shown on its own afternoon, even if that night is free" with scenarios, test_tabs {
  play(() => {
    crew = weekday_team(3, "UB")
    crew.book(crew.ann, 7, "R")
    crew.book(crew.ann, 4, "U")
    crew.book(crew.bo, 13, "B")
    tab = crew.ann.open_tab("/plan")
    expect rows(tab) == [
      "Thu, Mar 4 | U | B unused | Empty | You | 0",
      "Fri, Mar 5 | U unused | B unused | R goes in for Sun, Mar 7 | Not booked | 1",
      "Sun, Mar 7 | U unused | B unused | R | You | No crew",
      "Sat, Mar 13 | U unused | B | R unused | bo | No crew",
    ]
    expect tab.texts(css(".stats dd")) == ["3", "1", "3", "0"]
  })
}

test "a night that there's no room or no crew for counts as short" with scenarios, test_tabs {
  lacks_room = each(true, false)
  play(() => {
    crew = if lacks_room { fits_only_with_fridays_crew() } else { friday_loads_for_the_weekend() }
    if lacks_room {
      crew.mark(5, 5, false)
    } else {
      crew.tom.send(Server.swaps.record_planned(crew.moves()[0]))
      wait(24h)
    }

    tab = crew.ann.open_tab("/plan")
    expect tab.texts(css(".plan .danger")) == ["Lacks I"] and tab.texts(css(".stats dd"))[3] == "1"
  })
}

test "there's a clear space between an astronomer's name and what the night lacks"
    with scenarios, test_tabs {
  set_time_limit(2m)
  play(() => {
    crew = fits_only_with_fridays_crew()
    crew.mark(5, 5, false)
    tab = crew.bo.open_tab("/plan")
    for width in [1280, 390] {
      tab.resize(width, 800)
      name = tab.bounding_box(css("tr:has(.danger) .astronomer"))
      label = tab.bounding_box(css(".plan .badge", text: "Lacks I"))
      expect label.x - (name.x + name.width) >= 8.0
    }
  })
}

test "everyone sees which days have no crew, though none is booked" with scenarios, test_tabs {
  play(() => {
    crew = weekday_team(1)
    crew.mark(8, 12, false)
    crew.mark(14, 14, true)
    for user in [copy crew.ann, copy crew.tom] {
      expect user.open_tab("/plan").texts(css(".crew-summary li")) == [
        "No crew: Saturdays, Sundays",
        "No crew: Mon, Mar 8 to Fri, Mar 12",
        "Has a crew: Sun, Mar 14",
      ]
    }
  })
}
