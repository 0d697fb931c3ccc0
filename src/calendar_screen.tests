import test_tabs { css }
import server/scenarios { wait }
import ./helpers/shorthand { march }
import ./helpers/team { team, weekday_team }
import ./main { play }
import ./nights

test "a month shows who has each night, and offers the free ones" with scenarios, test_tabs {
  play(() => {
    crew = team()
    crew.load("B")
    crew.book(crew.ann, 1, "B")
    crew.book(crew.bo, 4, "VR")
    crew.ann.send(Server.nights.book(march(31), 2, crew.request("BI")))
    wait(48h)

    tab = crew.ann.open_tab("/nights")
    expect tab.is_visible("March 2027") and tab.has_text(css("hgroup"), "3 nights booked.")
    expect tab.texts(css(".booked b")) == ["1", "4", "31"]
    expect tab.texts(css(".booked .who")) == ["You", "bo", "You"]
    expect tab.texts(css(".month .glass")) == ["B", "V", "R", "B", "I"]
    expect tab.texts(css("[aria-current=date] b")) == ["3"]

    // Two nights are over, and two of the other 29 are taken.
    expect tab.count(css(".offer")) == 27
    expect tab.texts(css(".nights a")) == ["Wed, Mar 31", "Thu, Apr 1"]
    expect tab.texts(css(".nights .badge")) == ["1 of 2 in place", "1 of 2 in place"]

    // April begins on a Thursday, in the fourth column.
    tab.click("Next month")
    expect tab.count(css(".month > li")) == 30 and tab.texts(css(".booked b")) == ["1"]
    expect tab.attribute(css(".month"), "style") is some(style) and style.contains("column: 4")
    tab.click(css("a[href='/nights/2027-04-02']"))
    expect tab.is_visible("What will you observe?")
  })
}

test "a technician is offered no nights" with scenarios, test_tabs {
  play(() => {
    tab = team().tom.open_tab("/nights")
    expect tab.is_visible("0 nights booked.") and tab.count(css(".offer")) == 0
  })
}

test "the calendar stops at the ends of time" with scenarios, test_tabs {
  play(() => {
    tab = team().ann.open_tab("/nights?month=9999-12-31")
    expect tab.count(css(".month > li")) == 31 and not tab.is_visible("Next month")
    tab.visit("/nights?month=0000-01-01")
    expect tab.count(css(".month > li")) == 31 and not tab.is_visible("Previous month")
  })
}

test "everyone sees the coming days that have no crew" with scenarios, test_tabs {
  play(() => {
    crew = weekday_team(7)
    crew.mark(8, 9, false)
    crew.mark(14, 27, true)
    crew.book(crew.ann, 8, "B")
    for user in [copy crew.ann, copy crew.tom] {
      expect user.open_tab("/nights").texts(css(".month > li:has(.no-crew) b"))
        == ["7", "8", "9", "13", "28"]
    }
  })
}
