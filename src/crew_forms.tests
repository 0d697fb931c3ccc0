import test_tabs { BrowserTab, css }
import server/scenarios { wait }
import ./crew_days
import ./helpers/bookings { fits_only_with_fridays_crew }
import ./helpers/screens { wait_for_refresh }
import ./helpers/shorthand { march, monday_to_friday }
import ./helpers/team { team, weekday_team }
import ./main { play }
import ./state { Weekday }

fn mark(tab: BrowserTab, first: Str, last: Str, choice: Str) {
  tab.type("First date", first)
  tab.type("Last date, if several", last)
  tab.type("Mark as", choice)
  tab.click("Save the mark")
}

fn marks(tab: BrowserTab) -> List<Text> { tab.texts(css(".marks li > div")) }

test "a manager gives the crew its weekends, but not the whole week" with scenarios, test_tabs {
  play(() => {
    crew = team()
    tab = crew.manager.open_tab("/settings")
    for day in ["Saturday", "Sunday"] { tab.click(day) }
    tab.click("Save the weekdays")
    expect crew.ann.send(Server.crew_days.list()).weekdays == monday_to_friday

    for day in ["Monday", "Tuesday", "Wednesday", "Thursday", "Friday"] { tab.click(day) }
    tab.click("Save the weekdays")
    expect tab.is_visible("Choose at least one day.")
    expect crew.ann.send(Server.crew_days.list()).weekdays == monday_to_friday
  })
}

test "a manager marks dates and clears them, and is told what's wrong" with scenarios, test_tabs {
  play(() => {
    tab = weekday_team(1).manager.open_tab("/settings")
    mark(tab, "2027-03-08", "2027-03-12", "No crew")
    mark(tab, "2027-03-14", "", "Has a crew")
    mark(tab, "2027-03-12", "", "Unmarked, so the weekday decides")
    expect marks(tab) == ["Mon, Mar 8 to Thu, Mar 11 No crew", "Sun, Mar 14 Has a crew"]
    tab.click("Clear Mon, Mar 8 to Thu, Mar 11")

    mark(tab, "2027-03-01", "2027-04-01", "No crew")
    expect tab.is_visible("Mark up to 31 dates at once.")
    mark(tab, "2027-02-28", "", "No crew")
    expect tab.count(css(".field-error")) == 1
    expect marks(tab) == ["Sun, Mar 14 Has a crew"]
  })
}

test "a manager is shown what a mark would cost, and can back out" with scenarios, test_tabs {
  play(() => {
    crew = fits_only_with_fridays_crew()
    tab = crew.manager.open_tab("/settings")
    mark(tab, "2027-03-05", "", "No crew")
    expect tab.is_visible("Sat, Mar 6 would lose I.")
    tab.click("Keep them")
    expect marks(tab) == [] and crew.standings(6) == [:due(march(5)), :in_slot(3)]

    tab.click("Save the mark")
    tab.click("Change the crew days")
    expect crew.ann.open_tab("/nights/2027-03-06").texts(css(".needs .status"))
      == ["No room in the wheel", "In slot 3"]

    crew.book(crew.bo, 7, "B")
    tab.click("Clear Fri, Mar 5")
    expect tab.is_visible("Sun, Mar 7 would lose B.")
    tab.click("Change the crew days")
    expect marks(tab) == [] and crew.standings(6) == [:due(march(5)), :in_slot(3)]
  })
}

test "a manager is asked again if a booking comes in while they're deciding"
    with scenarios, test_tabs {
  play(() => {
    crew = fits_only_with_fridays_crew()
    tab = crew.manager.open_tab("/settings")
    for day in ["Friday", "Monday"] { tab.click(day) }
    tab.click("Save the weekdays")
    expect tab.is_visible("Leave 1 night short of a filter?")
    crew.book(crew.bo, 8, "UI")
    wait_for_refresh()
    tab.click("Change the crew days")
    expect tab.has_text(css("main"), "you haven't been shown")
    expect crew.ann.send(Server.crew_days.list()).weekdays == monday_to_friday

    tab.click("Save the weekdays")
    expect tab.has_text(css("dialog[open]"), "Mon, Mar 8 would lose U, I.")
    tab.click("Change the crew days")
    expect crew.ann.send(Server.crew_days.list()).weekdays
      == [Weekday.tuesday, :wednesday, :thursday]
  })
}

// ## Filters that are out of service

fn question(tab: BrowserTab) -> List<Text> { tab.texts(css("dialog[open] :is(h2, p)")) }

test "a manager is asked about a loss that only comes once a filter is back in service"
    with scenarios, test_tabs {
  play(() => {
    crew = fits_only_with_fridays_crew()
    crew.take_out_of_service("R", "Dusty")
    tab = crew.manager.open_tab("/settings")
    mark(tab, "2027-03-05", "", "No crew")
    expect question(tab) == [
      "Leave 1 night short of a filter?",
      "Sat, Mar 6 would lose I once filters are back in service.",
    ]
    tab.click("Keep them")
    expect marks(tab) == [] and crew.standings(6) == [:due(march(5)), :in_slot(3)]

    tab.click("Save the mark")
    tab.click("Change the crew days")
    saturday = crew.ann.open_tab("/nights/2027-03-06")
    expect saturday.texts(css(".needs .status")) == ["Goes in Thu, Mar 4", "In slot 3"]
    crew.return_to_service("R")
    saturday.reload()
    expect saturday.texts(css(".needs .status")) == ["No room in the wheel", "In slot 3"]
  })
}

test "each loss is given once, and only one that waits for a filter mentions service"
    with scenarios, test_tabs {
  play(() => {
    crew = fits_only_with_fridays_crew()
    tab = crew.manager.open_tab("/settings")
    mark(tab, "2027-03-05", "", "No crew")
    expect question(tab) == ["Leave 1 night short of a filter?", "Sat, Mar 6 would lose I."]
    tab.click("Keep them")

    crew.mark(6, 6, true)
    crew.change(crew.ann, 6, crew.request("IVU"))
    crew.take_out_of_service("R", "Dusty")
    mark(tab, "2027-03-05", "2027-03-06", "No crew")
    expect question(tab) == [
      "Leave 1 night short of a filter?",
      "Sat, Mar 6 would lose I. Sat, Mar 6 would lose U once filters are back in service.",
    ]
  })
}

test "the losses are given by date, whichever kind each is" with scenarios, test_tabs {
  play(() => {
    crew = fits_only_with_fridays_crew()
    for (day, filters) in [(9, "UBI"), (10, "V")] { crew.book(crew.ann, day, filters) }
    crew.take_out_of_service("R", "Dusty")
    tab = crew.manager.open_tab("/settings")
    for day in ["Wednesday", "Friday"] { tab.click(day) }
    tab.click("Save the weekdays")
    expect question(tab) == [
      "Leave 2 nights short of a filter?",
      "Sat, Mar 6 would lose I once filters are back in service. Wed, Mar 10 would lose V.",
    ]
  })
}

test "a filter that's out of service brings no question if nothing would be lost"
    with scenarios, test_tabs {
  play(() => {
    crew = fits_only_with_fridays_crew()
    crew.change(crew.ann, 6, crew.request("V"))
    crew.take_out_of_service("R", "Dusty")
    tab = crew.manager.open_tab("/settings")
    mark(tab, "2027-03-05", "", "No crew")
    expect question(tab) == [] and marks(tab) == ["Fri, Mar 5 No crew"]
  })
}

test "a manager is asked again if the filter comes back while they're deciding"
    with scenarios, test_tabs {
  play(() => {
    crew = fits_only_with_fridays_crew()
    crew.take_out_of_service("R", "Dusty")
    tab = crew.manager.open_tab("/settings")
    tab.click("Friday")
    tab.click("Save the weekdays")
    expect tab.is_visible("Sat, Mar 6 would lose I once filters are back in service.")
    crew.return_to_service("R")
    tab.click("Change the crew days")
    expect tab.has_text(css("main"), "you haven't been shown")
    expect crew.ann.send(Server.crew_days.list()).weekdays == monday_to_friday
    tab.click("Save the weekdays")
    expect tab.is_visible("Sat, Mar 6 would lose I.")
  })
}
