import calls { Edit }
import test_tabs { BrowserTab, css }
import server/scenarios { wait }
import ./helpers/bookings { fits_only_with_fridays_crew }
import ./helpers/screens { wait_for_refresh }
import ./helpers/shorthand { march }
import ./helpers/team { Team, team, weekday_team }
import ./main { play }
import ./nights
import ./schedule
import ./state { Weekday }

fn choose(tab: BrowserTab, filter: Str) {
  tab.type("Filters", filter)
  tab.click(css("[role=option] .glass", text: filter))
}

test "an astronomer books a run, and sees what will be swapped for it" with scenarios, test_tabs {
  play(() => {
    crew = team()
    crew.load("BVR")
    crew.book(crew.bo, 2, "BU")
    crew.book(crew.bo, 9, "B")
    tab = crew.ann.open_tab("/nights/2027-03-04")
    expect tab.has_text(css("main hgroup"), "In 3 nights")
    tab.type("What will you observe?", "Quasars")
    for filter in ["V", "R", "I"] { choose(tab, filter) }
    tab.type("Nights in a row", "2")
    tab.click("Book")

    // U takes V's slot on the 2nd, since V and R are needed equally soon and V's is the lower.
    expect tab.texts(css(".needs .status"))
      == ["Out, then back Thu, Mar 4", "In slot 3", "Goes in Thu, Mar 4"]
    expect tab.texts(css(".chores p")) == ["Remove U", "Load V", "Remove B", "Load I"]
    expect tab.is_visible("No later night needs it")
      and tab.is_visible("Not needed until Tue, Mar 9")
    expect tab.name_of(css(".wheel")) == "The wheel, with slot 1: I, slot 2: V, slot 3: R"
    tab.visit("/nights/2027-03-05")
    expect tab.is_visible("Quasars") and tab.is_visible("There are none.")
  })
}

test "the booking form says what's wrong, and keeps what was typed" with scenarios, test_tabs {
  play(() => {
    crew = team()
    crew.book(crew.bo, 5, "B")
    crew.take_out_of_service("U", "Cracked")
    tab = crew.ann.open_tab("/nights/2027-03-04")
    tab.type("What will you observe?", "Quasars")
    tab.click("Book")
    expect tab.is_visible("Choose at least one filter.")

    choose(tab, "U")
    expect tab.texts(css(".alert")) == ["U is out of service: Cracked"]
    for filter in ["B", "V", "R"] { choose(tab, filter) }
    expect tab.is_visible("You've chosen 4, and the wheel holds 3.")
    tab.click("Book")
    expect tab.is_visible("The wheel only holds 3 filters.")

    tab.click("Remove: U")
    tab.type("Nights in a row", "2")
    tab.click("Book")
    expect tab.is_visible("bo already has the night of Mar 5.")
    expect tab.value("What will you observe?") == "Quasars"
  })
}

test "an astronomer edits her night, and then cancels it" with scenarios, test_tabs {
  play(() => {
    crew = team()
    crew.book(crew.ann, 2, "BV")
    tab = crew.ann.open_tab("/nights/2027-03-02")
    tab.click("Edit")
    tab.click("Remove: B")
    choose(tab, "I")
    tab.click("Save")
    expect tab.texts(css(".needs .glass")) == ["V", "I"]
    tab.click("Cancel night")
    tab.click("Cancel the night")
    expect tab.is_visible("Book") and crew.bo.send(Server.schedule.night(march(2))) is none
  })
}

test "an edit doesn't silently undo one from another tab" with scenarios, test_tabs {
  play(() => {
    crew = team()
    crew.book(crew.ann, 2, "B")
    tab = crew.ann.open_tab("/nights/2027-03-02")
    tab.click("Edit")
    choose(tab, "I")
    _ = crew.ann.send(Server.nights.update(march(2), Edit.of(crew.request("B"), crew.request("R"))))
    tab.click("Save")
    expect tab.is_visible("Edit your night")
    expect crew.bo.send(Server.schedule.night(march(2)))?.booking.request == crew.request("R")
  })
}

test "booking a night again doesn't bring back the dialog that was editing it"
    with scenarios, test_tabs {
  play(() => {
    crew = team()
    crew.book(crew.ann, 2, "B")
    tab = crew.ann.open_tab("/nights/2027-03-02")
    tab.click("Edit")
    crew.cancel(2)
    wait_for_refresh()
    tab.type("What will you observe?", "Quasars")
    choose(tab, "R")
    tab.click("Book")
    expect tab.is_visible("Quasars") and not tab.is_visible("Edit your night")
  })
}

test "each person is offered only what the server would allow" with scenarios, test_tabs {
  play(() => {
    crew = team()
    crew.book(crew.ann, 1, "B")
    for (user, buttons) in [
      (copy crew.bo, ""),
      (copy crew.tom, ""),
      (copy crew.manager, "Cancel night"),
    ] {
      expect user.open_tab("/nights/2027-03-01").texts(css("main button")).join(", ") == buttons
    }

    expect crew.tom.open_tab("/nights/2027-03-02").is_visible("Nobody has booked this night yet.")
    expect crew.ann.open_tab("/nights/2027-02-28").is_visible("Nobody booked this night.")
  })
}

test "a night that's over has nothing to edit" with scenarios, test_tabs {
  play(() => {
    crew = team()
    crew.book(crew.ann, 1, "B")
    wait(24h)
    tab = crew.ann.open_tab("/nights/2027-03-01")
    expect tab.is_visible("Over") and tab.count(css("main button")) == 0
  })
}

test "the form counts the swaps that a choice adds, on later nights too" with scenarios, test_tabs {
  play(() => {
    crew = team()
    crew.load("BVR")
    crew.book(crew.bo, 5, "BVR")
    tab = crew.ann.open_tab("/nights/2027-03-03")
    choose(tab, "B")
    expect tab.is_visible("These filters add no swaps to the plan.")

    // I has to go in, and whatever makes way for it has to go back for Bo.
    choose(tab, "I")
    expect tab.is_visible("These filters add 2 swaps to the plan.")

    // After Bo's night nothing has to go back, and a night doesn't count against itself.
    crew.book(crew.ann, 7, "I")
    tab.visit("/nights/2027-03-07")
    tab.click("Edit")
    expect tab.is_visible("These filters add 1 swap to the plan.")
  })
}

test "the form stops counting swaps if a chosen filter is deleted" with scenarios, test_tabs {
  play(() => {
    crew = team()
    tab = crew.ann.open_tab("/nights/2027-03-03")
    for filter in ["B", "U"] { choose(tab, filter) }
    crew.delete_filter("U")
    wait_for_refresh()
    expect tab.count(css(".alert")) == 0 and not tab.is_visible("Dismiss")
    tab.click("Remove: Deleted")
    expect tab.is_visible("These filters add 1 swap to the plan.")
  })
}

test "a night's screen lights its own filters, and says which shelf to go to"
    with scenarios, test_tabs {
  play(() => {
    crew = team()
    crew.load("BV")
    crew.book(crew.ann, 2, "VR")
    crew.edit_filter("R", it => it.shelf = "C4")
    tab = crew.bo.open_tab("/nights/2027-03-02")
    expect tab.texts(css(".aperture.needed")) == ["V", "R"] and tab.is_visible("From shelf C4")
  })
}

test "a night's heading says how far off it is, and how bright" with scenarios, test_tabs {
  play(() => {
    tab = team().tom.open_tab("/")

    // The Moon is new on March 8, and full on February 20 and March 22.
    headings = [
      ("02-20", "9 nights ago", "bright"),
      ("02-28", "Last night", "gray"),
      ("03-01", "Tonight", "gray"),
      ("03-02", "Tomorrow night", "gray"),
      ("03-08", "In 7 nights", "dark"),
    ]

    for (date, distance, sky) in headings {
      tab.visit("/nights/2027-{date}")
      expect tab.has_text(css("hgroup p"), distance)
        and tab.name_of(css(".moon")) == "A {sky} night"
    }

    // It's lit on the right as it waxes, and on the left as it wanes.
    for (date, side) in [("03-14", "scale(1 1)"), ("03-29", "scale(-1 1)")] {
      tab.visit("/nights/2027-{date}")
      expect tab.attribute(css(".moon path"), "transform") == side
    }
  })
}

// ## Days with no crew

// It's Friday the 5th. Friday needs B, Saturday R and Monday U.
fn free_sunday() -> Team {
  crew = weekday_team(5)
  for (day, filters) in [(5, "B"), (6, "R"), (8, "U")] { crew.book(crew.bo, day, filters) }
  crew
}

test "the form counts the swaps that loading on Friday takes" with scenarios, test_tabs {
  play(() => {
    crew = free_sunday()
    tab = crew.ann.open_tab("/nights/2027-03-07")
    choose(tab, "I")
    expect tab.texts(css(".alert")) == ["These filters add 2 swaps to the plan."]
    crew.work_on(Weekday.all)
    wait_for_refresh()
    expect tab.texts(css(".alert")) == ["These filters add 1 swap to the plan."]
  })
}

test "the form warns of a filter that there's no crew to load, and still books"
    with scenarios, test_tabs {
  play(() => {
    crew = free_sunday()
    crew.follow_plan()
    wait(24h)
    tab = crew.ann.open_tab("/nights/2027-03-07")
    tab.type("What will you observe?", "Quasars")
    choose(tab, "I")
    warning = "There's no crew to load I for Sun, Mar 7."
    expect tab.texts(css(".alert")) == [warning, "These filters add no swaps to the plan."]
    tab.click("Book")
    expect tab.texts(css(".needs .status")) == ["No crew to load it"]
    expect tab.texts(css(".night .badge")) == ["Short of a filter"]
    tab.click("Edit")
    expect tab.is_visible(warning)
  })
}

test "the form's count and warnings are for the whole run" with scenarios, test_tabs {
  play(() => {
    crew = weekday_team(6)
    tab = crew.ann.open_tab("/nights/2027-03-06")
    choose(tab, "I")
    expect tab.is_visible("These filters add no swaps to the plan.")
    tab.type("Nights in a row", "3")
    warning = "There's no crew to load I for Sat, Mar 6 and 1 later night."
    expect tab.texts(css(".alert")) == [warning, "These filters add 1 swap to the plan."]

    crew.take_out_of_service("R", "Cracked")
    choose(tab, "R")
    wait_for_refresh()
    expect tab.texts(css(".alert")) == ["R is out of service: Cracked", warning]
  })
}

test "the form warns of a filter that there's no room for" with scenarios, test_tabs {
  play(() => {
    crew = fits_only_with_fridays_crew()
    crew.mark(5, 5, false)
    tab = crew.ann.open_tab("/nights/2027-03-07")
    choose(tab, "I")
    expect tab.is_visible("There's no room in the wheel for I on Sun, Mar 7.")
  })
}

test "a night that its stretch leaves without room is short of a filter" with scenarios, test_tabs {
  play(() => {
    crew = fits_only_with_fridays_crew()
    crew.mark(5, 5, false)
    tab = crew.ann.open_tab("/")
    expect tab.texts(css(".nights .badge"))
      == ["Filters in place", "0 of 1 in place", "Short of a filter"]
    tab.visit("/nights/2027-03-06")
    expect tab.texts(css(".night .badge")) == ["Short of a filter"]
    expect tab.texts(css(".needs .status")) == ["No room in the wheel", "In slot 3"]
  })
}

test "a night without room is short of a filter, even if another is out of service"
    with scenarios, test_tabs {
  play(() => {
    crew = weekday_team(1, "BV")
    for (day, filters) in [(4, "BVR"), (5, "UI")] { crew.book(crew.ann, day, filters) }
    crew.take_out_of_service("U", "Cracked")
    crew.mark(5, 5, false)
    tab = crew.ann.open_tab("/nights/2027-03-05")
    expect tab.texts(css(".night .badge")) == ["Short of a filter"]
    expect tab.texts(css(".needs .status")) == ["Out of service: Cracked", "No room in the wheel"]
  })
}

test "a filter that's out of service labels a night ahead of one that has no crew"
    with scenarios, test_tabs {
  play(() => {
    crew = weekday_team(6)
    crew.book(crew.ann, 7, "RI")
    crew.take_out_of_service("I", "Cracked")
    (sunday, plan) = (crew.ann.open_tab("/nights/2027-03-07"), crew.bo.open_tab("/plan"))
    expect sunday.texts(css(".night .badge")) == ["Filter out of service"]
    expect sunday.texts(css(".needs li")) == ["R No crew to load it", "I Out of service: Cracked"]
    expect plan.texts(css(".plan .danger")) == ["Lacks R", "Lacks I"]
    expect plan.texts(css(".stats .danger")) == ["1"]

    crew.return_to_service("I")
    wait_for_refresh()
    expect sunday.texts(css(".night .badge")) == ["Short of a filter"]
  })
}

test "a filter goes in today until Friday's night ends, and then has no crew"
    with scenarios, test_tabs {
  play(() => {
    crew = weekday_team(5)
    wait(19h)  // It's 07:00 on Saturday.
    crew.book(crew.ann, 7, "R")
    tab = crew.ann.open_tab("/nights/2027-03-07")
    expect tab.texts(css(".needs .status")) == ["Goes in today"]
    tab.close()

    wait(2h)
    expect crew.ann.open_tab("/nights/2027-03-07").texts(css(".needs .status"))
      == ["No crew to load it"]
  })
}

test "in a stretch that doesn't fit, a booking can take a swap off the plan"
    with scenarios, test_tabs {
  play(() => {
    crew = weekday_team(1)
    for (day, filters) in [(5, "R"), (6, "UB"), (7, "V")] {
      crew.mark(day, day, true)
      crew.book(crew.bo, day, filters)
    }

    crew.mark(5, 7, false)
    tab = crew.ann.open_tab("/nights/2027-03-04")
    for filter in ["U", "B", "V"] { choose(tab, filter) }
    expect tab.texts(css(".alert")) == ["These filters take 1 swap off the plan."]
  })
}
