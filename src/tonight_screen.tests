import test_tabs { css }
import time
import server/scenarios { wait }
import ./helpers/accounts { sign_in_by_form }
import ./helpers/bookings { friday_loads_for_the_weekend, two_swaps_for_tonight }
import ./helpers/screens { wait_for_refresh }
import ./helpers/team { team, weekday_team }
import ./main { play }
import ./nights
import ./swaps

test "the crew's list says what to remove and why, and the wheel is drawn to match"
    with scenarios, test_tabs {
  play(() => {
    tab = two_swaps_for_tonight().tom.open_tab("/")
    expect tab.is_visible("Monday, March 1, 2027 · The observatory")
    expect tab.texts(css(".slot-tag")) == ["Slot 3", "Slot 2"]
    expect tab.texts(css(".chores p")) == ["The slot is empty", "Load R", "Remove V", "Load I"]
    expect tab.is_visible("Not needed until Fri, Mar 5")
    expect tab.texts(css(".slots small")) == ["Needed Tue, Mar 2", "Needed Fri, Mar 5", "Empty"]
    expect tab.name_of(css(".wheel")) == "The wheel, with slot 1: B, slot 2: V, slot 3: empty"
    expect tab.texts(css(".aperture:has(.changing)")) == ["V", ""]

    // Slot 2 is a third of the way round, clockwise from the top.
    expect tab.attribute(css(".aperture", text: "V"), "transform") == "translate(90.1 52)"
    expect tab.texts(css(".nights small")) == ["bo · Cepheids", "ann · Cepheids"]
    expect tab.texts(css(".nights .badge")) == ["Filters in place", "1 of 2 in place"]
  })
}

test "an astronomer sees her filters go in as a technician records them" with scenarios, test_tabs {
  play(() => {
    crew = two_swaps_for_tonight()
    (anns, toms) = (crew.ann.open_tab("/"), crew.tom.open_tab("/"))
    expect anns.texts(css(".night .badge")) == ["0 of 2 in place"]
    expect not anns.is_visible("Record slot 2")

    toms.click("Record slot 2")
    expect toms.is_visible("Did you take V out of slot 2, and load I?")
    toms.click("Not yet")
    expect crew.wheel() == "BV-"
    toms.click("Record slot 2")
    toms.click("Yes, record it")
    wait_for_refresh()
    expect anns.texts(css(".needs .status")) == ["Goes in today", "In slot 2"]

    toms.click("Record slot 3")
    toms.click("Yes, record it")
    wait_for_refresh()
    expect anns.texts(css(".night .badge")) == ["Filters in place"]
    expect anns.texts(css(".aperture.needed")) == ["I", "R"]
    expect anns.is_visible("There's nothing to swap. The wheel is ready for tonight.")
  })
}

test "a technician is told if another changed the slot while he was being asked"
    with scenarios, test_tabs {
  play(() => {
    crew = two_swaps_for_tonight()
    tab = crew.tom.open_tab("/")
    tab.click("Record slot 2")
    crew.manager.send(Server.swaps.record_other(2, crew.id("V"), crew.id("U"), "A test"))
    wait_for_refresh()
    tab.click("Yes, record it")
    expect tab.has_text(css("body"), "Slot 2 has changed since you saw it, and now holds U.")
    expect crew.wheel() == "BU-"
  })
}

test "a swap whose reply is lost is recorded once" with scenarios, test_tabs {
  play(() => {
    crew = two_swaps_for_tonight()
    tab = crew.tom.open_tab("/")
    tab.click("Record slot 3")
    tab.set_network(:lost_reply(1), only: "/_calls/swaps")
    tab.click("Yes, record it")
    expect test_tabs.becomes_true(30s, () => tab.is_visible("R is in slot 3."))
    expect scenarios.stored_rows("swaps").size == 3
  })
}

test "a second swap can be recorded while the first is on its way" with scenarios, test_tabs {
  play(() => {
    crew = two_swaps_for_tonight()
    tab = crew.tom.open_tab("/")
    tab.set_network(:late_request(10s), only: "/_calls/swaps")
    tab.click("Record slot 3")
    tab.click("Yes, record it")
    tab.click("Record slot 2")
    expect tab.is_visible("Did you take V out of slot 2, and load I?")
    tab.click("Yes, record it")
    wait(1m)
    expect crew.wheel() == "BIR"
  })
}

type Trouble = slow | reply_lost | offline

test "a whole list is logged once each, in any order, however slowly it gets through"
    with scenarios, test_tabs {
  set_time_limit(2m)
  (trouble, order) =
    (each(Trouble.slow, Trouble.reply_lost, Trouble.offline), each("123", "312", "231"))
  play(() => {
    crew = team()
    crew.load("B")
    crew.book(crew.ann, 1, "VRI")
    tab = crew.tom.open_tab("/")
    match trouble {
      :slow => tab.set_network(:late_request(10s), only: "/_calls/swaps")
      :reply_lost => tab.set_network(:lost_reply(3), only: "/_calls/swaps")
      :offline => tab.set_network(:offline)
    }

    for slot in order.chars {
      tab.click("Record slot {slot}")
      tab.click("Yes, record it")
    }

    wait(5s)
    tab.set_network(:ok)
    wait(1m)
    expect crew.wheel() == "IVR" and scenarios.stored_rows("swaps").size == 4
  })
}

test "an empty list isn't called ready if a filter is out of service" with scenarios, test_tabs {
  play(() => {
    crew = team()
    crew.book(crew.ann, 1, "U")
    crew.take_out_of_service("U", "Cracked")
    tab = crew.ann.open_tab("/")
    expect tab.texts(css(".badge")) == ["Filter out of service"]
    expect tab.texts(css(".needs .status")) == ["Out of service: Cracked"]
    expect not tab.has_text(css("main"), "ready")
  })
}

test "an empty slot waits for tonight's filter to return to service" with scenarios, test_tabs {
  play(() => {
    crew = weekday_team(3, "UB")
    crew.book(crew.ann, 3, "BR")
    crew.take_out_of_service("R", "Dusty")
    tab = crew.tom.open_tab("/")
    expect tab.is_visible(
      "There's nothing to swap, but tonight needs a filter that's out of service."
    )

    crew.return_to_service("R")
    wait_for_refresh()
    tab.click("Record slot 3")
    expect tab.is_visible("Did you find slot 3 empty, and load R?")
  })
}

test "a screen that's left open moves on to the next night" with scenarios, test_tabs {
  play(() => {
    crew = team()
    crew.book(crew.ann, 2, "B")
    wait(22h + 50m)
    tab = crew.tom.open_tab("/")
    expect tab.is_visible("Nobody has booked tonight, so there's nothing to swap.")
    wait(12m)
    expect tab.texts(css(".chores p")) == ["The slot is empty", "Load B"]
  })
}

test "a night that's a year off isn't taken for tomorrow's" with scenarios, test_tabs {
  play(() => {
    crew = team()
    crew.load("BV")
    crew.book(crew.ann, 2, "B")
    next_year = time.Date.of(2028, 3, 2) else panic("that's a date")
    crew.bo.send(Server.nights.book(next_year, 1, crew.request("VRI")))
    tab = crew.tom.open_tab("/")
    expect tab.texts(css(".nights a")) == ["Tue, Mar 2", "Thu, Mar 2, 2028"]
    expect tab.texts(css(".slots small"))
      == ["Needed Tue, Mar 2", "Needed Thu, Mar 2, 2028", "Empty"]
    expect crew.resize_wheel(2) fails e
      and e.message == "The night of Mar 2, 2028 needs more slots than that."
  })
}

test "a new observatory's manager is shown where to begin" with scenarios, test_tabs {
  play(() => {
    tab = test_tabs.open_tab("/")
    sign_in_by_form(tab, "admin", "a-password")
    expect tab.count(css(".vacant")) == 5 and tab.is_visible("No later night has been booked.")
    tab.click("Stock the cabinet")
    expect tab.is_visible("Add a standard set")
  })
}

// ## Days with no crew

test "Friday's list says which night each swap is for, and readies the weekend"
    with scenarios, test_tabs {
  play(() => {
    crew = friday_loads_for_the_weekend()
    (toms, anns) = (crew.tom.open_tab("/"), crew.ann.open_tab("/nights/2027-03-08"))
    expect toms.texts(css(".slot-tag")) == ["Slot 3", "Slot 1"]
    expect toms.texts(css(".chores p")) == ["Remove V", "Load R", "Remove U", "Load I"]
    expect toms.texts(css(".for-night")) == ["For Sat, Mar 6", "For Sun, Mar 7"]
    expect anns.texts(css(".needs .status")) == ["Out, then back Mon, Mar 8"]
    expect anns.count(css(".chores li")) == 1 and anns.count(css(".for-night")) == 0
    anns.visit("/nights/2027-03-07")
    expect anns.texts(css(".needs .status")) == ["Goes in today", "Goes in today"]
    expect anns.is_visible("There are none, since that day has no crew.")

    for slot in [3, 1] {
      toms.click("Record slot {slot}")
      toms.click("Yes, record it")
    }

    expect toms.texts(css(".nights .badge"))
      == ["Filters in place", "Filters in place", "0 of 1 in place"]
  })
}

test "a crew day has its list even if its own night is free" with scenarios, test_tabs {
  play(() => {
    crew = weekday_team(5, "U")
    crew.book(crew.ann, 7, "R")
    tab = crew.tom.open_tab("/")
    expect tab.is_visible("Nobody has booked tonight.") and tab.is_visible("For Sun, Mar 7")
    expect tab.count(css(".aperture:has(.changing)")) == 1
    tab.click("Record slot 2")
    tab.click("Yes, record it")
    expect crew.wheel() == "UR-"
  })
}

test "a day with no crew has no list, even on a page that was left open" with scenarios, test_tabs {
  play(() => {
    crew = friday_loads_for_the_weekend()
    crew.tom.send(Server.swaps.record_planned(crew.moves()[0]))
    wait(19h + 55m)
    tab = crew.tom.open_tab("/")
    tab.set_network(:offline)
    wait(10m)
    tab.click("Record slot 1")
    tab.click("Yes, record it")
    tab.set_network(:ok)
    wait(1m)
    expect tab.has_text(css("body"), "There's no crew today") and crew.wheel() == "UBR"
    expect tab.is_visible("There's no crew until Monday, March 8, 2027.")
    expect tab.count(css(".chores")) == 0
    tab.visit("/nights/2027-03-07")
    expect tab.texts(css(".needs .status")) == ["In slot 3", "No crew to load it"]
  })
}

test "a free night with no crew gives the next crew day too" with scenarios, test_tabs {
  play(() => {
    crew = weekday_team(6)
    crew.mark(8, 9, false)
    expect crew.ann.open_tab("/").is_visible("There's no crew until Wednesday, March 10, 2027.")
  })
}

// ## Off the plan

test "taking out a filter brings a warning if any night of the stretch needs it"
    with scenarios, test_tabs {
  play(() => {
    crew = weekday_team(5)
    for (day, filters) in [(5, "B"), (6, "R"), (8, "U")] { crew.book(crew.ann, day, filters) }
    crew.follow_plan()
    tab = crew.tom.open_tab("/")
    tab.click("Swap slot 1 off the plan")
    expect tab.has_text(css("dialog[open]"), "comes out") and tab.count(css("dialog .alert")) == 0
    tab.click("Cancel")
    tab.click("Swap slot 3 off the plan")
    expect tab.has_text(css("dialog .alert"), "Sat, Mar 6 needs R. If it's damaged")
    tab.close()

    wait(24h)
    saturdays = crew.tom.open_tab("/")
    saturdays.click("Swap slot 3 off the plan")
    expect saturdays.texts(css("dialog .alert"))
      == ["Tonight needs R. There's no crew to load it again in time."]
    saturdays.type("Why?", "It's cracked")
    saturdays.click("Record the swap")
    expect crew.wheel() == "UB-"
  })
}

test "a technician takes out tonight's filter, after a warning, and the plan asks for it back"
    with scenarios, test_tabs {
  play(() => {
    crew = two_swaps_for_tonight()
    crew.follow_plan()
    expect not crew.ann.open_tab("/").is_visible("Swap slot 3 off the plan")
    tab = crew.tom.open_tab("/")
    tab.click("Swap slot 3 off the plan")
    expect tab.has_text(css("dialog .alert"), "Tonight needs R.")
    expect tab.texts(css("option")) == ["Nothing", "U", "V"]
    tab.type("Why?", "There's dust on it")
    tab.click("Record the swap")
    expect crew.wheel() == "BI-"
    expect tab.texts(css(".chores p")) == ["The slot is empty", "Load R"]
  })
}

test "an open dialog doesn't swap out a filter that went in after it opened"
    with scenarios, test_tabs {
  play(() => {
    crew = two_swaps_for_tonight()
    tab = crew.tom.open_tab("/")
    tab.click("Swap slot 3 off the plan")
    crew.follow_plan()
    wait_for_refresh()
    tab.type("What went in?", "U")
    tab.type("Why?", "Flat fields")
    tab.click("Record the swap")
    expect tab.has_text(css("dialog"), "Slot 3 has changed since you saw it, and now holds R.")
    expect crew.wheel() == "BIR"
  })
}

test "a chosen filter stays chosen if someone else loads it meanwhile" with scenarios, test_tabs {
  play(() => {
    crew = two_swaps_for_tonight()
    tab = crew.tom.open_tab("/")
    tab.click("Swap slot 1 off the plan")
    tab.type("What went in?", "R")
    tab.type("Why?", "Flat fields")
    crew.follow_plan()
    wait_for_refresh()
    tab.click("Record the swap")
    expect tab.is_visible("R is already in slot 3.") and crew.wheel() == "BIR"
  })
}
