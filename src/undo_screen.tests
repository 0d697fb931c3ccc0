// Undoing a swap from the Tonight screen.
import test_tabs { BrowserTab, css }
import server/scenarios { wait }
import ./helpers/bookings { friday_loads_for_the_weekend }
import ./helpers/screens { wait_for_refresh }
import ./helpers/team { weekday_team }
import ./main { play }

// The swaps that have an Undo beside them.
fn undoable(tab: BrowserTab) -> List<Text> { tab.texts(css(".recorded li:has(button) div > span")) }

fn undo_in(tab: BrowserTab, slot: Int) {
  tab.click("Undo the swap in slot {slot}")
  tab.click("Undo the swap")
}

test "an undo asks first, and then the swap is back on the list" with scenarios, test_tabs {
  play(() => {
    crew = friday_loads_for_the_weekend()
    (toms, anns) = (crew.tom.open_tab("/"), crew.ann.open_tab("/nights/2027-03-06"))
    toms.click("Record slot 3")
    toms.click("Yes, record it")
    toms.click("Undo the swap in slot 3")
    expect toms.is_visible("Undo the swap in slot 3?")
      and toms.is_visible("Slot 3 will hold V again.")
    toms.click("Cancel")
    wait_for_refresh()
    expect crew.wheel() == "UBR" and anns.texts(css(".night .badge")) == ["Filters in place"]

    undo_in(toms, 3)
    expect crew.wheel() == "UBV" and undoable(toms).is_empty()
    expect toms.texts(css(".slot-tag")) == ["Slot 3", "Slot 1"]
    expect toms.texts(css(".chores p")) == ["Remove V", "Load R", "Remove U", "Load I"]
    wait_for_refresh()
    expect anns.texts(css(".needs .status")) == ["Goes in today"]
    expect crew.times_handled() == "U1 B1 V1 R0 I0"

    toms.click("Record slot 3")
    toms.click("Yes, record it")
    expect crew.times_handled() == "U1 B1 V2 R1 I0"
  })
}

test "a manager undoes a technician's swap, though another slot has had one since"
    with scenarios, test_tabs {
  play(() => {
    crew = friday_loads_for_the_weekend()
    crew.follow_plan()
    wait(30m)
    tab = crew.manager.open_tab("/nights/2027-03-05")
    expect tab.count(css(".recorded li")) == 2 and undoable(tab).is_empty()
    tab.visit("/")
    expect undoable(tab) == ["Slot 3: V out, R in", "Slot 1: U out, I in"]
    undo_in(tab, 3)
    expect crew.wheel() == "IBV" and tab.texts(css(".chores p")) == ["Remove V", "Load R"]
    expect tab.is_visible("Undone by Manager at 12:30")
  })
}

test "an undo can empty a slot, even of a filter that tonight needs" with scenarios, test_tabs {
  play(() => {
    crew = weekday_team(2)
    _ = crew.swap(2, "B", "-")
    wait(24h)
    crew.book(crew.ann, 3, "R")
    crew.follow_plan()
    tab = crew.tom.open_tab("/")
    tab.click("Undo the swap in slot 2")
    expect tab.is_visible("Slot 2 will be empty again.")
    tab.click("Undo the swap")
    expect crew.wheel() == "U-V" and tab.texts(css(".needs .status")) == ["Goes in today"]
    expect undoable(tab).is_empty()
  })
}

test "only a slot's latest swap has an Undo, and then the one before it" with scenarios, test_tabs {
  play(() => {
    crew = weekday_team(3)
    that_morning = crew.times_handled()
    _ = (crew.swap(1, "U", "R"), crew.swap(1, "R", "I"))
    tab = crew.tom.open_tab("/")
    expect undoable(tab) == ["Slot 1: R out, I in"]
    undo_in(tab, 1)
    expect crew.wheel() == "RBV" and undoable(tab) == ["Slot 1: U out, R in"]
    undo_in(tab, 1)
    expect crew.wheel() == "UBV" and undoable(tab).is_empty()
    expect crew.times_handled() == that_morning
  })
}

test "on a day with no crew, a technician has an Undo, and an astronomer doesn't"
    with scenarios, test_tabs {
  play(() => {
    crew = weekday_team(6)
    _ = crew.swap(3, "V", "-")
    anns = crew.ann.open_tab("/")
    expect anns.count(css(".recorded li")) == 1 and undoable(anns).is_empty()
    undo_in(crew.tom.open_tab("/"), 3)
    expect crew.wheel() == "UBV"
  })
}

test "a swap can be undone until its night ends, even from a page that was left open"
    with scenarios, test_tabs {
  hour = each(7, 9)
  play(() => {
    crew = weekday_team(4)
    _ = crew.swap(1, "U", "R")
    wait(18h + 55m)
    tab = crew.tom.open_tab("/")
    tab.click("Undo the swap in slot 1")
    tab.set_network(:offline)
    wait(5m + 1h * (hour - 7))
    tab.set_network(:ok)
    tab.click("Undo the swap")
    wait(1m)
    expect crew.wheel() == if hour == 7 { "UBV" } else { "RBV" }
    expect tab.is_visible("That swap wasn't recorded for tonight, so it can't be undone.")
      == (hour == 9)
  })
}

type Meanwhile = undone | swapped_again

test "an answer is about the swap that was asked about, whatever has happened since"
    with scenarios, test_tabs {
  meanwhile = each(Meanwhile.undone, Meanwhile.swapped_again)
  play(() => {
    crew = weekday_team(3)
    _ = crew.swap(1, "U", "R")
    number = crew.swap(1, "R", "I")
    tab = crew.manager.open_tab("/")
    tab.click("Undo the swap in slot 1")
    if meanwhile is :undone { crew.undo(number) } else { _ = crew.swap(1, "I", "U") }
    wait_for_refresh()
    tab.click("Undo the swap")
    (refusal, wheel) = match meanwhile {
      :undone => ("That swap is already undone.", "RBV")
      :swapped_again => ("Slot 1 has had a later swap", "UBV")
    }

    expect tab.has_text(css("dialog[open]"), refusal) and crew.wheel() == wheel
  })
}

test "the question has the filter's name today, and a refusal says what's in the way"
    with scenarios, test_tabs {
  play(() => {
    crew = weekday_team(3)
    _ = (crew.swap(1, "U", "R"), crew.swap(2, "B", "U"))
    crew.rename_filter("U", "UV")
    tab = crew.tom.open_tab("/")
    tab.click("Undo the swap in slot 1")
    expect tab.is_visible("Slot 1 will hold UV again.")
    tab.click("Undo the swap")
    expect tab.has_text(css("dialog[open]"), "UV can't go back in slot 1 while it's in slot 2.")
  })
}

test "an undo whose reply is lost is made once, and isn't refused" with scenarios, test_tabs {
  play(() => {
    crew = weekday_team(3)
    _ = (crew.swap(1, "U", "R"), crew.swap(1, "R", "I"))
    tab = crew.tom.open_tab("/")
    tab.set_network(:lost_reply(1), only: "/_calls/swaps")
    undo_in(tab, 1)
    expect test_tabs.becomes_true(30s, () => tab.is_visible("The swap in slot 1 has been undone."))
    expect crew.wheel() == "RBV"
  })
}
