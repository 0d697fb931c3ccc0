// The example in README.md, step by step.
import test_tabs { BrowserTab, css, open_tab }
import server/scenarios
import ./helpers/accounts { sign_in_by_form }
import ./helpers/screens { rows }
import ./helpers/shorthand { march }
import ./main { play }

fn go_to(tab: BrowserTab, screen: Str) { tab.click(css(".shell > header nav a", text: screen)) }

fn book(tab: BrowserTab, day: Int, filter: Str) {
  go_to(tab, "Nights")
  tab.click(css(".month a[href='/nights/{march(day)}']"))
  tab.type("What will you observe?", "Cepheids")
  tab.type("Filters", filter)
  tab.press("enter")
  tab.click("Book")
}

fn todays_list(tab: BrowserTab) -> List<Text> {
  go_to(tab, "Tonight")
  tab.texts(css(".slot-tag, .chores p"))
}

test "a newcomer gets from an empty cabinet to a swap that looks ahead" with scenarios, test_tabs {
  set_time_limit(2m)
  play(() => {
    tab = open_tab("/")
    sign_in_by_form(tab, "admin", "a-password")
    go_to(tab, "Settings")
    tab.type("Slots in the wheel", "2")
    tab.click("Save")

    go_to(tab, "Cabinet")
    tab.click("Add a standard set")
    tab.click("Johnson UBVRI")

    go_to(tab, "Tonight")
    for (slot, filter) in [(1, "B"), (2, "V")] {
      tab.click("Swap slot {slot} off the plan")
      tab.type("What went in?", filter)
      tab.type("Why?", "Setting up")
      tab.click("Record the swap")
    }

    book(tab, 1, "R")
    expect todays_list(tab) == ["Slot 1", "Remove B", "Load R"]

    book(tab, 2, "B")
    book(tab, 3, "V")
    expect todays_list(tab) == ["Slot 2", "Remove V", "Load R"]

    tab.click("Record slot 2")
    tab.click("Yes, record it")
    expect tab.texts(css(".night .badge")) == ["Filters in place"]
    go_to(tab, "Log")
    expect rows(tab)[0] == "Mar 1, 2027, 09:00 | 2 | V out, R in | Manager | As planned"
  })
}
