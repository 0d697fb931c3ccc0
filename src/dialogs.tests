// A form's dialog closes when what it edits goes, and only a press opens it again.
import test_tabs { BrowserTab, css }
import server/scenarios { wait }
import ./cabinet
import ./helpers/screens { wait_for_refresh }
import ./helpers/team { broadband, team }
import ./main { play }

fn has_dialog(tab: BrowserTab) -> Bool {
  wait_for_refresh()
  tab.count(css("dialog[open]")) > 0
}

type Loss = canceled | taken_by_another | over

test "a night's dialog stays closed when the night comes back" with scenarios, test_tabs {
  set_time_limit(2m)
  loss = each(Loss.canceled, Loss.taken_by_another, Loss.over)
  play(() => {
    crew = team()
    crew.book(crew.ann, 1, "B")
    wait(22h + 55m)
    tab = crew.ann.open_tab("/nights/2027-03-01")
    tab.click("Edit")
    expect has_dialog(tab)

    if loss is :over { wait(10m) } else { crew.cancel(1) }
    if loss is :taken_by_another { crew.book(crew.bo, 1, "V") }
    expect not has_dialog(tab)

    if loss is :taken_by_another { crew.cancel(1) }
    if loss is :over { scenarios.move_clock(-10m) } else { crew.book(crew.ann, 1, "B") }
    expect not has_dialog(tab) and tab.is_visible("Edit")
  })
}

test "a filter's dialogs stay closed when it's added again" with scenarios, test_tabs {
  set_time_limit(2m)
  item = each("Edit", "Take out of service")
  play(() => {
    crew = team()
    tab = crew.tom.open_tab("/cabinet")
    tab.click("Actions for U")
    tab.click(item)
    expect has_dialog(tab)
    crew.manager.send(Server.cabinet.delete(crew.seen_filter("U")))
    expect not has_dialog(tab)
    _ = crew.manager.send(Server.cabinet.add(broadband("U", 365.0)))
    expect not has_dialog(tab)
  })
}
