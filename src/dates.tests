// Wherever a night is named, a reader has to be able to tell which year it's in.
import test_tabs { BrowserTab }
import time
import server/scenarios
import ./helpers/team { team }
import ./main { play }
import ./nights

// Whether `text` names the night, and the year follows each time unless it's tonight's.
fn names_clearly(text: Str, night: time.Date) -> Bool {
  month_and_day: Text = "{time.month_names[night.month - 1].first_bytes(3)} {night.day}"
  parts = text.split_text(month_and_day).list()
  parts.size > 1
    and parts[1..].all(rest => rest.starts_with(", {night.year}") == (night.year != 2027))
}

fn all_shown(tab: BrowserTab) -> Text { "{tab.title()}\n{tab.screen()}" }

test "every screen and refusal tells a night from that date in another year"
    with scenarios, test_tabs {
  set_time_limit(2m)
  night = time.Date.parse(each("2027-12-31", "2028-01-15", "2028-03-16", "2029-02-20"))
    else panic("that's a date")

  play(() => {
    // V makes way for tonight, and is back for that night, when U goes in too.
    crew = team()
    crew.load("BV")
    crew.book(crew.bo, 1, "BRI")
    crew.ann.send(Server.nights.book(night, 1, crew.request("BVU")))
    tab = crew.ann.open_tab("/")
    for address in ["/", "/nights", "/nights/2027-03-01", "/plan", "/cabinet", "/nights/{night}"] {
      tab.visit(address)
      expect names_clearly(all_shown(tab), night)
    }

    tab.click("Cancel night")
    expect names_clearly(all_shown(tab), night)

    // One is taken, and the other is over.
    for date in [night, time.Date.of(2026, 12, 30) else panic("that's a date")] {
      expect crew.bo.send(Server.nights.book(date, 1, crew.request("B"))) fails e
        and names_clearly(e.message, date)
    }
  })
}
