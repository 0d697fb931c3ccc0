// Reading the page, and waiting for it.
import test_tabs { BrowserTab, css }
import server/scenarios { wait }

// An open page asks for other people's changes every two seconds, so by then it shows them.
pub fn wait_for_refresh() { wait(3s) }

// Gives each row of the table that's on the screen, as in "B | 445 nm".
pub fn rows(tab: BrowserTab) -> List<Text> {
  cells = tab.texts(css("tbody tr:has(td + td) > :is(td, th)"))
  cells.chunks(tab.count(css("thead th"))).map(row => row.join(" | "))
}
