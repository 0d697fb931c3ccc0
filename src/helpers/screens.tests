// Reading the page.
import test_tabs { BrowserTab, css }

// Gives each row of the table that's on the screen, as in "B | 445 nm".
pub fn rows(tab: BrowserTab) -> List<Text> {
  cells = tab.texts(css("tbody tr:has(td + td) > :is(td, th)"))
  cells.chunks(tab.count(css("thead th"))).map(row => row.join(" | "))
}
