// What the server and the page both know about a night's date.
import time

// A date that's further off than this is likelier to be a typing mistake than a booking.
pub const days_bookable = 730

pub fn is_bookable(date: time.Date, tonight: time.Date) -> Bool {
  0 <= time.days_between(tonight, date) <= days_bookable
}

// As in "Mar 4", or "Mar 4, 2028" if that isn't tonight's year. A refusal is worded on the server,
// which doesn't know the reader's language.
pub fn night_name(date: time.Date, tonight: time.Date) -> Text {
  year = if date.year == tonight.year { "" } else { ", {date.year}" }
  "{time.month_names[date.month - 1].first_bytes(3)} {date.day}{year}"
}
