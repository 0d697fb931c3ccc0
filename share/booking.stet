// What the server and the page both know about a night's date.
import time

// A date that's further off than this is likelier to be a typing mistake than a booking.
pub const days_bookable = 730

pub fn is_bookable(date: time.Date, tonight: time.Date) -> Bool {
  0 <= time.days_between(tonight, date) <= days_bookable
}

// As in "Mar 4". A refusal is worded on the server, which doesn't know the reader's language.
pub fn month_and_day(date: time.Date) -> Text {
  "{time.month_names[date.month - 1].first_bytes(3)} {date.day}"
}
