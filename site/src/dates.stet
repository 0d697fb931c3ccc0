// How the screens write a night's date.
import locale
import time

// As in "Thu, Mar 4".
pub fn short(date: time.Date) -> Text {
  "{locale.date(date, :short_weekday)}, {locale.date(date, :month_and_day)}"
}
