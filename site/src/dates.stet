// How the screens write dates and times.
import locale
import time

// As in "Thu, Mar 4", or "Sat, Mar 4, 2028" if that isn't tonight's year.
pub fn short(date: time.Date, tonight: time.Date) -> Text {
  day = locale.date(date, if date.year == tonight.year { :month_and_day } else { :medium })
  "{locale.date(date, :short_weekday)}, {day}"
}

pub fn relative(date: time.Date, tonight: time.Date) -> Text {
  match time.days_between(tonight, date) {
    -1 => "Last night"
    0 => "Tonight"
    1 => "Tomorrow night"
    days if days < 0 => "{-days} nights ago"
    days => "In {days} nights"
  }
}

// Observatories keep a 24-hour clock.
pub fn clock(at: time.TimeOfDay) -> Text { "{at.hour.zero_pad(2)}:{at.minute.zero_pad(2)}" }
