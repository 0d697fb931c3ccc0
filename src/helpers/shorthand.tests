// Short ways to write dates and filters.
import time
import ../state { Weekdays }

// March 1, 2027 is a Monday.
pub fn march(day: Int) -> time.Date { time.Date.of(2027, 3, day) else panic("March has 31 days") }

pub const monday_to_friday: Weekdays = [:monday, :tuesday, :wednesday, :thursday, :friday]

// Most tests name each filter by one letter, and write a list of them as a word such as "BVR".
pub fn letters(word: Str) -> List<Text> { List.filled_by(word.size, i => Text(word[i..i + 1])) }
