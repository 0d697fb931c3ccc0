// Reading and changing which days have a crew.
import calls { Edit }
import time
import server/backend { Now, Staff, Tx, User }
import ../share/booking { days_bookable, is_bookable }
import ./state { State, Weekdays }

// Dates in a row that have the same mark.
pub data Marked { key first: time.Date, last: time.Date, has_crew: Bool }

pub data CrewDays { tonight: time.Date, weekdays: Weekdays, marked: List<Marked> }

// `marked` leaves out the days that are over.
export query list(_: User, db: State, now: Now) -> CrewDays {
  tonight = db.tonight(now)
  var marked = List<Marked>()
  for (date, has_crew) in db.crew_marks.all().from(tonight).to_list() {
    if marked.last() is some(run) and run.has_crew == has_crew and run.last.plus_days(1) == date {
      marked[marked.size - 1].last = date
    } else {
      marked.push(Marked { first: date, last: date, has_crew })
    }
  }

  CrewDays { tonight, weekdays: db.crew_weekdays, marked }
}

export mutation set_weekdays(_: Staff, edit db: State, change: Edit<Weekdays>) -> Weekdays {
  db.crew_weekdays = change.over(db.crew_weekdays)
  db.crew_weekdays
}

// With no `last`, it's just the one date. With no `has_crew`, the marks are cleared.
pub data Marking { first: time.Date, last: time.Date?, has_crew: Bool? }

export mutation mark(_: Staff, edit db: State, edit tx: Tx, marking: Marking) {
  apply(edit db, tx.now, marking)
}

const most_marked_at_once = 31

fn apply(edit db: State, now: Moment, marking: Marking) {
  (first, last) = (marking.first, marking.last else marking.first)
  check_can_be_marked(first, db.tonight(now), "first")
  check_can_be_marked(last, db.tonight(now), "last")
  if last < first {
    fail calls.invalid("That's before the first date.", field: "last")
  }

  dates = first.through(last)
  if marking.has_crew is some(has_crew) {
    if dates.size > most_marked_at_once {
      fail calls.invalid("Mark up to {most_marked_at_once} dates at once.", field: "last")
    }

    for date in dates { db.crew_marks.put(date, has_crew) }
  } else {
    for date in dates { db.crew_marks.remove(date) }
  }
}

fn check_can_be_marked(date: time.Date, tonight: time.Date, field: Str) {
  if not is_bookable(date, tonight) {
    fail calls.invalid("Choose a date from tonight's to {days_bookable} days ahead.", field: field)
  }
}
