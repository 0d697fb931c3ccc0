// Reading and changing which days have a crew.
import calls { Edit }
import codec
import sha256
import time
import server/backend { Now, Staff, Tx, User }
import server/store
import ../share/booking { days_bookable, is_bookable }
import ./forecast
import ./forecast { Demand, Shortage }
import ./state { Filter, FilterId, State, Weekdays }

// Dates in a row that have the same mark.
pub data Marked { key first: time.Date, last: time.Date, has_crew: Bool }

pub data CrewDays { tonight: time.Date, weekdays: Weekdays, marked: List<Marked> }

// `marked` leaves out the days that are over.
export query list(_: User, db: State, now: Now) -> CrewDays {
  tonight = db.tonight(now)
  var marked = List<Marked>()
  for (date, has_crew) in db.crew_marks.all().from(tonight).to_list() {
    if marked.last() is some(run) and run.has_crew == has_crew and run.last.plus_days(1) == date {
      marked[marked.size - 1].last = date
    } else {
      marked.push(Marked { first: date, last: date, has_crew })
    }
  }

  CrewDays { tonight, weekdays: db.crew_weekdays, marked }
}

// ## Changing them

// The names of the filters that a night would no longer get as things stand, and of any others that
// it would no longer get if every filter were in service.
pub data Loss { date: time.Date, filters: List<Text> = [], once_in_service: List<Text> = [] }

// A manager confirms the losses by sending back their `digest`, since two years of them wouldn't
// fit in a request.
pub data Warning { losses: List<Loss>, digest: Text }

export query warning_for_weekdays(_: Staff, db: State, now: Now, weekdays: Weekdays) -> Warning {
  var after = copy db
  after.crew_weekdays = weekdays
  warning(db, after, now)
}

export mutation set_weekdays(
  _: Staff,
  edit db: State,
  edit tx: Tx,
  confirmed: Text?,
  change: Edit<Weekdays>,
) -> Weekdays {
  before = copy db
  db.crew_weekdays = change.over(db.crew_weekdays)
  check_confirmed(before, db, tx.now, confirmed)
  db.crew_weekdays
}

// With no `last`, it's just the one date. With no `has_crew`, the marks are cleared.
pub data Marking { first: time.Date, last: time.Date?, has_crew: Bool? }

export query warning_for_marking(_: Staff, db: State, now: Now, marking: Marking) -> Warning {
  var after = copy db

  // allow(lost-edit): it's a dry run.
  apply(edit after, now, marking)
  warning(db, after, now)
}

export mutation mark(_: Staff, edit db: State, edit tx: Tx, confirmed: Text?, marking: Marking) {
  before = copy db
  apply(edit db, tx.now, marking)
  check_confirmed(before, db, tx.now, confirmed)
}

const most_marked_at_once = 31

fn apply(edit db: State, now: Moment, marking: Marking) {
  // Just the dates that were asked for change, and each could be booked.
  claim if succeeds {
    every date: time.Date {
      if marking.first <= date <= (marking.last else marking.first) {
        db.crew_marks.row(date) == marking.has_crew and is_bookable(date, (old db).tonight(now))
      } else {
        db.crew_marks.row(date) == (old db).crew_marks.row(date)
      }
    }
  }

  (first, last) = (marking.first, marking.last else marking.first)
  check_can_be_marked(first, db.tonight(now), "first")
  check_can_be_marked(last, db.tonight(now), "last")
  if last < first {
    fail calls.invalid("That's before the first date.", field: "last")
  }

  dates = first.through(last)
  if marking.has_crew is not none and dates.size > most_marked_at_once {
    fail calls.invalid("Mark up to {most_marked_at_once} dates at once.", field: "last")
  }

  prove every date in dates { is_bookable(date, db.tonight(now)) }
  set_each(edit db.crew_marks, dates, marking.has_crew)
}

fn set_each(edit marks: store.Table<time.Date, Bool>, dates: [time.Date], wanted: Bool?) {
  claim every date: time.Date {
    marks.row(date) == if dates.has(date) { wanted } else { (old marks).row(date) }
  }

  for date in dates {
    if wanted is some(has_crew) { marks.put(date, has_crew) } else { marks.remove(date) }
  }
}

fn check_can_be_marked(date: time.Date, tonight: time.Date, field: Str) {
  if not is_bookable(date, tonight) {
    fail calls.invalid("Choose a date from tonight's to {days_bookable} days ahead.", field: field)
  }
}

fn check_confirmed(before: State, after: State, now: Moment, confirmed: Text?) {
  due = warning(before, after, now)
  if not due.losses.is_empty() and confirmed != due.digest {
    fail calls.invalid(
      "That would cost filters that you haven't been shown, so it wasn't saved. Try again to see them."
    )
  }
}

// ## What a change costs

// A page that was opened before an upgrade can still send back its digest, so `code` never changes.
table LossKind    | code: Str {
  as_things_stand | "now"
  once_in_service | "later"
}

data LostFilter { date: time.Date, id: FilterId, kind: LossKind }

fn warning(before: State, after: State, now: Moment) -> Warning {
  lost = lost_filters(before, after, now)
  Warning { losses: by_night(before, lost), digest: digest_of(lost) }
}

// Gives each once, by date, and then in the order that its night lists them.
fn lost_filters(before: State, after: State, now: Moment) -> List<LostFilter> {
  (tonight, booked) = (before.tonight(now), forecast.booked_nights(before, now))
  as_things_stand = new_shortages(before, after, tonight, booked)

  // Nobody is asked when a filter is returned to service, so they're asked about that now.
  once_in_service = if forecast.out_of_service(before).is_empty() {
    Set<Shortage>()
  } else {
    new_shortages(all_in_service(before), all_in_service(after), tonight, booked)
  }

  var lost = List<LostFilter>()
  for night in booked {
    for id in night.filters {
      shortage = Shortage { date: night.date, id }
      if as_things_stand.has(shortage) {
        lost.push(LostFilter { date: night.date, id, kind: :as_things_stand })
      } else if once_in_service.has(shortage) {
        lost.push(LostFilter { date: night.date, id, kind: :once_in_service })
      }
    }
  }

  lost
}

fn by_night(db: State, lost: [LostFilter]) -> List<Loss> {
  var losses = List<Loss>()
  for it in lost {
    if losses.last()?.date != it.date { losses.push(Loss { date: it.date }) }
    edit loss = losses[losses.size - 1]
    name = db.filter(it.id).label.name
    match it.kind {
      :as_things_stand => loss.filters.push(name)
      :once_in_service => loss.once_in_service.push(name)
    }
  }

  losses
}

fn digest_of(lost: [LostFilter]) -> Text {
  var described = ""
  for it in lost { described.add("{it.date} {it.id} {it.kind.code} ") }
  codec.hex(sha256.sha256(described))
}

fn new_shortages(
  before: State,
  after: State,
  tonight: time.Date,
  booked: [Demand],
) -> Set<Shortage> {
  short_already = Set.of(forecast.shortages(before, tonight, booked))
  Set.of(forecast.shortages(after, tonight, booked).filter(it => not short_already.has(it)))
}

fn all_in_service(db: State) -> State {
  var mended = copy db
  for id in forecast.out_of_service(db) {
    mended.filters.put(id, Filter { ..db.filter(id), fault: none })
  }

  mended
}
