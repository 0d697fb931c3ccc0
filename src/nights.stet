// Booking a night, and changing or canceling it.
import calls { Edit, Seen }
import time
import server/backend { Now, Tx, User }
import server/store
import ../share/booking { is_bookable, night_name }
import ./access
import ./account
import ./forecast
import ./forecast { Demand, Shortage }
import ./schedule
import ./state { FilterId, FilterList, Night, Program, State }
import ./stretches

// What an astronomer asks of a night.
pub data Request { program: Program, filters: FilterList }

pub data Booking { key date: time.Date, astronomer_id: Text, request: Request }

pub type RunLength = Int where 1 <= it <= 31, "Book from 1 to 31 nights at once."

pub fn booking_of(date: time.Date, night: Night) -> Booking {
  request = Request { program: night.program, filters: night.filters }
  Booking { date, astronomer_id: night.astronomer_id, request }
}

// ## What the booking form is told

// How many more swaps the coming nights take with these filters on that run than with it left free.
// That's negative if they take the place of loads in a stretch that doesn't fit.
export query added_swaps(
  _: User,
  db: State,
  now: Now,
  date: time.Date,
  filters: FilterList,
  length: RunLength = 1,
) -> Int {
  claim succeeds == forecast.could_be_saved(db, filters)

  Trial { run, booked, from } = trial_of(db, now, date, filters, length)
  others = booked.filter(night => not run.has(night.date))
  forecast.count_swaps(db, from, booked) - forecast.count_swaps(db, from, others)
}

// A filter that some nights of a run wouldn't get, for want of a crew or else of room.
pub data Miss { id: FilterId, lacks_crew: Bool, dates: List<time.Date> }

// This leaves out the filters that are out of service, since the cabinet's list shows those.
export query missed_filters(
  _: User,
  db: State,
  now: Now,
  date: time.Date,
  filters: FilterList,
  length: RunLength,
) -> List<Miss> {
  Trial { run, booked, from } = trial_of(db, now, date, filters, length)
  shortages = forecast.shortages(db, from, booked)
  first_crew_day = stretches.first_crew_day(db, from)
  var misses = List<Miss>()
  for id in filters {
    if db.filter(id).fault is not none { continue }
    dates = run.filter(night => shortages.has(Shortage { date: night, id }))

    // One reason covers them all, since a crew day's own night gets its filters. So a run that
    // begins with no crew lacks nothing once the crew comes.
    why = schedule.why_left_out(dates.first() else continue, first_crew_day)
    misses.push(Miss { id, lacks_crew: why is :no_crew, dates })
  }

  misses
}

// A run that hasn't been saved. `booked` has the nights as they'd be with it, and a plan for those
// starts on `from`.
data Trial { run: List<time.Date>, booked: List<Demand>, from: time.Date }

fn trial_of(
  db: State,
  now: Moment,
  first: time.Date,
  filters: [FilterId],
  length: RunLength,
) -> Trial {
  check_filters(db, filters)
  run = run_from(db, first, length)

  // A form can be left open until its night is over, and a plan can't start after its first night.
  from = min(db.tonight(now), first)
  Trial { booked: forecast.supposing(db, now, run, filters), run, from }
}

// The first night may be the one that's being edited. The run stops short of any other that's
// taken.
fn run_from(db: State, first: time.Date, length: RunLength) -> List<time.Date> {
  var run: List<time.Date> = [first]
  while run.size < length and first.plus_days(run.size) is some(next) and not db.nights.has(next) {
    run.push(next)
  }

  run
}

// ## Saving

// Books `length` nights in a row, or none of them if any is refused.
export mutation book(
  user: User,
  edit db: State,
  edit tx: Tx,
  first: time.Date,
  length: RunLength,
  request: Request,
) {
  // Just the nights of the run are booked, each as it was asked for.
  claim if succeeds {
    every date: time.Date {
      if 0 <= time.days_between(first, date) < length {
        (old db).nights.row(date) is none and is_saved_as(db, date, user, request)
      } else {
        db.nights.row(date) == (old db).nights.row(date)
      }
    }
  }

  claim if succeeds { stretches.still_fit(old db, db, db.tonight(tx.now)) }

  access.permit(user, :book_nights)
  night = checked_night(db, user, request)
  last = first.plus_days(length - 1) else fail too_far_ahead()
  dates = first.through(last)
  check_free(db, dates, db.tonight(tx.now))
  before = copy db
  put_each(edit db.nights, dates, night)
  check_stretches(before, db, tx.now)
}

fn put_each(edit nights: store.Table<time.Date, Night>, dates: [time.Date], night: Night) {
  claim every date: time.Date {
    nights.row(date) == if dates.has(date) { some(night) } else { (old nights).row(date) }
  }

  for date in dates { nights.put(date, night) }
}

export mutation update(
  user: User,
  edit db: State,
  edit tx: Tx,
  date: time.Date,
  change: Edit<Request>,
) -> Request {
  claim if succeeds {
    is_saved_as(db, date, user, result) and db.nights.differs_only_at((old db).nights, date)
  }

  claim if succeeds { stretches.still_fit(old db, db, db.tonight(tx.now)) }

  saved = access.night(db, user, tx.now, date, :change)
  request = change.over(booking_of(date, saved).request)
  before = copy db
  db.nights.put(date, checked_night(db, user, request))
  check_stretches(before, db, tx.now)
  request
}

export mutation cancel(user: User, edit db: State, edit tx: Tx, seen: Seen<Booking>) {
  claim if succeeds {
    db.nights.row(seen.value.date) is none
      and db.nights.differs_only_at((old db).nights, seen.value.date)
  }

  date = seen.value.date
  saved = access.night(db, user, tx.now, date, :cancel)
  seen.check_unchanged(booking_of(date, saved))
  db.nights.remove(date)
}

spec fn is_saved_as(db: State, date: time.Date, user: User, request: Request) -> Bool {
  db.nights.row(date) is some(night)
    and night.astronomer_id == user.id
    and night.program == request.program
    and night.filters == request.filters
}

fn check_free(db: State, dates: [time.Date], tonight: time.Date) {
  claim if succeeds {
    every date in dates { date >= tonight and db.nights.row(date) is none }
  }

  for date in dates {
    if date < tonight {
      fail calls.invalid("The night of {night_name(date, tonight)} is over.")
    }

    if not is_bookable(date, tonight) { fail too_far_ahead() }
    if db.nights.get(date) is some(taken) {
      name = account.name_of(db, taken.astronomer_id)
      fail calls.invalid("{name} already has the night of {night_name(date, tonight)}.")
    }
  }
}

// A stretch that a change of crew days has left too full can still be given the filters it lists.
fn check_stretches(before: State, after: State, now: Moment) {
  claim succeeds == every first: time.Date {
    if stretches.begins_on(after, after.tonight(now), first) and not stretches.fits(after, first) {
      stretches.has_nothing_new(before, after, first)
    }
  }

  claim if succeeds and after.observatory.slots == before.observatory.slots {
    stretches.still_fit(before, after, after.tonight(now))
  }

  overfull = stretches.overfull(after, now)
  for done, first in overfull {
    invariant every earlier in overfull[..done] {
      stretches.has_nothing_new(before, after, earlier)
    }

    (listed, wanted) = (stretches.filters_of(before, first), stretches.filters_of(after, first))
    if listed.has_all(wanted) { continue }
    nights = stretches.name_of(after, first, after.tonight(now))
    fail calls.invalid(
      "The nights of {nights} would need {wanted.size} filters with no crew in between, and the wheel only holds {after.observatory.slots}. A manager can add a crew day.",
      field: "filters",
    )
  }
}

fn too_far_ahead() -> calls.CallError {
  calls.invalid("Nights can only be booked two years ahead.")
}

fn checked_night(db: State, user: User, request: Request) -> Night {
  check_filters(db, request.filters)
  Night { astronomer_id: user.id, program: request.program, filters: request.filters }
}

fn check_filters(db: State, filters: [FilterId]) {
  if filters.size > db.observatory.slots {
    capacity = db.observatory.slots.with_noun("filter", "filters")
    fail calls.invalid("The wheel only holds {capacity}.", field: "filters")
  }

  if not filters.all(id => db.filters.has(id)) {
    fail calls.invalid("One of those filters has been removed from the cabinet.", field: "filters")
  }
}
