// How each booked night stands: which of its filters are in place, and what the crew has yet to do.
part report_rules
part proofs/schedule

import time
import server/backend { Now, User }
import ./access
import ./account
import ./cabinet { Glass, glass }
import ./forecast
import ./forecast { Afternoon, Demand, Move }
import ./nights { Booking, booking_of }
import ./planner
import ./state { FilterId, Night, State }
import ./stretches

// Where a filter stands for one night. The dates are of the afternoon that it's to be loaded.
pub type Standing =
  | in_slot(Int)  // It's in the wheel, and the plan leaves it there until that night.
  | due(time.Date)
  | out_and_back(time.Date)  // It's in the wheel, but has to make way for an earlier night.
  | out_of_service
  | no_room  // Every slot is taken by a filter that's needed as soon.
  | no_crew  // It's not in the wheel, and there's no crew day before that night.
  | night_is_over

// Why the plan leaves a night without a filter that's in service. Once a crew has come, it has
// loaded all that there's room for.
pub fn why_left_out(night: time.Date, first_crew_day: time.Date) -> Standing {
  if night < first_crew_day { :no_crew } else { :no_room }
}

pub data Need { glass: Glass, standing: Standing }

// A move, with what the crew needs to know to make it. It has a `later_night` if the filter
// isn't for that afternoon's own.
pub data Chore {
  move: Move,
  remove: Glass?,
  load: Glass,
  removed_until: time.Date?,
  later_night: time.Date?,
}

// `wheel` is as the plan will leave it. A night that's over has no wheel and no chores.
pub data Report {
  booking: Booking,
  astronomer: Text,
  needs: List<Need>,
  has_crew: Bool,
  chores: List<Chore> = [],
  wheel: List<Glass?> = [],
  is_mine: Bool,
  may_edit: Bool,
  may_cancel: Bool,
}

pub data Slot { key number: Int, glass: Glass?, next_needed: time.Date? }

pub data Board {
  site_name: Text,
  date: time.Date,
  has_filters: Bool,
  has_crew: Bool,
  next_crew_day: time.Date,
  slots: List<Slot>,
  chores: List<Chore>,
  tonight: Report?,
  upcoming: List<Report>,
}

const upcoming_count = 4

// `upcoming` has the next few nights, and the user's own next one even if that's further off.
export query board(user: User, db: State, now: Now) -> Board {
  // What the crew sees in each slot is what it holds.
  claim succeeds and result.slots.size == db.observatory.slots
  claim succeeds and every index, slot in result.slots {
    slot.number == index + 1 and slot.glass?.id == db.wheel.row(slot.number)
  }

  claim succeeds and result.date == db.tonight(now)
  claim succeeds and is_the_report_on(db, now, result.date, result.tonight)
  claim succeeds and every report in result.upcoming { is_true_now(db, now, report) }

  // Their list keeps the plan's rules, and is the one that swaps.record_planned accepts.
  claim succeeds
    and forecast.is_right_list(db, result.date, forecast.saved_wheel(db), moves_of(result.chores))
  claim succeeds and names_its_moves(result.chores)
  claim if forecast.todays_moves(db, now) returns moves {
    succeeds and moves_of(result.chores) == moves
  }

  outlook = outlook_for(user, db, now)
  later = db.coming_nights(now).filter(((date, _)) => date > outlook.tonight)
  my_next = later.find_where(((_, night)) => night.astronomer_id == user.id)
  var upcoming = List<Report>()
  for i, (date, night) in later {
    if i < upcoming_count or i == my_next { upcoming.push(outlook.report(date, night)) }
  }

  tomorrow = outlook.tonight.plus_days(1) else panic("it's not yet the year 9999")
  Board {
    site_name: db.observatory.name,
    date: outlook.tonight,
    has_filters: db.filters.size() > 0,
    has_crew: stretches.has_crew(db, outlook.tonight),
    next_crew_day: stretches.first_crew_day(db, tomorrow),
    slots: outlook.slots(),
    chores: outlook.todays_chores(),
    tonight: outlook.report_if_booked(outlook.tonight),
    upcoming,
  }
}

// It's none if nobody has booked that night.
export query night(user: User, db: State, now: Now, date: time.Date) -> Report? {
  claim succeeds and is_the_report_on(db, now, date, result)

  outlook_for(user, db, now).report_if_booked(date)
}

pub data Calendar {
  tonight: time.Date,
  first: time.Date,
  reports: List<Report>,
  mine: List<Report>,
  without_crew: List<time.Date>,
}

// `reports` has the booked nights of the month that `day` is in, which is this one by default.
// `mine` has the user's coming nights, in any month. `without_crew` leaves out the days that are
// over, since the weekdays may have been different then.
export query calendar(user: User, db: State, now: Now, day: time.Date?) -> Calendar {
  claim succeeds and every report in result.reports { is_true_now(db, now, report) }
  claim succeeds and every report in result.mine { is_true_now(db, now, report) }

  outlook = outlook_for(user, db, now)
  month = (day else outlook.tonight).year_month()
  booked = db.nights.all().from(month.first_day()).through(month.last_day()).to_list()
  mine = db.coming_nights(now).filter(((_, night)) => night.astronomer_id == user.id)
  coming = max(month.first_day(), outlook.tonight).through(month.last_day())
  Calendar {
    tonight: outlook.tonight,
    first: month.first_day(),
    reports: booked.map(((date, night)) => outlook.report(date, night)),
    mine: mine.map(((date, night)) => outlook.report(date, night)),
    without_crew: coming.filter(date => not stretches.has_crew(db, date)),
  }
}

// An afternoon whose own night is free, but that has swaps for later ones.
pub data FreeAfternoon { date: time.Date, chores: List<Chore>, wheel: List<Glass?> }

pub data Plan { tonight: time.Date, slots: Int, reports: List<Report>, free: List<FreeAfternoon> }

// Every coming night that's booked, and every other afternoon that has a swap.
export query plan(user: User, db: State, now: Now) -> Plan {
  claim succeeds
    and result.reports.map(report => report.booking.date)
      == forecast.booked_nights(db, now).map(night => night.date)
  claim succeeds and every report in result.reports { is_true_now(db, now, report) }
  claim succeeds
    and are_the_free_afternoons(
      db,
      forecast.afternoons(db, forecast.planned_days(db, now)),
      result.free,
    )

  outlook = outlook_for(user, db, now)
  reports = db.coming_nights(now).map(((date, night)) => outlook.report(date, night))
  Plan {
    tonight: outlook.tonight,
    slots: db.observatory.slots,
    reports,
    free: outlook.free_afternoons(),
  }
}

// The plan for every coming night, worked out once for a query. `days` and `afternoons` have the
// same dates in the same order.
type Outlook {
  user: read User,
  db: read State,
  tonight: time.Date,
  first_crew_day: time.Date,
  days: List<Demand>,
  afternoons: List<Afternoon>,
}
  claim forecast.is_the_plan(@db, @tonight, @afternoons)
  claim stretches.is_first_crew_day(@db, @tonight, @first_crew_day)

fn outlook_for(user: User, db: State, now: Moment) -> Outlook {
  (tonight, days) = (db.tonight(now), forecast.planned_days(db, now))
  afternoons = forecast.afternoons(db, days)
  first_crew_day = stretches.first_crew_day(db, tonight)
  Outlook { user, db, tonight, first_crew_day, days, afternoons }
}

fn Outlook.slots(self) -> List<Slot> {
  held = @db.slots()
  List.filled_by(held.size, index => Slot {
    number: index + 1,
    glass: @glass_in(held[index]),
    next_needed: if held[index] is some(id) { forecast.next_need(@days, id) } else { none },
  })
}

fn Outlook.todays_chores(self) -> List<Chore> {
  if @afternoons.first()?.date == @tonight { @chores(0) } else { [] }
}

fn Outlook.free_afternoons(self) -> List<FreeAfternoon> {
  claim are_the_free_afternoons(@db, @afternoons, result)

  var free = List<FreeAfternoon>()
  for i, afternoon in @afternoons {
    invariant are_the_free_afternoons(@db, @afternoons[..i], free)

    if afternoon.moves.is_empty() or @db.nights.has(afternoon.date) { continue }
    wheel = afternoon.wheel.map(id => @glass_in(id))
    free.push(FreeAfternoon { date: afternoon.date, chores: @chores(i), wheel })
  }

  free
}

fn Outlook.report_if_booked(self, date: time.Date) -> Report? {
  @report(date, try @db.nights.get(date))
}

fn Outlook.report(self, date: time.Date, night: Night) -> Report {
  proved require identical(@db.nights.row(date), some(night))
  claim result.booking.date == date and is_true_report(@db, @tonight, @afternoons, result)

  is_over = date < @tonight
  place = @afternoons.find_where(afternoon => afternoon.date == date)
  var report = Report {
    booking: booking_of(date, night),
    astronomer: account.name_of(@db, night.astronomer_id),
    needs: night.filters.map(id => Need {
      glass: glass(@db, id),
      standing: if place is some(i) { @standing(id, i) } else { :night_is_over },
    }),
    has_crew: stretches.has_crew(@db, date),
    is_mine: night.astronomer_id == @user.id,
    may_edit: access.night_refusal(@user, night, is_over, :change) is none,
    may_cancel: access.night_refusal(@user, night, is_over, :cancel) is none,
  }

  if place is some(i) {
    report.chores = @chores(i)
    report.wheel = @afternoons[i].wheel.map(id => @glass_in(id))
  }

  report
}

// Where a filter stands for the night that follows `afternoons[i]`.
fn Outlook.standing(self, id: FilterId, i: Int) -> Standing {
  require 0 <= i < @afternoons.size
  claim is_true_standing(@db, @tonight, @afternoons, i, id, result)

  if @db.filter(id).fault is not none { return :out_of_service }
  index = @afternoons[i].wheel.find(some(id))
    else return why_left_out(@afternoons[i].date, @first_crew_day)

  last_load = @afternoons[..i + 1].find_last_where(it => it.moves.any(move => move.load == id))
  proof stays_unless_loaded(@db, @tonight, @afternoons, id, index, (last_load else -1) + 1, i + 1)
  loaded = @afternoons[last_load else return :in_slot(index + 1)].date
  if @db.slot_of(id) is none { :due(loaded) } else { :out_and_back(loaded) }
}

fn Outlook.chores(self, i: Int) -> List<Chore> {
  require 0 <= i < @afternoons.size
  claim moves_of(result) == @afternoons[i].moves and names_its_moves(result)

  later = @days[i + 1..]
  @afternoons[i].moves.map(move => Chore {
    move,
    remove: @glass_in(move.remove),
    load: glass(@db, move.load),
    removed_until: if move.remove is some(id) { forecast.next_need(later, id) } else { none },
    later_night: if @days[i].filters.has(move.load) {
      none
    } else {
      forecast.next_need(later, move.load)
    },
  })
}

fn Outlook.glass_in(self, slot: FilterId?) -> Glass? { slot.map(id => glass(@db, id)) }
