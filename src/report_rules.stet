// What a report on a night has to say, given the saved rows and the plan. None of this runs.
part of schedule

spec fn is_the_report_on(db: State, now: Moment, date: time.Date, found: Report?) -> Bool {
  report = found else return db.nights.row(date) is none
  report.booking.date == date and is_true_now(db, now, report)
}

spec fn is_true_now(db: State, now: Moment, report: Report) -> Bool {
  planned = forecast.afternoons(db, forecast.planned_days(db, now))
  forecast.is_the_plan(db, db.tonight(now), planned)
    and is_true_report(db, db.tonight(now), planned, report)
}

// It lists just the saved night's filters. Unless the night is over, it has that afternoon's moves
// and wheel, and says truly where each filter stands.
spec fn is_true_report(
  db: State,
  tonight: time.Date,
  planned: [Afternoon],
  report: Report,
) -> Bool {
  date = report.booking.date
  saved = db.nights.row(date) else return false
  if report.needs.map(need => need.glass.id) != saved.filters { return false }
  if report.has_crew != stretches.has_crew(db, date) { return false }
  if date < tonight {
    return report.chores.is_empty()
      and every need in report.needs { need.standing is :night_is_over }
  }

  any i in 0..planned.size {
    planned[i].date == date
      and shows(report.chores, report.wheel, planned[i])
      and every need in report.needs {
        is_true_standing(db, tonight, planned, i, need.glass.id, need.standing)
      }
  }
}

// No swap is missing for want of a night to report it on, and none is made up.
spec fn are_the_free_afternoons(db: State, planned: [Afternoon], free: [FreeAfternoon]) -> Bool {
  (every afternoon in planned {
    afternoon.moves.is_empty()
      or db.nights.row(afternoon.date) is not none
      or any shown in free { shown.date == afternoon.date }
  })
    and every shown in free {
      db.nights.row(shown.date) is none and any afternoon in planned {
        afternoon.date == shown.date and shows(shown.chores, shown.wheel, afternoon)
      }
    }
}

spec fn moves_of(chores: [Chore]) -> [Move] { chores.map(chore => chore.move) }

spec fn names_its_moves(chores: [Chore]) -> Bool {
  every chore in chores {
    chore.remove?.id == chore.move.remove and chore.load.id == chore.move.load
  }
}

spec fn shows(chores: [Chore], wheel: [Glass?], afternoon: Afternoon) -> Bool {
  moves_of(chores) == afternoon.moves
    and names_its_moves(chores)
    and wheel.map(held => held?.id) == afternoon.wheel
}

// Whether that's where the filter stands for the night that follows `planned[i]`.
spec fn is_true_standing(
  db: State,
  tonight: time.Date,
  planned: [Afternoon],
  i: Int,
  id: FilterId,
  standing: Standing,
) -> Bool {
  if not (0 <= i < planned.size) { return false }
  if forecast.is_out_of_service(db, id) { return standing is :out_of_service }
  is_in_wheel_now = any slot: Int { db.wheel.row(slot) == id }
  has_had_crew = any day: time.Date {
    tonight <= day <= planned[i].date and stretches.has_crew(db, day)
  }

  match standing {
    :in_slot(slot) => db.wheel.row(slot) == id
      and every afternoon in planned[..i + 1] { not forecast.opens(afternoon.moves, slot) }
    :due(date) => not is_in_wheel_now and goes_in_to_stay(planned[..i + 1], id, date)
    :out_and_back(date) => is_in_wheel_now and goes_in_to_stay(planned[..i + 1], id, date)
    :no_room => has_had_crew and not planned[i].wheel.has(id)
    :no_crew => not has_had_crew and not planned[i].wheel.has(id)
    :out_of_service | :night_is_over => false
  }
}

// It's loaded on that date, and is in the wheel after each afternoon from then on.
spec fn goes_in_to_stay(planned: [Afternoon], id: FilterId, date: time.Date) -> Bool {
  any first in 0..planned.size {
    planned[first].date == date
      and (any move in planned[first].moves { move.load == id })
      and every later in first..planned.size { planned[later].wheel.has(id) }
  }
}

// ## What an astronomer relies on

// "Filters in place" means that they're all in the wheel now, and that the crew has nothing to do
// for that night. Any swap that afternoon is for a later night of its stretch.
pub proof fn in_place_means_ready(
  db: State,
  tonight: time.Date,
  planned: [Afternoon],
  report: Report,
) {
  require forecast.is_the_plan(db, tonight, planned), is_true_report(db, tonight, planned, report)
  require db.is_valid()
  require every need in report.needs { need.standing is :in_slot(_) }
  claim every id: FilterId {
    if forecast.needs(db, report.booking.date, id) {
      any slot: Int { db.wheel.row(slot) == id }
    }
  }

  claim every chore in report.chores {
    not forecast.needs(db, report.booking.date, chore.move.load)
      and stretches.lists(db, report.booking.date, chore.move.load)
  }

  prove every i in 0..planned.size {
    if planned[i].date == report.booking.date and every need in report.needs {
      is_true_standing(db, tonight, planned, i, need.glass.id, need.standing)
    } {
      every move in planned[i].moves {
        not forecast.needs(db, planned[i].date, move.load)
          and stretches.lists(db, planned[i].date, move.load)
      }
    }
  } by {
    prove forecast.is_right_afternoon(db, forecast.wheel_before(db, planned, i), planned[i])
    prove every need in report.needs {
      forecast.wheel_before(db, planned, i).has(need.glass.id)
    } by {
      if need.standing is :in_slot(slot) { stays_unless_opened(db, tonight, planned, slot, i) }
    }

    prove every move in planned[i].moves { not forecast.needs(db, planned[i].date, move.load) }
  }
}

// If the crew follows the plan, each night of a stretch that fits has all of its filters that are
// in service. So does a crew day's own night, whether or not its stretch fits. No filter is ever in
// two slots. rules.stet proves that every change keeps the first two conditions.
pub proof fn no_night_is_left_short(db: State, tonight: time.Date, planned: [Afternoon]) {
  require db.is_valid(), db.nights_fit_from(tonight), forecast.is_the_plan(db, tonight, planned)
  claim every afternoon in planned {
    every day: time.Date {
      if day >= tonight
          and stretches.has_crew(db, day)
          and stretches.includes(db, day, afternoon.date)
          and (day == afternoon.date or stretches.fits(db, day)) {
        is_ready_for(db, afternoon.date, afternoon.wheel)
      }
    }
  }

  claim every afternoon in planned { planner.has_no_filter_twice(afternoon.wheel) }

  prove every i in 0..planned.size { planner.has_no_filter_twice(planned[i].wheel) } by {
    no_filter_twice_after(db, tonight, planned, i + 1)
  }

  prove every i in 0..planned.size {
    every first in 0..=i {
      if stretches.has_crew(db, planned[first].date)
          and stretches.includes(db, planned[first].date, planned[i].date)
          and (first == i or stretches.fits(db, planned[first].date)) {
        is_ready_for(db, planned[i].date, planned[i].wheel)
      }
    }
  } by {
    no_filter_twice_after(db, tonight, planned, first)
    readies_the_night(
      db,
      forecast.wheel_before(db, planned, first),
      planned[first],
      planned[i].date,
    )
    stays_without_crew(db, tonight, planned, first, i)
  }
}

spec fn is_ready_for(db: State, date: time.Date, wheel: [FilterId?]) -> Bool {
  every id: FilterId {
    if forecast.needs(db, date, id) and db.is_in_service(id) { wheel.has(id) }
  }
}
