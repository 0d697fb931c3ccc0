// The settings, which say how big the wheel is and when one night gives way to the next.
import calls { Edit }
import time
import tzdata
import server/backend { Now, Staff, Tx, User }
import ../share/booking { night_name }
import ./state { MorningHour, Observatory, SiteName, SlotCount, State, ZoneName }
import ./stretches

// `time_zone` is only optional because the page's picker can be left blank.
pub data Settings { name: SiteName, slots: SlotCount, time_zone: Text?, night_ends: MorningHour }

pub data Site { settings: Settings, tonight: time.Date }

export query site(_: User, db: State, now: Now) -> Site {
  Site { settings: settings_of(db.observatory), tonight: db.tonight(now) }
}

export query time_zones(_: Staff) -> List<Text> { tzdata.names() }

export mutation update(_: Staff, edit db: State, edit tx: Tx, change: Edit<Settings>) -> Settings {
  Settings { name, slots, time_zone, night_ends } = change.over(settings_of(db.observatory))
  zone = ZoneName.of(time_zone else "")
    else fail calls.invalid("Choose a time zone from the list.", field: "time_zone")

  if db.wheel.all().keys().last() is some(last_full) and last_full > slots {
    fail calls.invalid("Slot {last_full} has to be emptied first.", field: "slots")
  }

  (was_tonight, is_smaller) = (db.tonight(tx.now), slots < db.observatory.slots)
  db.observatory = Observatory { name, slots, time_zone: zone, night_ends }
  check_crosses_no_booking(db, was_tonight, db.tonight(tx.now))
  if db.overfull_night(tx.now) is some(date) {
    fail calls.invalid(
      "The night of {night_name(date, db.tonight(tx.now))} needs more slots than that.",
      field: "slots",
    )
  }

  if is_smaller and stretches.overfull(db, tx.now).first() is some(first) {
    nights = stretches.name_of(db, first, db.tonight(tx.now))
    fail calls.invalid(
      "The nights of {nights} need more slots than that, with no crew in between.",
      field: "slots",
    )
  }

  settings_of(db.observatory)
}

// A new time zone or hour can move tonight by up to two days, either way.
fn check_crosses_no_booking(db: State, from: time.Date, to: time.Date) {
  claim succeeds == every date: time.Date {
    if db.nights.row(date) is not none { (date < from) == (date < to) }
  }

  (first, last) = (min(from, to), max(from, to))
  earliest =
    first.through(last).first_where(date => date < last and db.nights.has(date)) else return
  (verb, night) = (if from < to { "end" } else { "bring back" }, night_name(earliest, from))
  fail calls.invalid(
    "That would {verb} the night of {night}, which is booked. Try at another time of day."
  )
}

fn settings_of(observatory: Observatory) -> Settings {
  Observatory { name, slots, time_zone, night_ends } = observatory
  Settings { name, slots, time_zone, night_ends }
}
