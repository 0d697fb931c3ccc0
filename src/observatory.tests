import test_tabs { css }
import server/scenarios { wait }
import ./helpers/accounts { signed_in }
import ./helpers/shorthand { march }
import ./helpers/team { Team, team }
import ./main { play }

fn tonight_in(time_zone: state.ZoneName, now: Str) -> Text {
  "{Observatory { time_zone }.tonight(time.parse(now) else panic("that's a time"))}"
}

test "a night lasts until the next morning, by the observatory's clock" {
  // In March, Santiago is three hours behind UTC, and Sydney is eleven ahead.
  expect tonight_in("America/Santiago", "2027-03-02T10:59:59Z") == "2027-03-01"
  expect tonight_in("America/Santiago", "2027-03-02T11:00:00Z") == "2027-03-02"
  expect tonight_in("Australia/Sydney", "2027-03-01T20:59:59Z") == "2027-03-01"
  expect tonight_in("Australia/Sydney", "2027-03-01T21:00:00Z") == "2027-03-02"
  expect tonight_in("UTC", "2028-01-01T03:00:00Z") == "2027-12-31"
}

test "a night ends at the same hour on the morning that the clocks change" {
  expect tonight_in("Europe/Madrid", "2027-03-28T05:59:59Z") == "2027-03-27"
  expect tonight_in("Europe/Madrid", "2027-03-28T06:00:00Z") == "2027-03-28"
}

test "a manager moves the observatory to Hawaii, where it's still yesterday"
    with scenarios, test_tabs {
  play(() => {
    tab = signed_in("admin").open_tab("/settings")
    expect tab.is_visible("By these settings, tonight is Mon, Mar 1.")
    tab.type("Time zone", "honol")
    tab.click(css("[role=option]", text: "Pacific/Honolulu"))
    tab.click("Save")
    expect tab.is_visible("By these settings, tonight is Sun, Feb 28.")
  })
}

test "the settings are refused from anyone else, or with a made-up zone" with scenarios {
  play(() => {
    crew = team()
    expect crew.tom.send(crew.settings_call(it => it.slots = 6)) fails e and e.kind is :forbidden
    expect crew.edit_settings(it => it.time_zone = "Mars/Olympus") fails e
      and e.message == "Choose a time zone from the list."
  })
}

// ## Moving tonight

// Returns the date that tonight then has.
fn set_clock(crew: Team, time_zone: Text, night_ends: MorningHour) -> time.Date {
  crew.edit_settings(it => {
    it.time_zone = time_zone
    it.night_ends = night_ends
  })

  crew.manager.send(Server.observatory.site()).tonight
}

fn refusal(verb: Str, night: Str) -> Text {
  "That would {verb} the night of {night}, which is booked. Try at another time of day."
}

test "the settings can't bring back a booked night, and none of the form is saved"
    with scenarios, test_tabs {
  play(() => {
    crew = team()
    crew.book(crew.ann, 1, "B")
    wait(24h)
    (saved, tab) =
      (crew.manager.send(Server.observatory.site()), crew.manager.open_tab("/settings"))
    tab.type("Telescope's name", "The Clark")
    tab.type("The night ends at", "12")
    tab.click("Save")
    expect tab.is_visible(refusal("bring back", "Mar 1"))
    expect set_clock(crew, "America/Santiago", 8) fails e
      and e.message == refusal("bring back", "Mar 1")
    expect crew.manager.send(Server.observatory.site()) == saved

    tab.close()
    wait(3h + 30m)
    expect set_clock(crew, "UTC", 12) == march(2)
  })
}

test "the settings can't end a booked night" with scenarios {
  play(() => {
    crew = team()
    crew.book(crew.ann, 1, "B")
    wait(21h)
    expect set_clock(crew, "UTC", 5) fails e and e.message == refusal("end", "Mar 1")
  })
}

test "the settings can move tonight either way across a night that isn't booked" with scenarios {
  play(() => {
    crew = team()
    crew.book(crew.ann, 2, "B")
    wait(21h)
    expect set_clock(crew, "UTC", 5) == march(2)
    expect set_clock(crew, "UTC", 8) == march(1)
  })
}

test "a move of two days is refused for the booked night in between" with scenarios {
  play(() => {
    crew = team()
    _ = set_clock(crew, "Pacific/Kiritimati", 5)
    crew.book(crew.ann, 2, "B")
    wait(31h)
    expect crew.manager.send(Server.observatory.site()).tonight == march(3)
    expect set_clock(crew, "Pacific/Pago_Pago", 8) fails e
      and e.message == refusal("bring back", "Mar 2")
  })
}

// None of these changes its clocks in the first week of March.
table Place  | zone: Str            | hours_ahead: Int {
  pago_pago  | "Pacific/Pago_Pago"  | -11
  santiago   | "America/Santiago"   | -3
  utc        | "UTC"                | 0
  kiritimati | "Pacific/Kiritimati" | 14
}

type Hour = Int where 0 <= it < 24

// Tonight's day of March, at `hour` on March 4 in UTC.
fn day_at(hour: Hour, place: Place, night_ends: MorningHour) -> Int {
  4 + (hour + place.hours_ahead - night_ends).floor_div(24)
}

test "a change is refused just if it crosses a booked night, and names the earliest" (
  hour: Hour,
  from: (Place, MorningHour),
  to: (Place, MorningHour),
  is_booked: [Bool; 4],
) with scenarios {
  set_time_limit(2m)
  play(() => {
    crew = team()
    _ = set_clock(crew, from.0.zone, from.1)
    booked = [2, 3, 4, 5].filter(day => is_booked[day - 2])
    for day in booked { crew.book(crew.ann, day, "B") }
    wait(63h + 1h * hour)

    (was, wanted) = (day_at(hour, from.0, from.1), day_at(hour, to.0, to.1))
    if booked.first_where(day => (day < was) != (day < wanted)) is some(day) {
      expect set_clock(crew, to.0.zone, to.1) fails e
        and e.message == refusal(if day < was { "bring back" } else { "end" }, "Mar {day}")
      expect crew.manager.send(Server.observatory.site()).tonight == march(was)
    } else {
      expect set_clock(crew, to.0.zone, to.1) == march(wanted)
    }
  })
}
