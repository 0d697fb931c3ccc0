import test_tabs { css }
import server/scenarios
import ./account { signed_in }
import ./main { play }
import ./people { invited }

fn tonight_in(time_zone: state.ZoneName, now: Str) -> Text {
  "{Observatory { time_zone }.tonight(time.parse(now) else panic("that's a time"))}"
}

test "a night lasts until the next morning, by the observatory's clock" {
  // In March, Santiago is three hours behind UTC, and Sydney is eleven ahead.
  expect tonight_in("America/Santiago", "2027-03-02T10:59:59Z") == "2027-03-01"
  expect tonight_in("America/Santiago", "2027-03-02T11:00:00Z") == "2027-03-02"
  expect tonight_in("Australia/Sydney", "2027-03-01T20:59:59Z") == "2027-03-01"
  expect tonight_in("Australia/Sydney", "2027-03-01T21:00:00Z") == "2027-03-02"
  expect tonight_in("UTC", "2028-01-01T03:00:00Z") == "2027-12-31"
}

test "a night ends at the same hour on the morning that the clocks change" {
  expect tonight_in("Europe/Madrid", "2027-03-28T05:59:59Z") == "2027-03-27"
  expect tonight_in("Europe/Madrid", "2027-03-28T06:00:00Z") == "2027-03-28"
}

test "a manager moves the observatory to Hawaii, where it's still yesterday"
    with scenarios, test_tabs {
  play(() => {
    tab = signed_in("admin").open_tab("/settings")
    expect tab.is_visible("By these settings, tonight is Mon, Mar 1.")
    tab.type("Time zone", "honol")
    tab.click(css("[role=option]", text: "Pacific/Honolulu"))
    tab.click("Save")
    expect tab.is_visible("By these settings, tonight is Sun, Feb 28.")
  })
}

test "the settings are refused from anyone else, or with a made-up zone" with scenarios {
  play(() => {
    (manager, (tom, _)) = (signed_in("admin"), invited("tom", :technician))
    saved = manager.send(Server.observatory.site()).settings
    expect tom.send(Server.observatory.update(Edit.of(saved, Settings {
      ..saved,
      slots: 6,
    }))) fails e and e.kind is :forbidden

    on_mars = Settings { ..saved, time_zone: "Mars/Olympus" }
    expect manager.send(Server.observatory.update(Edit.of(saved, on_mars))) fails e
      and e.message == "Choose a time zone from the list."
  })
}
