import calls { Edit, Seen }
import server/access_test { Customer }
import server/request_search
import server/scenarios { TestClient, anonymous }
import server/two_worlds
import ./cabinet { Glass }
import ./crew_days { Marking }
import ./helpers/accounts { invited, signed_in }
import ./helpers/shorthand { march, monday_to_friday }
import ./helpers/team { broadband }
import ./logbook
import ./main { play }
import ./nights { Request }
import ./people
import ./schedule
import ./state { FilterName, Program }
import ./swaps

// This fails if someone can use what their role shouldn't. It finds each export by itself. What's
// listed as shared is the one observatory that everybody works at.
test "each route is kept to its role" with scenarios {
  set_time_limit(5m)
  access_test.run(play, set_up_users, [
    :shared("/_calls/account/join"),
    :shared("/_calls/reset/*"),
    :shared("/_calls/cabinet/*"),
    :shared("/_calls/crew_days/list"),
    :shared("/_calls/logbook/*"),
    :shared("/_calls/nights/added_swaps"),
    :shared("/_calls/nights/missed_filters"),
    :shared("/_calls/observatory/site"),
    :shared("/_calls/schedule/*"),
    :shared("/_calls/swaps/*"),
  ])
}

// The test above lets a `:shared` route send anything. This one plays a scene twice, changing only
// a secret, and fails if any route then sends an outsider something different.
test "only a manager can tell what someone's email address is" with scenarios {
  set_time_limit(5m)
  two_worlds.run(play, worlds => {
    (manager, (bo, _), (tom, _)) = (signed_in("admin"), invited("bo"), invited("tom", :technician))
    work_a_night(access_test.names[0], bo, tom)
    _ = worlds.secretly_either(
      owner: manager,
      outsiders: [bo, tom, anonymous()],
      () => manager.post_call(Server.people.invite("Ann", "ann@example.com", :astronomer)),
      () => manager.post_call(Server.people.invite("Ann", "amy@example.com", :astronomer)),
    )
  })
}

test "no request breaks a rule or gets a 500" (seed: request_search.Seed) with scenarios {
  set_time_limit(10m)
  request_search.run(play, seed, set_up_users)
}

// What a role may use comes after `except`, so that a route that's added later is refused too.
const not_for_astronomers = "/_calls/cabinet/* /_calls/swaps/* except /_calls/cabinet/list"

// This is called for each of two users, on one server.
fn set_up_users(name: Str) -> Customer {
  (astronomer, signed_out, manager) = (invited(name).0, invited("old-{name}").0, signed_in("admin"))
  expect signed_out.post("/_calls/sign_out", "").status() == 204
  ((technician, technician_id), (leaver, leaver_id)) =
    (invited("crew-{name}"), invited("left-{name}", :technician))
  manager.send(Server.people.set_role(technician_id, :technician))
  work_a_night(name, astronomer, technician)
  look_after_a_spare(name, technician)
  take_days_off(name, manager)
  Customer {
    people: [copy astronomer, copy technician],
    staff: [copy manager],
    staff_only: [
      "/_calls/people/*",
      "/_calls/crew_days/* except /_calls/crew_days/list",
      "/_calls/observatory/* except /_calls/observatory/site",
    ],
    refused: [
      (signed_out, "/_calls/account/me"),
      (astronomer, not_for_astronomers),
      (technician, "/_calls/nights/book"),
    ],
    leavers: [(leaver, manager.new_call(Server.people.set_disabled(leaver_id, true)))],
  }
}

// Sends the requests whose arguments have to agree with what's saved, which the tests can't guess.
fn work_a_night(name: Str, astronomer: TestClient, technician: TestClient) {
  (day, slot) = if name == access_test.names[0] { (2, 4) } else { (20, 5) }
  ids = ["1", "2"].map(n => {
    filter_name = FilterName.of("{name}{n}") else panic("that's short enough")
    technician.send(Server.cabinet.add(broadband(filter_name, 551.0)))
  })

  program = Program.of(name) else panic("that's short enough")
  request = Request { program, filters: [ids[0]] }
  astronomer.send(Server.nights.book(march(day), 3, request))
  change = Edit.of(request, Request { program, filters: [ids[1]] })
  _ = astronomer.send(Server.nights.update(march(day + 1), change))
  technician.send(Server.swaps.record_other(slot, none, ids[1], "Flat fields"))

  // Tonight is given up again, so that the other user's set-up can book it too.
  astronomer.send(Server.nights.book(march(1), 1, request))
  tonight = technician.send(Server.schedule.board()).tonight else panic("it's just been booked")
  technician.send(Server.swaps.record_planned(tonight.chores[0].move))
  astronomer.send(Server.nights.cancel(Seen.of(tonight.booking)))
  recorded = technician.send(Server.logbook.of_night(march(1)))
  technician.send(Server.swaps.undo(recorded[recorded.size - 1].number))
}

fn look_after_a_spare(name: Str, technician: TestClient) {
  details = broadband(FilterName.of("{name}3") else panic("that's short enough"), 658.0)
  spare = Glass { id: technician.send(Server.cabinet.add(details)), details, fault: none }
  technician.send(Server.cabinet.take_out_of_service(Seen.of(spare), "Dusty"))
  technician.send(Server.cabinet.return_to_service(Seen.of(Glass { ..spare, fault: "Dusty" })))
  technician.send(Server.cabinet.delete(Seen.of(spare)))
}

fn take_days_off(name: Str, manager: TestClient) {
  day = if name == access_test.names[0] { 4 } else { 22 }
  manager.send(Server.crew_days.mark(none, Marking {
    first: march(day),
    last: none,
    has_crew: false,
  }))

  // The week is put back, so that the other user's set-up sends the same requests.
  week = manager.send(Server.crew_days.list()).weekdays
  for (from, to) in [(copy week, copy monday_to_friday), (copy monday_to_friday, copy week)] {
    warning = manager.send(Server.crew_days.warning_for_weekdays(to))
    _ = manager.send(Server.crew_days.set_weekdays(warning.digest, Edit.of(from, to)))
  }
}
