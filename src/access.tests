import server/access_test { Customer }
import server/scenarios { anonymous }
import server/two_worlds
import ./account { joined, signed_in }
import ./cabinet { broadband }
import ./main { play }
import ./nights { Request }
import ./people { invited }
import ./state { FilterName, Program }
import ./team { march }

// This fails if someone can use what their role shouldn't. It finds each export by itself. What's
// listed as shared is the one observatory that everybody works at.
test "each route is kept to its role" with scenarios {
  set_time_limit(5m)
  access_test.run(play, set_up_users, [
    :shared("/_calls/account/join"),
    :shared("/_calls/reset/*"),
    :shared("/_calls/cabinet/*"),
    :shared("/_calls/logbook/*"),
    :shared("/_calls/nights/added_swaps"),
    :shared("/_calls/observatory/site"),
    :shared("/_calls/schedule/*"),
    :shared("/_calls/swaps/*"),
  ])
}

// The test above lets a `:shared` route send anything. This one plays a scene twice, changing only
// a secret, and fails if any route then sends an outsider something different.
test "only a manager can tell what someone's email address is" with scenarios {
  set_time_limit(5m)
  two_worlds.run(play, worlds => {
    (manager, (bo, _), (tom, _)) = (signed_in("admin"), invited("bo"), invited("tom", :technician))
    _ = worlds.secretly_either(
      owner: manager,
      outsiders: [bo, tom, anonymous()],
      () => manager.post_call(Server.people.invite("Ann", "ann@example.com", :astronomer)),
      () => manager.post_call(Server.people.invite("Ann", "amy@example.com", :astronomer)),
    )
  })
}

// What a role may use comes after `except`, so that a route that's added later is refused too.
const not_for_astronomers = "/_calls/cabinet/* /_calls/swaps/* except /_calls/cabinet/list"

// This is called for each of two users, on one server.
fn set_up_users(name: Str) -> Customer {
  (astronomer, signed_out, manager) = (joined(name), joined("old-{name}"), signed_in("admin"))
  expect signed_out.post("/_calls/sign_out", "").status() == 204
  ((technician, _), (leaver, leaver_id)) =
    (invited("crew-{name}", :technician), invited("left-{name}", :technician))
  day = if name == access_test.names[0] { 10 } else { 20 }
  filter_id = technician.send(Server.cabinet.add(broadband(FilterName.of(name) else "V", 551.0)))
  request = Request { program: Program.of(name) else "Cepheids", filters: [filter_id] }
  astronomer.send(Server.nights.book(march(day), 2, request))
  Customer {
    people: [copy astronomer, copy technician],
    staff: [copy manager],
    staff_only: ["/_calls/people/*", "/_calls/observatory/* except /_calls/observatory/site"],
    refused: [
      (signed_out, "/_calls/account/me"),
      (astronomer, not_for_astronomers),
      (technician, "/_calls/nights/book"),
    ],
    leavers: [(leaver, manager.new_call(Server.people.set_disabled(leaver_id, true)))],
  }
}
