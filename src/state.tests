// These tests break each rule in rules.stet on purpose. The mutations never do, so nothing else
// would notice if a rule were weakened or removed.
import ./team { march }

fn filter_named(name: FilterName) -> Filter {
  Filter { label: Label { name, center: 500.0, width: 100.0 } }
}

fn night_of(astronomer_id: Text, filters: FilterList = ["b"]) -> Night {
  Night { astronomer_id, program: "Cepheids", filters }
}

// Tonight is March 2. Ann has that night and had the one before, and the wheel has two slots.
fn sample() -> State {
  var sample = State { observatory: Observatory { slots: 2 } }
  sample.filters.insert("b", filter_named("B"))
  sample.filters.insert("v", filter_named("V"))
  sample.filters.insert("r", filter_named("R"))
  sample.nights.insert(march(1), night_of("ann"))
  sample.nights.insert(march(2), night_of("ann", ["b", "v"]))
  sample
}

// Returns the rule that this edit of the sample breaks, if any.
fn broken_by(user_id: Str, role: Role, make_edit: fn(edit State)) -> Text? {
  (before, noon) = (sample(), march(2).start_of_day() + 12h)
  var after = copy before, tx = saved_state.fake_tx(user_id, noon, role.rank())
  make_edit(edit after)
  saved_state.run_rules(before, after, edit tx)
  tx.broken_rule.map(rule => Text(rule.text()))
}

test "only a manager can set someone else's name" {
  expect broken_by("ann", :astronomer, db => db.names.put("ann", "Ann")) is none
  expect broken_by("meg", :manager, db => db.names.put("ann", "Ann")) is none
  expect broken_by("tom", :technician, db => db.names.put("ann", "Ann"))
    == "only a manager can set someone else's name"
}

test "only the day crew can change the cabinet" {
  expect broken_by("tom", :technician, db => db.filters.put("x", filter_named("X"))) is none
  expect broken_by("ann", :astronomer, db => db.filters.put(each("b", "x"), filter_named("X")))
    == "only the day crew can change the cabinet"
}

test "only a manager can change the settings" {
  expect broken_by("meg", :manager, db => db.observatory.slots = 6) is none
  expect broken_by("tom", :technician, db => db.observatory.slots = 6)
    == "only a manager can change the settings"
}

test "the time zone is a known one" { expect ZoneName.of("Mars/Olympus") is none }

test "astronomers edit only their own nights" {
  expect broken_by("ann", :astronomer, db => db.nights.put(march(each(2, 3)), night_of("ann")))
    is none
  expect broken_by("ann", :astronomer, db => db.nights.remove(march(2))) is none
  expect broken_by("meg", :manager, db => db.nights.remove(march(2))) is none

  rule = "astronomers edit only their own nights"
  role = each(Role.astronomer, Role.manager)
  expect broken_by("bo", role, db => db.nights.put(march(2), night_of(each("ann", "bo")))) == rule
  expect broken_by("bo", role, db => db.nights.put(march(3), night_of("ann"))) == rule
  expect broken_by("bo", :astronomer, db => db.nights.remove(march(2))) == rule
}

test "a technician can't book a night" {
  expect broken_by("tom", :technician, db => db.nights.put(march(3), night_of("tom")))
    == "a technician can't book a night"
}

test "a night that's over never changes" {
  rule = "a night that's over never changes"
  expect broken_by("ann", :astronomer, db => db.nights.put(march(1), night_of("ann", ["v"])))
    == rule
  expect broken_by("meg", :manager, db => db.nights.remove(march(1))) == rule
}

test "every coming night fits the wheel" {
  rule = "every coming night fits the wheel"
  too_many = night_of("ann", ["b", "v", "r"])
  expect broken_by("ann", :astronomer, db => db.nights.put(march(each(2, 3)), too_many)) == rule
  expect broken_by("meg", :manager, db => db.observatory.slots = 1) == rule
}

test "a night's filters are the cabinet's" {
  expect broken_by("ann", :astronomer, db => db.nights.put(march(3), night_of("ann", ["x"])))
    == "a night's filters are the cabinet's"
}
