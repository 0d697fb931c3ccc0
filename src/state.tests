// These tests break each rule in rules.stet on purpose. The mutations never do, so nothing else
// would notice if a rule were weakened or removed.

fn filter_named(name: FilterName) -> Filter {
  Filter { label: Label { name, center: 500.0, width: 100.0 } }
}

fn sample() -> State {
  var sample = State {}
  sample.filters.insert("b", filter_named("B"))
  sample
}

// Returns the rule that this edit of the sample breaks, if any.
fn broken_by(user_id: Str, role: Role, make_edit: fn(edit State)) -> Text? {
  before = sample()
  var after = copy before, tx = saved_state.fake_tx(user_id, Moment.epoch(), role.rank())
  make_edit(edit after)
  saved_state.run_rules(before, after, edit tx)
  tx.broken_rule.map(rule => Text(rule.text()))
}

test "only a manager can set someone else's name" {
  expect broken_by("ann", :astronomer, db => db.names.put("ann", "Ann")) is none
  expect broken_by("meg", :manager, db => db.names.put("ann", "Ann")) is none
  expect broken_by("tom", :technician, db => db.names.put("ann", "Ann"))
    == "only a manager can set someone else's name"
}

test "only the day crew can change the cabinet" {
  expect broken_by("tom", :technician, db => db.filters.put("x", filter_named("X"))) is none
  expect broken_by("ann", :astronomer, db => db.filters.put(each("b", "x"), filter_named("X")))
    == "only the day crew can change the cabinet"
}

test "only a manager can change the settings" {
  expect broken_by("meg", :manager, db => db.observatory.slots = 6) is none
  expect broken_by("tom", :technician, db => db.observatory.slots = 6)
    == "only a manager can change the settings"
}

test "the time zone is a known one" {
  expect broken_by("meg", :manager, db => db.observatory.time_zone = "Mars/Olympus")
    == "the time zone is a known one"
}
