// These tests break each rule in rules.stet on purpose. The mutations never do, so nothing else
// would notice if a rule were weakened or removed.
import ./helpers/shorthand { march }

pub fn filter_named(name: FilterName) -> Filter {
  Filter { label: Label { name, center: 500.0, width: 100.0 } }
}

fn night_of(astronomer_id: Text, filters: FilterList = ["b"]) -> Night {
  Night { astronomer_id, program: "Cepheids", filters }
}

fn swap_of(slot: Int, removed: FilterId?, loaded: FilterId?, reason: Reason? = "A test") -> Swap {
  Swap { slot, removed, loaded, reason, technician_id: "tom", at: Moment.epoch(), night: march(2) }
}

// Tonight is March 2. Ann has that night and had the one before, and the wheel has B in
// the first of its two slots.
pub fn sample() -> State {
  var sample = State { observatory: Observatory { slots: 2 } }
  sample.names.insert("bo", "Bo")
  sample.names.insert("tom", "Tom")
  sample.filters.insert("b", filter_named("B"))
  sample.filters.insert("v", filter_named("V"))
  sample.filters.insert("r", filter_named("R"))
  sample.nights.insert(march(1), night_of("ann"))
  sample.nights.insert(march(2), night_of("ann", ["b", "v"]))
  sample.record(swap_of(1, none, "b"))
  sample
}

// Returns the rule that this edit of the sample breaks, if any.
fn broken_by(user_id: Str, role: Role, make_edit: fn(edit State)) -> Text? {
  broken_from(sample(), user_id, role, make_edit)
}

fn noon() -> Moment { march(2).start_of_day() + 12h }

fn broken_from(before: State, user_id: Str, role: Role, make_edit: fn(edit State)) -> Text? {
  var after = copy before, tx = saved_state.fake_tx(user_id, noon(), role.rank())
  make_edit(edit after)
  saved_state.run_rules(before, after, edit tx)
  tx.broken_rule.map(rule => Text(rule.text()))
}

test "only a manager can set someone else's name" {
  expect broken_by("ann", :astronomer, db => db.names.put("ann", "Ann")) is none
  expect broken_by("meg", :manager, db => db.names.put("ann", "Ann")) is none
  expect broken_by("tom", :technician, db => db.names.put("ann", "Ann"))
    == "only a manager can set someone else's name"
}

test "nobody is given a name that another account has" {
  rule = "nobody is given a name that another account has"
  expect broken_by("tom", :technician, db => db.names.put("tom", "BO")) == rule
  expect broken_by("meg", :manager, db => db.names.put(each("tom", "cy"), "BO")) == rule
  expect broken_by("tom", :manager, db => db.names.put("tom", "BO")) == rule
  expect broken_by("bo", :astronomer, db => db.names.put("bo", "BO")) is none

  // Meg has just been added at start-up.
  expect broken_by("meg", :manager, db => db.names.put("meg", "Bo")) is none
}

// Returns the rule that's broken if an invitation is left open while its sender's account is like
// this.
fn broken_by_sender(role: Role, is_disabled: Bool) -> Text? {
  var db = sample(), tx = saved_state.fake_tx("meg", march(2).start_of_day(), Role.manager.rank())
  max = members.add_account(edit tx, "max", members.no_password(), database)
  members.set_role(edit tx, max.id, role.rank(), members.allowed_by_app(), database)
  if is_disabled {
    members.disable(edit tx, max.id, members.allowed_by_app(), database)
  }

  db.inviters.put("cy", max.id)
  saved_state.run_rules(db, db, edit tx)
  tx.broken_rule.map(rule => Text(rule.text()))
}

test "an open invitation's sender is a manager who can sign in" {
  rule = "an open invitation's sender is a manager who can sign in"
  expect broken_by_sender(:manager, false) is none
  expect broken_by_sender(:manager, true) == rule
  expect broken_by_sender(each(Role.astronomer, Role.technician), false) == rule
  expect broken_by("meg", :manager, db => db.inviters.put("cy", "nobody")) == rule
}

test "only the day crew can change the cabinet" {
  expect broken_by("tom", :technician, db => db.filters.put("x", filter_named("X"))) is none
  expect broken_by("ann", :astronomer, db => db.filters.put(each("b", "x"), filter_named("X")))
    == "only the day crew can change the cabinet"
}

test "only a manager can change the settings" {
  expect broken_by("meg", :manager, db => db.observatory.slots = 6) is none
  expect broken_by("tom", :technician, db => db.observatory.slots = 6)
    == "only a manager can change the settings"
}

test "only a manager can change the crew days" {
  rule = "only a manager can change the crew days"
  role = each(Role.astronomer, Role.technician)
  expect broken_by("tom", role, db => db.crew_weekdays = [:monday]) == rule
  expect broken_by("tom", role, db => db.crew_marks.put(march(3), false)) == rule
  expect broken_by("meg", :manager, db => db.crew_weekdays = [:monday]) is none
}

test "only a date that can be booked is marked or cleared" {
  rule = "only a date that can be booked is marked or cleared"
  too_far = march(2).plus_days(731) else panic("that's a date")
  expect broken_by("meg", :manager, db => db.crew_marks.put(march(2), false)) is none
  expect broken_by("meg", :manager, db => db.crew_marks.put(each(march(1), too_far), false)) == rule
}

test "the time zone is a known one" { expect ZoneName.of("Mars/Olympus") is none }

test "astronomers edit only their own nights" {
  expect broken_by("ann", :astronomer, db => db.nights.put(march(each(2, 3)), night_of("ann")))
    is none
  expect broken_by("ann", :astronomer, db => db.nights.remove(march(2))) is none
  expect broken_by("meg", :manager, db => db.nights.remove(march(2))) is none

  rule = "astronomers edit only their own nights"
  role = each(Role.astronomer, Role.manager)
  expect broken_by("bo", role, db => db.nights.put(march(2), night_of(each("ann", "bo")))) == rule
  expect broken_by("bo", role, db => db.nights.put(march(3), night_of("ann"))) == rule
  expect broken_by("bo", :astronomer, db => db.nights.remove(march(2))) == rule
}

test "a technician can't book a night" {
  expect broken_by("tom", :technician, db => db.nights.put(march(3), night_of("tom")))
    == "a technician can't book a night"
}

test "a night that's over never changes" {
  rule = "a night that's over never changes"
  expect broken_by("ann", :astronomer, db => db.nights.put(march(1), night_of("ann", ["v"])))
    == rule
  expect broken_by("meg", :manager, db => db.nights.remove(march(1))) == rule
}

test "no change of settings ends a booked night or reopens one" {
  // At noon in UTC, it's 02:00 on March 2 in Honolulu, and on March 3 in Kiritimati.
  rule = "no change of settings ends a booked night or reopens one"
  expect broken_by("meg", :manager, db => db.observatory.time_zone = "Pacific/Kiritimati") is none
  expect broken_by("meg", :manager, db => db.observatory.time_zone = "Pacific/Honolulu") == rule

  var after = sample()
  var tx = saved_state.fake_tx("meg", march(3).start_of_day() + 6h, Role.manager.rank())
  after.observatory.night_ends = 5
  saved_state.run_rules(sample(), after, edit tx)
  expect tx.broken_rule?.text() == rule
}

test "every coming night fits the wheel" {
  rule = "every coming night fits the wheel"
  too_many = night_of("ann", ["b", "v", "r"])
  expect broken_by("ann", :astronomer, db => db.nights.put(march(each(2, 3)), too_many)) == rule
  expect broken_by("meg", :manager, db => db.observatory.slots = 1) == rule
}

test "only the crew days make a stretch stop fitting" {
  rule = "only the crew days make a stretch stop fitting"
  red = night_of("ann", ["r"])
  var before = sample()
  before.crew_marks.put(march(3), false)
  expect broken_from(before, "ann", :astronomer, db => db.nights.put(march(3), red)) == rule
  expect broken_from(before, "ann", :astronomer, db => db.nights.put(march(4), red)) is none

  before.nights.put(march(3), red)
  before.observatory.slots = 3
  expect broken_from(before, "meg", :manager, db => db.observatory.slots = 2) == rule

  before.observatory.slots = 2
  before.crew_marks.remove(march(3))
  expect broken_from(before, "meg", :manager, db => db.crew_marks.put(march(3), false)) is none
}

test "a night's filters are the cabinet's" {
  expect broken_by("ann", :astronomer, db => db.nights.put(march(3), night_of("ann", ["x"])))
    == "a night's filters are the cabinet's"
}

test "the first night's filters are the cabinet's too" {
  before = State {}
  var after = copy before, tx = saved_state.fake_tx("ann", march(2).start_of_day(), 0)
  after.nights.put(march(3), night_of("ann"))
  saved_state.run_rules(before, after, edit tx)
  expect tx.broken_rule?.text() == "a night's filters are the cabinet's"
}

fn broken_by_swap(swap: Swap) -> Text? { broken_by("tom", :technician, db => db.record(swap)) }

test "nothing in the log is changed or removed" {
  rule = "nothing in the log is changed or removed"
  expect broken_by("tom", :manager, db => db.swaps.remove(1)) == rule
  expect broken_by("tom", :manager, db => db.swaps.put(1, swap_of(1, "b", "b"))) == rule
}

test "a swap keeps the names that it was recorded with" {
  rule = "a swap keeps the names that it was recorded with"
  as_ann = SwapNames { technician: "ann", removed: none, loaded: "V" }
  expect broken_by("tom", :technician, db => db.swap_names.put(each(1, 2), as_ann)) == rule
  expect broken_by("tom", :technician, db => db.swap_names.remove(1)) == rule
  expect broken_by("tom", :technician, db => {
    db.record(swap_of(2, none, "v"))
    if each(true, false) { db.swap_names.put(2, as_ann) } else { db.swap_names.remove(2) }
  }) == rule
}

test "older swaps are given today's names a few at a time, and then keep them" {
  var db = sample()
  db.record(swap_of(1, "b", "v"))
  db.record(swap_of(1, "v", none))
  db.swap_names = store.Table()
  db.name_old_swaps(2)
  expect db.swap_names.size() == 2
  db.name_old_swaps(2)

  db.names.put("tom", "Thomas")
  db.name_old_swaps(2)
  expect db.swap_names.all().values() == [
    SwapNames { technician: "Tom", removed: none, loaded: "B" },
    SwapNames { technician: "Tom", removed: "B", loaded: "V" },
    SwapNames { technician: "Tom", removed: "V", loaded: none },
  ]
}

test "only the day crew records swaps, each in their own name" {
  rule = "only the day crew records swaps, each in their own name"
  swap = swap_of(2, none, "v")
  expect broken_by_swap(swap) is none
  expect broken_by("tom", :astronomer, db => db.record(swap)) == rule
  expect broken_by("tia", :technician, db => db.record(swap)) == rule
}

test "a swap takes out the filter that the technician saw" {
  rule = "a swap takes out the filter that the technician saw"
  expect broken_by_swap(swap_of(1, "b", "r")) is none
  expect broken_by_swap(swap_of(1, "v", "r")) == rule
  expect broken_by_swap(swap_of(1, none, "r")) == rule
  expect broken_by("tom", :technician, db => db.swaps.put(2, swap_of(1, "b", "r"))) == rule
}

test "the wheel only changes by a logged swap or undo" {
  rule = "the wheel only changes by a logged swap or undo"
  expect broken_by("tom", :technician, db => db.wheel.put(each(1, 2), "r")) == rule
  expect broken_by("tom", :technician, db => db.wheel.remove(1)) == rule
}

test "tonight's filter only comes out with a reason" {
  expect broken_by_swap(swap_of(1, "b", none)) is none
  expect broken_by_swap(swap_of(1, "b", "r", reason: none))
    == "tonight's filter only comes out with a reason"
}

test "a swap on a day with no crew has a reason" {
  var before = sample()
  before.crew_marks.put(march(2), false)
  expect broken_from(before, "tom", :technician, db => db.record(swap_of(2, none, "v"))) is none
  expect broken_from(
    before,
    "tom",
    :technician,
    db => db.record(swap_of(2, none, "v", reason: none)),
  ) == "a swap on a day with no crew has a reason"
}

test "a swap with no reason was on the list" {
  rule = "a swap with no reason was on the list"
  expect broken_by_swap(swap_of(2, none, "v", reason: none)) is none
  expect broken_by_swap(swap_of(2, none, "r", reason: none)) == rule
  expect broken_by_swap(swap_of(2, none, none, reason: none)) == rule
  expect broken_by_swap(swap_of(3, none, "v", reason: none)) == rule
}

test "the wheel holds only filters in service, in slots that it has" {
  rule = "the wheel holds only filters in service, in slots that it has"
  expect broken_by_swap(swap_of(each(0, 3), none, "v")) == rule
  expect broken_by_swap(swap_of(2, none, "x")) == rule

  scratched = Filter { ..filter_named("B"), fault: "Scratched" }
  expect broken_by("tom", :technician, db => db.filters.put("b", scratched)) == rule
}

test "no filter is in two slots" {
  expect broken_by_swap(swap_of(2, none, "b")) == "no filter is in two slots"
}

test "a filter that's been used is never removed" {
  expect broken_by("tom", :technician, db => db.filters.remove("r")) is none
  expect broken_by("tom", :technician, db => db.filters.remove(each("b", "v")))
    == "a filter that's been used is never removed"
}

// ## Undoing a swap

fn broken_by_undo(before: State, number: Int) -> Text? {
  broken_from(before, "tom", :technician, db => db.undo(number, "tom", noon()))
}

// Tom undoes the sample's swap, and does something else in the same change.
fn broken_by_undo_and(make_edit: fn(edit State)) -> Text? {
  broken_by("tom", :technician, db => {
    db.undo(1, "tom", noon())
    make_edit(edit db)
  })
}

fn toms_undo() -> Undo {
  Undo { taken_out: "b", put_back: none, user_id: "tom", user_name: "Tom", at: noon() }
}

test "a swap is undone once at most, and for good" {
  rule = "a swap is undone once at most, and for good"
  var before = sample()
  before.undo(1, "bo", noon())
  expect broken_from(before, "tom", :manager, db => db.undos.put(1, toms_undo())) == rule
  expect broken_from(before, "tom", :manager, db => db.undos.remove(1)) == rule
}

test "only the day crew undoes swaps, each in their own name" {
  rule = "only the day crew undoes swaps, each in their own name"
  expect broken_by("tom", each(Role.technician, Role.manager), db => db.undo(1, "tom", noon()))
    is none
  expect broken_by("tom", :astronomer, db => db.undo(1, "tom", noon())) == rule
  for forged in [
    Undo { ..toms_undo(), user_id: "bo" },
    Undo { ..toms_undo(), user_name: "Bo" },
    Undo { ..toms_undo(), at: noon() - 1h },
  ] {
    expect broken_by_undo_and(db => db.undos.put(1, forged)) == rule
  }
}

test "a swap can't be undone before it's recorded" {
  expect broken_by("tom", :technician, db => db.undos.put(2, toms_undo())) is not none
}

test "only a slot's latest swap is undone, on its own night" {
  rule = "only a slot's latest swap is undone, on its own night"
  var before = sample()
  before.record(Swap { ..swap_of(2, none, "v"), night: march(each(1, 3)) })
  expect broken_by_undo(before, 2) == rule and broken_by_undo(before, 1) is none

  // Slot 1 ends up holding what the first swap loaded.
  before.record(swap_of(1, "b", "r"))
  before.record(swap_of(1, "r", "b"))
  expect broken_by_undo(before, 1) == rule
  for number in [4, 3] { before.undo(number, "tom", noon()) }
  expect broken_by_undo(before, 1) is none
}

test "an undo puts back just what its swap took out" {
  rule = "an undo puts back just what its swap took out"
  expect broken_by_undo_and(db => db.wheel.put(1, each("b", "r"))) == rule
  expect broken_by_undo_and(db => db.undos.put(1, Undo { ..toms_undo(), taken_out: "r" })) == rule
  expect broken_by_undo_and(db => db.undos.put(1, Undo { ..toms_undo(), put_back: "r" })) == rule
}

test "an undo changes only its own slot" {
  expect broken_by_undo_and(db => db.record(swap_of(2, none, "v")))
    == "an undo changes only its own slot"
  expect broken_by_undo_and(db => db.wheel.put(2, "v"))
    == "the wheel only changes by a logged swap or undo"
}

test "an undone swap isn't counted as handling its filters, but they're never removed" {
  var before = sample()
  before.record(swap_of(1, "b", "r"))
  before.undo(2, "tom", noon())
  expect before.times_handled("b") == 1 and before.times_handled("r") == 0
  expect broken_from(before, "tom", :technician, db => db.filters.remove("r"))
    == "a filter that's been used is never removed"
}
