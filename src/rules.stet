// The rules that run after every change, whichever mutation made it. If one is broken, nothing is
// saved. Each `proved require` has `stet prove` show that no mutation can break that rule, and
// state.tests shows that each one refuses a bad change. Each subject has a heading below.
part of state

pub State is saved_state.Stored {
  keeps_members = true
  keeps_jobs = true
  staff_role = Role.manager.rank()  // The lowest rank for an export that takes `Staff`.

  fn rules(before: State, after: State, edit tx: saved_state.Tx) {
    // A new table won't compile until it's listed here, so that its rules aren't forgotten.
    State {
      observatory: _,
      crew_weekdays: _,
      crew_marks: _,
      names: _,
      inviters: _,
      filters: _,
      nights: _,
      wheel: _,
      swaps: _,
      swap_names: _,
      undos: _,
    } = after

    account_rules(before, after, edit tx)
    settings_rules(before, after, edit tx)
    cabinet_rules(before, after, edit tx)
    night_rules(before, after, edit tx)
    swap_rules(before, after, edit tx)
    reason_rules(before, after, edit tx)
    undo_rules(before, after, edit tx)

    if not tx.skips_proof {
      // `invariants` would refuse a change that left the rows invalid. This shows that none tries.
      proved require if before.is_valid() { after.is_valid() }

      // The rule that nights fit only reads what has changed. This shows that it's enough.
      (was_tonight, tonight) = (before.tonight(tx.now), after.tonight(tx.now))
      proved require if before.nights_fit_from(was_tonight) { after.nights_fit_from(tonight) }

      // The rule that stretches still fit skips most changes. This shows that it can.
      proof stretches.asking_no_more_keeps_the_fit(before, after, tonight)
      proved require if stretches.same_crew_days(before, after) {
        stretches.still_fit(before, after, tonight)
      }
    }
  }

  // These are true of all the rows, so a new release also tests them on the ones that it finds.
  fn invariants(before: State, after: State, edit checks: saved_state.Checks) {
    used_filters_stay = after.filters.all_changes(before.filters, (id, _, filter) => {
      filter is not none or not after.has_been_used(id)
    })

    kept_used = checks.keeps_rule("a filter that's been used is never removed", used_filters_stay)
    proved require kept_used

    // These checks are enough, even for the rows that a release starts with.
    check_rows(before, after, edit checks)
    proved require if before.is_valid() and checks.have_passed() { after.is_valid() }
  }
}

fn is_manager(tx: saved_state.Tx) -> Bool { tx.role >= Role.manager.rank() }

// That's a technician or a manager.
fn is_crew(tx: saved_state.Tx) -> Bool { tx.role >= Role.technician.rank() }

// ## Accounts

fn account_rules(before: State, after: State, edit tx: saved_state.Tx) {
  only_own_name = after.names.all_changes(before.names, (id, _, _) => id == tx.user_id)
  tx.guard_rule("only a manager can set someone else's name", only_own_name or is_manager(tx))

  // A manager who's added at start-up gives themselves their first name, and is never refused.
  names_are_free = after.names.all_changes(before.names, (id, was, name) => {
    given = name else return true
    (was is none and id == tx.user_id and is_manager(tx)) or not after.is_name_taken(given, id)
  })

  tx.guard_rule("nobody is given a name that another account has", names_are_free)

  // This reads every row, since a sender's account can change while the State doesn't.
  senders_manage = after.inviters.all().values().all(id => can_manage(tx.members, id))
  tx.guard_rule("an open invitation's sender is a manager who can sign in", senders_manage)
}

fn can_manage(accounts: members.Members, id: Str) -> Bool {
  accounts.get(id) is some(member) and member.role >= Role.manager.rank() and not member.disabled
}

// ## The settings and the crew days

fn settings_rules(before: State, after: State, edit tx: saved_state.Tx) {
  same_settings = after.observatory == before.observatory
  manager_changes_settings =
    tx.keeps_rule("only a manager can change the settings", is_manager(tx) or same_settings)
  proved require manager_changes_settings

  same_crew_days = after.crew_weekdays == before.crew_weekdays
    and after.crew_marks.all_changes(before.crew_marks, (_, _, _) => false)
  manager_changes_crew_days =
    tx.keeps_rule("only a manager can change the crew days", is_manager(tx) or same_crew_days)
  proved require manager_changes_crew_days

  marks_are_bookable = tx.keeps_rule(
    "only a date that can be booked is marked or cleared",
    after.crew_marks.all_changes(before.crew_marks, (date, _, _) => {
      is_bookable(date, before.tonight(tx.now))
    }),
  )
  proved require marks_are_bookable
}

// ## The cabinet

fn cabinet_rules(before: State, after: State, edit tx: saved_state.Tx) {
  crew_changes_cabinet = tx.keeps_rule(
    "only the day crew can change the cabinet",
    after.filters.all_changes(before.filters, (_, _, _) => is_crew(tx)),
  )
  proved require crew_changes_cabinet
}

// ## Nights

fn night_rules(before: State, after: State, edit tx: saved_state.Tx) {
  owners_edit_nights = tx.keeps_rule(
    "astronomers edit only their own nights",
    only_own_nights_change(before, after, tx.user_id, is_manager(tx)),
  )
  proved require owners_edit_nights

  is_technician = is_crew(tx) and not is_manager(tx)
  adds_no_night = after.nights.all_changes(before.nights, (_, was, _) => was is not none)
  technicians_book_nothing =
    tx.keeps_rule("a technician can't book a night", adds_no_night or not is_technician)
  proved require technicians_book_nothing

  past_nights_are_fixed = tx.keeps_rule(
    "a night that's over never changes",
    after.nights.all_changes(before.nights, (date, _, _) => date >= before.tonight(tx.now)),
  )
  proved require past_nights_are_fixed

  coming_nights_fit =
    tx.keeps_rule("every coming night fits the wheel", nights_fit(before, after, tx.now))
  proved require coming_nights_fit

  asks_no_more = after.observatory.slots >= before.observatory.slots
    and after.nights.all_changes(before.nights, (_, _, night) => night is none)
  stretches_still_fit = tx.keeps_rule(
    "only the crew days make a stretch stop fitting",
    asks_no_more or no_stretch_stops_fitting(before, after, tx.now),
  )
  proved require stretches_still_fit

  tonight_crosses_no_booking = tx.keeps_rule(
    "no change of settings ends a booked night or reopens one",
    same_nights_are_over(before, after, tx.now),
  )
  proved require tonight_crosses_no_booking
}

// A manager may also cancel someone else's night.
fn only_own_nights_change(before: State, after: State, user_id: Str, is_manager: Bool) -> Bool {
  after.nights.all_changes(before.nights, (_, was, night) => {
    if night is none { return is_manager or was?.astronomer_id == user_id }
    night?.astronomer_id == user_id and (was is none or was?.astronomer_id == user_id)
  })
}

fn same_nights_are_over(before: State, after: State, now: Moment) -> Bool {
  if after.observatory == before.observatory { return true }
  (was_tonight, tonight) = (before.tonight(now), after.tonight(now))
  before.nights.all().keys().all(date => (date < was_tonight) == (date < tonight))
}

// This can be broken by saving a night, or by saving the settings.
fn nights_fit(before: State, after: State, now: Moment) -> Bool {
  slots = after.observatory.slots
  after.nights.all_new_values(before.nights, night => night.filters.size, size => size <= slots)
    and (after.observatory == before.observatory or after.overfull_night(now) is none)
}

fn no_stretch_stops_fitting(before: State, after: State, now: Moment) -> Bool {
  claim result == stretches.still_fit(before, after, after.tonight(now))

  stretches.overfull(after, now).all(first => stretches.is_overfull(before, first))
}

// ## Swaps

fn swap_rules(before: State, after: State, edit tx: saved_state.Tx) {
  log_is_fixed = tx.keeps_rule(
    "nothing in the log is changed or removed",
    after.swaps.all_old_rows(before.swaps, _ => false),
  )
  proved require log_is_fixed

  crew_signs_swaps = tx.keeps_rule(
    "only the day crew records swaps, each in their own name",
    every_new_swap(before, after, swap => is_crew(tx) and swap.technician_id == tx.user_id),
  )
  proved require crew_signs_swaps

  swaps_match_the_wheel = tx.keeps_rule(
    "a swap takes out the filter that the technician saw",
    every_new_swap(before, after, swap => swap.is_true_of(before, after)),
  )
  proved require swaps_match_the_wheel

  wheel_follows_the_log = tx.keeps_rule(
    "the wheel only changes by a logged swap or undo",
    wheel_changes_are_logged(before, after),
  )
  proved require wheel_follows_the_log

  swaps_keep_their_names =
    tx.keeps_rule("a swap keeps the names that it was recorded with", are_named_once(before, after))
  proved require swaps_keep_their_names
}

fn every_new_swap(before: State, after: State, rule: fn(Swap) -> Bool) -> Bool {
  after.swaps.all_new_values(before.swaps, swap => swap, swap => rule(swap))
}

fn Swap.is_true_of(self, before: State, after: State) -> Bool {
  before.wheel.get(@slot) == @removed and after.wheel.get(@slot) == @loaded
}

fn wheel_changes_are_logged(before: State, after: State) -> Bool {
  number = before.swaps.size() + 1
  after.wheel.all_changes(before.wheel, (slot, _, _) => {
    is_swapped = not before.swaps.has(number) and after.swaps.get(number)?.slot == slot
    is_swapped or any_new_undo(before, after, swap => swap.slot == slot)
  })
}

// Each new swap has names, and names are only ever added, as they are today.
fn are_named_once(before: State, after: State) -> Bool {
  after.swaps.all_changes(before.swaps, (number, _, _) => after.swap_names.has(number))
    and after.swap_names.all_changes(before.swap_names, (number, was, saved) => {
      was is none and after.swaps.get(number) is some(swap) and saved == before.names_today(swap)
    })
}

// ## When a swap needs a reason

// The last rule covers the other two only if the list is right, since it asks the planner, just as
// the mutation does. The first two read the saved rows instead, so a mistake in the planner still
// can't take out tonight's filter, or plan a swap for a day with no crew.
fn reason_rules(before: State, after: State, edit tx: saved_state.Tx) {
  tonights_filter_needs_reason = tx.keeps_rule(
    "tonight's filter only comes out with a reason",
    has_reason_unless(before, after, swap => not swap.removes_tonights_filter(before, tx.now)),
  )
  proved require tonights_filter_needs_reason

  day_off_needs_reason = tx.keeps_rule(
    "a swap on a day with no crew has a reason",
    has_reason_unless(before, after, _ => stretches.has_crew(before, before.tonight(tx.now))),
  )
  proved require day_off_needs_reason

  unlisted_swap_needs_reason = tx.keeps_rule(
    "a swap with no reason was on the list",
    has_reason_unless(before, after, swap => swap.was_listed(before, tx.now)),
  )
  proved require unlisted_swap_needs_reason
}

fn has_reason_unless(before: State, after: State, is_excused: fn(Swap) -> Bool) -> Bool {
  every_new_swap(before, after, swap => swap.reason is not none or is_excused(swap))
}

fn Swap.removes_tonights_filter(self, before: State, now: Moment) -> Bool {
  @removed is some(id) and before.is_needed_tonight(id, now)
}

fn Swap.was_listed(self, before: State, now: Moment) -> Bool {
  load = @loaded else return false
  forecast.todays_moves(before, now).has(forecast.Move { slot: @slot, remove: @removed, load })
}

// ## Undoing a swap

fn undo_rules(before: State, after: State, edit tx: saved_state.Tx) {
  undos_are_fixed = tx.keeps_rule(
    "a swap is undone once at most, and for good",
    after.undos.all_old_rows(before.undos, _ => false),
  )
  proved require undos_are_fixed

  crew_signs_undos = tx.keeps_rule(
    "only the day crew undoes swaps, each in their own name",
    every_new_undo(before, after, (_, _, undo) => {
      is_crew(tx)
        and undo.user_id == tx.user_id
        and undo.user_name == (before.names.get(tx.user_id) else "")
        and undo.at == tx.now
    }),
  )
  proved require crew_signs_undos

  latest_is_undone_first = tx.keeps_rule(
    "only a slot's latest swap is undone, on its own night",
    every_new_undo(before, after, (number, swap, _) => {
      swap.night == before.tonight(tx.now) and not before.has_later_swap(number, swap.slot)
    }),
  )
  proved require latest_is_undone_first

  // An undo is its swap run backward, so the two States change places.
  undo_reverses_its_swap = tx.keeps_rule(
    "an undo puts back just what its swap took out",
    every_new_undo(before, after, (_, swap, undo) => {
      swap.is_true_of(after, before)
        and undo.taken_out == swap.loaded
        and undo.put_back == swap.removed
    }),
  )
  proved require undo_reverses_its_swap

  undo_keeps_to_its_slot = tx.keeps_rule(
    "an undo changes only its own slot",
    every_new_undo(before, after, (_, swap, _) => {
      after.wheel.all_changes(before.wheel, (slot, _, _) => slot == swap.slot)
    }),
  )
  proved require undo_keeps_to_its_slot
}

// `rule` is given the swap's number, the swap and its undo. An undo that has no swap breaks it.
fn every_new_undo(before: State, after: State, rule: fn(Int, Swap, Undo) -> Bool) -> Bool {
  after.undos.all_changes(before.undos, (number, _, saved) => {
    undo = saved else return true
    before.swaps.get(number) is some(swap) and rule(number, swap, undo)
  })
}

// Whether some swap that passes `is_wanted` has just been undone. A table can only test all of its
// changes, so this asks whether they aren't all of other swaps.
fn any_new_undo(before: State, after: State, is_wanted: fn(Swap) -> Bool) -> Bool {
  not every_new_undo(before, after, (_, swap, _) => not is_wanted(swap))
}

// ## What's true of all the rows

fn check_rows(before: State, after: State, edit checks: saved_state.Checks) {
  claim if checks.have_passed() { (old checks).have_passed() }
  claim if checks.have_passed() {
    after.has_no_filter_in_two_slots() and after.wheel_holds_usable_filters()
  }

  claim if checks.have_passed() and before.nights.size() == 0 { after.nights_list_real_filters() }

  // A release starts from an empty State, and then this reads every night.
  lists_real_filters = if before.nights.size() == 0 {
    are_all_nights_sound(after)
  } else {
    after.nights.all_new_values(
      before.nights,
      night => night.filters,
      ids => ids.all(id => after.filters.has(id)),
    )
  }

  checks.guard_rule("a night's filters are the cabinet's", lists_real_filters)
  checks.guard_rule(
    "the wheel holds only filters in service, in slots that it has",
    is_wheel_sound(after),
  )

  checks.guard_rule("no filter is in two slots", is_each_filter_in_one_slot(after))
}

// What's always true of the saved rows. The proofs about the plan rest on it.
pub spec fn State.is_valid(self) -> Bool {
  @has_no_filter_in_two_slots() and @wheel_holds_usable_filters() and @nights_list_real_filters()
}

pub proof fn new_state_is_valid(observatory: Observatory) { claim State { observatory }.is_valid() }

pub spec fn State.has_no_filter_in_two_slots(self) -> Bool {
  every slot: Int {
    every other: Int {
      if slot != other and @wheel.row(slot) is some(id) { @wheel.row(other) != id }
    }
  }
}

spec fn State.wheel_holds_usable_filters(self) -> Bool {
  every slot: Int {
    if @wheel.row(slot) is some(id) { 1 <= slot <= @observatory.slots and @is_in_service(id) }
  }
}

spec fn State.nights_list_real_filters(self) -> Bool {
  every date: time.Date {
    if @nights.row(date) is some(night) {
      every id in night.filters { @filters.row(id) is not none }
    }
  }
}

// This isn't part of `is_valid`, since a clock that's set back can bring back a night that was over
// when the wheel was made smaller.
pub spec fn State.nights_fit_from(self, tonight: time.Date) -> Bool {
  every date: time.Date {
    if date >= tonight and @nights.row(date) is some(night) {
      night.filters.size <= @observatory.slots
    }
  }
}

pub spec fn State.is_in_service(self, id: FilterId) -> Bool {
  @filters.row(id) is some(filter) and filter.fault is none
}

fn are_all_nights_sound(db: State) -> Bool {
  claim if result { db.nights_list_real_filters() }

  db.nights.all().to_list().all(((_, night)) => night.filters.all(id => db.filters.has(id)))
}

// The wheel has a dozen rows at most, so these read them all.
fn is_wheel_sound(db: State) -> Bool {
  claim if result { db.wheel_holds_usable_filters() }

  db.wheel.all().to_list().all(((slot, id)) => {
    1 <= slot <= db.observatory.slots
      and db.filters.get(id) is some(filter)
      and filter.fault is none
  })
}

// The wheel's index refuses a repeat too, but a proof doesn't know that.
fn is_each_filter_in_one_slot(db: State) -> Bool {
  claim if result { db.has_no_filter_in_two_slots() }

  rows = db.wheel.all().to_list()
  rows.all(
    ((slot, id)) => rows.all(((other_slot, other_id)) => slot == other_slot or id != other_id)
  )
}
