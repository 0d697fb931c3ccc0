// The rules that run after every change, whichever mutation made it. If one is broken, nothing is
// saved. Each `proved require` has `stet prove` show that no mutation can break that rule, and
// state.tests shows that each one refuses a bad change.
part of state

pub State is saved_state.Stored {
  keeps_members = true
  keeps_jobs = true
  staff_role = Role.manager.rank()  // The lowest rank for an export that takes `Staff`.

  fn rules(before: State, after: State, edit tx: saved_state.Tx) {
    // A new table won't compile until it's listed here.
    State {
      observatory,
      crew_weekdays,
      crew_marks,
      names,
      inviters,
      filters,
      nights,
      wheel,
      swaps,
      swap_names,
      undos,
    } = after

    is_manager = tx.role >= Role.manager.rank()
    is_crew = tx.role >= Role.technician.rank()

    only_own_name = names.all_changes(before.names, (member_id, _, _) => member_id == tx.user_id)
    tx.guard_rule("only a manager can set someone else's name", only_own_name or is_manager)

    // A manager who's added at start-up gives themselves their first name, and is never refused.
    names_are_free = names.all_changes(before.names, (id, was, name) => {
      given = name else return true
      (was is none and id == tx.user_id and is_manager) or not after.is_name_taken(given, id)
    })

    tx.guard_rule("nobody is given a name that another account has", names_are_free)

    // This reads every row, since a sender's account can change while the State doesn't.
    senders_manage = inviters.all().values().all(id => can_manage(tx.members, id))
    tx.guard_rule("an open invitation's sender is a manager who can sign in", senders_manage)

    manager_keeps_settings = is_manager or observatory == before.observatory
    kept_settings = tx.keeps_rule("only a manager can change the settings", manager_keeps_settings)
    proved require kept_settings

    same_crew_days = crew_weekdays == before.crew_weekdays
      and crew_marks.all_changes(before.crew_marks, (_, _, _) => false)
    kept_crew_days =
      tx.keeps_rule("only a manager can change the crew days", is_manager or same_crew_days)
    proved require kept_crew_days

    marks_are_ahead = crew_marks.all_changes(before.crew_marks, (date, _, _) => {
      is_bookable(date, before.tonight(tx.now))
    })

    kept_marks =
      tx.keeps_rule("only a date that can be booked is marked or cleared", marks_are_ahead)
    proved require kept_marks

    crew_keeps_cabinet = filters.all_changes(before.filters, (_, _, _) => is_crew)
    kept_cabinet = tx.keeps_rule("only the day crew can change the cabinet", crew_keeps_cabinet)
    proved require kept_cabinet

    is_own = only_own_nights_change(before, after, tx.user_id, is_manager)
    kept_own_nights = tx.keeps_rule("astronomers edit only their own nights", is_own)
    proved require kept_own_nights

    adds_no_night = nights.all_changes(before.nights, (_, was, _) => was is not none)
    kept_booking =
      tx.keeps_rule("a technician can't book a night", adds_no_night or is_manager or not is_crew)
    proved require kept_booking

    past_is_fixed =
      nights.all_changes(before.nights, (date, _, _) => date >= before.tonight(tx.now))
    kept_past = tx.keeps_rule("a night that's over never changes", past_is_fixed)
    proved require kept_past

    kept_fit = tx.keeps_rule("every coming night fits the wheel", nights_fit(before, after, tx.now))
    proved require kept_fit

    asks_no_more = observatory.slots >= before.observatory.slots
      and nights.all_changes(before.nights, (_, _, night) => night is none)
    still_fit = asks_no_more or no_stretch_stops_fitting(before, after, tx.now)
    kept_still_fit = tx.keeps_rule("only the crew days make a stretch stop fitting", still_fit)
    proved require kept_still_fit

    is_steady = same_nights_are_over(before, after, tx.now)
    kept_steady =
      tx.keeps_rule("no change of settings ends a booked night or reopens one", is_steady)
    proved require kept_steady

    log_is_fixed = swaps.all_old_rows(before.swaps, _ => false)
    kept_log = tx.keeps_rule("nothing in the log is changed or removed", log_is_fixed)
    proved require kept_log

    is_signed = every_new_swap(before, after, swap => is_crew and swap.technician_id == tx.user_id)
    kept_signed =
      tx.keeps_rule("only the day crew records swaps, each in their own name", is_signed)
    proved require kept_signed

    saw_the_slot = every_new_swap(before, after, swap => swap.is_true_of(before, after))
    kept_saw = tx.keeps_rule("a swap takes out the filter that the technician saw", saw_the_slot)
    proved require kept_saw

    is_logged = wheel_changes_are_logged(before, after)
    kept_logged = tx.keeps_rule("the wheel only changes by a logged swap or undo", is_logged)
    proved require kept_logged

    is_explained = every_new_swap(before, after, swap => swap.is_explained(before, tx.now))
    kept_explained = tx.keeps_rule("tonight's filter only comes out with a reason", is_explained)
    proved require kept_explained

    has_crew = every_new_swap(before, after, swap => {
      swap.reason is not none or stretches.has_crew(before, before.tonight(tx.now))
    })

    kept_has_crew = tx.keeps_rule("a swap on a day with no crew has a reason", has_crew)
    proved require kept_has_crew

    is_planned = every_new_swap(
      before,
      after,
      swap => swap.reason is not none or swap.was_listed(before, tx.now),
    )
    kept_planned = tx.keeps_rule("a swap with no reason was on the list", is_planned)
    proved require kept_planned

    is_named = swaps.all_changes(before.swaps, (number, _, _) => swap_names.has(number))
      and swap_names.all_changes(before.swap_names, (number, was, saved) => {
        was is none and swaps.get(number) is some(swap) and saved == before.names_today(swap)
      })

    kept_names = tx.keeps_rule("a swap keeps the names that it was recorded with", is_named)
    proved require kept_names

    undos_are_fixed = undos.all_old_rows(before.undos, _ => false)
    kept_undos = tx.keeps_rule("a swap is undone once at most, and for good", undos_are_fixed)
    proved require kept_undos

    undo_is_signed = every_new_undo(before, after, (_, _, undo) => {
      is_crew
        and undo.user_id == tx.user_id
        and undo.user_name == (before.names.get(tx.user_id) else "")
        and undo.at == tx.now
    })

    kept_undo_signed =
      tx.keeps_rule("only the day crew undoes swaps, each in their own name", undo_is_signed)
    proved require kept_undo_signed

    is_latest = every_new_undo(before, after, (number, swap, _) => {
      swap.night == before.tonight(tx.now) and not before.has_later_swap(number, swap.slot)
    })

    kept_latest = tx.keeps_rule("only a slot's latest swap is undone, on its own night", is_latest)
    proved require kept_latest

    // An undo is its swap run backward, so the two States change places.
    is_put_back = every_new_undo(before, after, (_, swap, undo) => {
      swap.is_true_of(after, before)
        and undo.taken_out == swap.loaded
        and undo.put_back == swap.removed
    })

    kept_put_back = tx.keeps_rule("an undo puts back just what its swap took out", is_put_back)
    proved require kept_put_back

    is_one_slot = every_new_undo(before, after, (_, swap, _) => {
      wheel.all_changes(before.wheel, (slot, _, _) => slot == swap.slot)
    })

    kept_one_slot = tx.keeps_rule("an undo changes only its own slot", is_one_slot)
    proved require kept_one_slot

    if not tx.skips_proof {
      // `invariants` would refuse a change that left the rows invalid. This shows that none tries.
      proved require if before.is_valid() { after.is_valid() }

      // The rule that nights fit only reads what has changed. This shows that it's enough.
      (was_tonight, tonight) = (before.tonight(tx.now), after.tonight(tx.now))
      proved require if before.nights_fit_from(was_tonight) { after.nights_fit_from(tonight) }

      // The rule that stretches still fit skips most changes. This shows that it can.
      proof stretches.asking_no_more_keeps_the_fit(before, after, tonight)
      proved require if stretches.same_crew_days(before, after) {
        stretches.still_fit(before, after, tonight)
      }
    }
  }

  // These are true of all the rows, so a new release also tests them on the ones that it finds.
  fn invariants(before: State, after: State, edit checks: saved_state.Checks) {
    used_filters_stay = after.filters.all_changes(before.filters, (id, _, filter) => {
      filter is not none or not after.has_been_used(id)
    })

    kept_used = checks.keeps_rule("a filter that's been used is never removed", used_filters_stay)
    proved require kept_used

    // These checks are enough, even for the rows that a release starts with.
    check_rows(before, after, edit checks)
    proved require if before.is_valid() and checks.have_passed() { after.is_valid() }
  }
}

fn check_rows(before: State, after: State, edit checks: saved_state.Checks) {
  claim if checks.have_passed() { (old checks).have_passed() }
  claim if checks.have_passed() {
    after.has_no_filter_in_two_slots() and after.wheel_holds_usable_filters()
  }

  claim if checks.have_passed() and before.nights.size() == 0 { after.nights_list_real_filters() }

  // A release starts from an empty State, and then this reads every night.
  lists_real_filters = if before.nights.size() == 0 {
    are_all_nights_sound(after)
  } else {
    after.nights.all_new_values(
      before.nights,
      night => night.filters,
      ids => ids.all(id => after.filters.has(id)),
    )
  }

  checks.guard_rule("a night's filters are the cabinet's", lists_real_filters)
  checks.guard_rule(
    "the wheel holds only filters in service, in slots that it has",
    is_wheel_sound(after),
  )

  checks.guard_rule("no filter is in two slots", is_each_filter_in_one_slot(after))
}

// What's always true of the saved rows. The proofs about the plan rest on it.
pub spec fn State.is_valid(self) -> Bool {
  @has_no_filter_in_two_slots() and @wheel_holds_usable_filters() and @nights_list_real_filters()
}

pub proof fn new_state_is_valid(observatory: Observatory) { claim State { observatory }.is_valid() }

pub spec fn State.has_no_filter_in_two_slots(self) -> Bool {
  every slot: Int {
    every other: Int {
      if slot != other and @wheel.row(slot) is some(id) { @wheel.row(other) != id }
    }
  }
}

spec fn State.wheel_holds_usable_filters(self) -> Bool {
  every slot: Int {
    if @wheel.row(slot) is some(id) { 1 <= slot <= @observatory.slots and @is_in_service(id) }
  }
}

spec fn State.nights_list_real_filters(self) -> Bool {
  every date: time.Date {
    if @nights.row(date) is some(night) {
      every id in night.filters { @filters.row(id) is not none }
    }
  }
}

// This isn't part of `is_valid`, since a clock that's set back can bring back a night that was over
// when the wheel was made smaller.
pub spec fn State.nights_fit_from(self, tonight: time.Date) -> Bool {
  every date: time.Date {
    if date >= tonight and @nights.row(date) is some(night) {
      night.filters.size <= @observatory.slots
    }
  }
}

pub spec fn State.is_in_service(self, id: FilterId) -> Bool {
  @filters.row(id) is some(filter) and filter.fault is none
}

fn can_manage(accounts: members.Members, id: Str) -> Bool {
  accounts.get(id) is some(member) and member.role >= Role.manager.rank() and not member.disabled
}

// A manager may also cancel someone else's night.
fn only_own_nights_change(before: State, after: State, user_id: Str, is_manager: Bool) -> Bool {
  after.nights.all_changes(before.nights, (_, was, night) => {
    if night is none { return is_manager or was?.astronomer_id == user_id }
    night?.astronomer_id == user_id and (was is none or was?.astronomer_id == user_id)
  })
}

fn same_nights_are_over(before: State, after: State, now: Moment) -> Bool {
  if after.observatory == before.observatory { return true }
  (was_tonight, tonight) = (before.tonight(now), after.tonight(now))
  before.nights.all().keys().all(date => (date < was_tonight) == (date < tonight))
}

// This can be broken by saving a night, or by saving the settings.
fn nights_fit(before: State, after: State, now: Moment) -> Bool {
  slots = after.observatory.slots
  after.nights.all_new_values(before.nights, night => night.filters.size, size => size <= slots)
    and (after.observatory == before.observatory or after.overfull_night(now) is none)
}

fn no_stretch_stops_fitting(before: State, after: State, now: Moment) -> Bool {
  claim result == stretches.still_fit(before, after, after.tonight(now))

  stretches.overfull(after, now).all(first => stretches.is_overfull(before, first))
}

fn every_new_swap(before: State, after: State, rule: fn(Swap) -> Bool) -> Bool {
  after.swaps.all_new_values(before.swaps, swap => swap, swap => rule(swap))
}

// `rule` is given the swap's number, the swap and its undo. An undo that has no swap breaks it.
fn every_new_undo(before: State, after: State, rule: fn(Int, Swap, Undo) -> Bool) -> Bool {
  after.undos.all_changes(before.undos, (number, _, saved) => {
    undo = saved else return true
    before.swaps.get(number) is some(swap) and rule(number, swap, undo)
  })
}

fn Swap.is_true_of(self, before: State, after: State) -> Bool {
  before.wheel.get(@slot) == @removed and after.wheel.get(@slot) == @loaded
}

fn Swap.is_explained(self, before: State, now: Moment) -> Bool {
  removed = @removed else return true
  @reason is not none or not before.is_needed_tonight(removed, now)
}

fn Swap.was_listed(self, before: State, now: Moment) -> Bool {
  load = @loaded else return false
  forecast.todays_moves(before, now).has(forecast.Move { slot: @slot, remove: @removed, load })
}

fn wheel_changes_are_logged(before: State, after: State) -> Bool {
  number = before.swaps.size() + 1
  after.wheel.all_changes(before.wheel, (slot, _, _) => {
    is_swapped = not before.swaps.has(number) and after.swaps.get(number)?.slot == slot
    is_swapped or not every_new_undo(before, after, (_, swap, _) => swap.slot != slot)
  })
}

fn are_all_nights_sound(db: State) -> Bool {
  claim if result { db.nights_list_real_filters() }

  db.nights.all().to_list().all(((_, night)) => night.filters.all(id => db.filters.has(id)))
}

// The wheel has a dozen rows at most, so these read them all.
fn is_wheel_sound(db: State) -> Bool {
  claim if result { db.wheel_holds_usable_filters() }

  db.wheel.all().to_list().all(((slot, id)) => {
    1 <= slot <= db.observatory.slots
      and db.filters.get(id) is some(filter)
      and filter.fault is none
  })
}

// The wheel's index refuses a repeat too, but a proof doesn't know that.
fn is_each_filter_in_one_slot(db: State) -> Bool {
  claim if result { db.has_no_filter_in_two_slots() }

  rows = db.wheel.all().to_list()
  rows.all(
    ((slot, id)) => rows.all(((other_slot, other_id)) => slot == other_slot or id != other_id)
  )
}
