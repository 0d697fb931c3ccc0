// The rules that run after every change, whichever mutation made it. If one is broken, nothing is
// saved. Each `proved require` has `stet prove` show that no mutation can break that rule, and
// state.tests shows that each one refuses a bad change.
part of state

pub State is saved_state.Stored {
  keeps_members = true
  keeps_jobs = true
  staff_role = Role.manager.rank()  // The lowest rank for an export that takes `Staff`.

  fn rules(before: State, after: State, edit tx: saved_state.Tx) {
    // A new table won't compile until it's listed here.
    State { observatory, names, filters } = after
    is_manager = tx.role >= Role.manager.rank()
    is_crew = tx.role >= Role.technician.rank()

    only_own_name = names.all_changes(before.names, (member_id, _, _) => member_id == tx.user_id)
    tx.guard_rule("only a manager can set someone else's name", only_own_name or is_manager)

    manager_keeps_settings = is_manager or observatory == before.observatory
    kept_settings = tx.keeps_rule("only a manager can change the settings", manager_keeps_settings)
    proved require kept_settings

    crew_keeps_cabinet = filters.all_changes(before.filters, (_, _, _) => is_crew)
    kept_cabinet = tx.keeps_rule("only the day crew can change the cabinet", crew_keeps_cabinet)
    proved require kept_cabinet
  }

  // These are true of all the rows, so a new release also tests them on the ones that it finds.
  fn invariants(_before: State, after: State, edit checks: saved_state.Checks) {
    has_zone = tzdata.load(after.observatory.time_zone) is not none
    checks.guard_rule("the time zone is a known one", has_zone)
  }
}
