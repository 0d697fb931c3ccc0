// The rules that run after every change, whichever mutation made it. If one is broken, nothing is
// saved. Each `proved require` has `stet prove` show that no mutation can break that rule, and
// state.tests shows that each one refuses a bad change.
part of state

pub State is saved_state.Stored {
  keeps_members = true
  keeps_jobs = true
  staff_role = Role.manager.rank()  // The lowest rank for an export that takes `Staff`.

  fn rules(before: State, after: State, edit tx: saved_state.Tx) {
    // A new table won't compile until it's listed here.
    State { names, filters } = after
    is_manager = tx.role >= Role.manager.rank()
    is_crew = tx.role >= Role.technician.rank()

    only_own_name = names.all_changes(before.names, (member_id, _, _) => member_id == tx.user_id)
    tx.guard_rule("only a manager can set someone else's name", only_own_name or is_manager)

    crew_keeps_cabinet = filters.all_changes(before.filters, (_, _, _) => is_crew)
    kept_cabinet = tx.keeps_rule("only the day crew can change the cabinet", crew_keeps_cabinet)
    proved require kept_cabinet
  }
}
