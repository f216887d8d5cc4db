// The rules run after every change, whichever mutation made it. If one is broken, nothing is saved.
// `stet prove` also shows that no mutation can break a rule that's followed by `proved require`.
part of state

pub State is saved_state.Stored {
  keeps_members = true
  keeps_jobs = true
  staff_role = Role.publicist.rank()

  fn rules(before: State, after: State, edit tx: saved_state.Tx) {
    // A new table won't compile until it's listed here, as a reminder to give it a rule.
    State { names, shows: _, performances: _, critics: _, contacts: _ } = after
    is_publicist = roles.is_publicist(tx.role)

    only_own_name = names.all_changes(before.names, (id, _, _) => id == tx.user_id)
    tx.guard_rule("only a publicist sets someone else's name", is_publicist or only_own_name)

    kept_plans = tx.keeps_rule(
      "only a publicist changes shows, performances and critics",
      is_publicist or leaves_plans_alone(before, after),
    )
    proved require kept_plans
  }
}

fn leaves_plans_alone(before: State, after: State) -> Bool {
  after.shows.all_changes(before.shows, (_, _, _) => false)
    and after.performances.all_changes(before.performances, (_, _, _) => false)
    and after.critics.all_changes(before.critics, (_, _, _) => false)
    and after.contacts.all_changes(before.contacts, (_, _, _) => false)
}
