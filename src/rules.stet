// The rules run after every change, whichever mutation made it. If one is broken, nothing is saved.
// `stet prove` also shows that no mutation can break a rule that's followed by `proved require`.
part of state

pub State is saved_state.Stored {
  keeps_members = true
  keeps_jobs = true
  staff_role = Role.publicist.rank()

  fn rules(before: State, after: State, edit tx: saved_state.Tx) {
    // A new table won't compile until it's listed here, as a reminder to give it a rule.
    State { names, shows: _, performances: _, critics: _, contacts: _, holds } = after
    is_publicist = roles.is_publicist(tx.role)

    only_own_name = names.all_changes(before.names, (id, _, _) => id == tx.user_id)
    tx.guard_rule("only a publicist sets someone else's name", is_publicist or only_own_name)

    kept_plans = tx.keeps_rule(
      "only a publicist changes shows, performances and critics",
      is_publicist or leaves_plans_alone(before, after, tx.user_id),
    )
    proved require kept_plans

    // A publicist aside, a hold only goes from nobody to the caller, or from the caller to nobody.
    only_own_holds = holds.all_changes(before.holds, (_, old_hold, new_hold) => {
      (old_hold is none or old_hold?.holder_id == tx.user_id)
        and (new_hold is none or new_hold?.holder_id == tx.user_id)
    })

    kept_holds = tx.keeps_rule(
      "only a publicist takes a critic from someone, or hands one to someone",
      is_publicist or only_own_holds,
    )
    proved require kept_holds
  }
}

// The one thing that an assistant may change is the dates of a critic whom they hold.
fn leaves_plans_alone(before: State, after: State, user_id: Str) -> Bool {
  only_own_dates = after.critics.all_changes(before.critics, (id, old_critic, new_critic) => {
    (some(was), some(now)) = (old_critic, new_critic) else return false
    before.holder_of(id) == user_id and now == Critic { ..was, free_days: now.free_days }
  })

  after.shows.all_changes(before.shows, (_, _, _) => false)
    and after.performances.all_changes(before.performances, (_, _, _) => false)
    and only_own_dates
    and after.contacts.all_changes(before.contacts, (_, _, _) => false)
}
