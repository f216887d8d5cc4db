// The rules about entering shows, performances and critics.
part of state

fn check_plans(before: State, after: State, edit tx: saved_state.Tx) {
  kept_plans = tx.keeps_rule(
    "only a publicist changes shows, performances and critics",
    roles.is_publicist(tx.role) or leaves_plans_alone(before, after, tx.user_id),
  )
  proved require kept_plans

  tx.guard_rule("a critic isn't entered twice", critics_are_distinct(before, after))
}

// The one thing that an assistant may change is the dates of a critic whom they hold.
fn leaves_plans_alone(before: State, after: State, user_id: Str) -> Bool {
  only_own_dates = after.critics.all_changes(before.critics, (id, old_critic, new_critic) => {
    (some(was), some(now)) = (old_critic, new_critic) else return false
    before.holder_of(id) == user_id and now == Critic { ..was, free_days: now.free_days }
  })

  after.shows.all_changes(before.shows, (_, _, _) => false)
    and after.performances.all_changes(before.performances, (_, _, _) => false)
    and only_own_dates
    and after.contacts.all_changes(before.contacts, (_, _, _) => false)
}

fn critics_are_distinct(before: State, after: State) -> Bool {
  after.critics.all_changes(before.critics, (_, was, critic) => {
    saved = critic else return true
    (was?.name == saved.name and was?.outlet == saved.outlet)
      or after.critics.count_by(it => it.identity, saved.identity()) == 1
  })
}
