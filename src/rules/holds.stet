// The rules about who holds a critic, and what that lets them record.
part of state

fn check_holds(before: State, after: State, edit tx: saved_state.Tx) {
  is_publicist = roles.is_publicist(tx.role)

  kept_holds = tx.keeps_rule(
    "only a publicist takes a critic from someone, or hands one to someone",
    is_publicist or changes_only_own_holds(before, after, tx.user_id),
  )
  proved require kept_holds

  // A proof can't see inside the accounts, so this is only guarded.
  tx.guard_rule("a critic's holder is still on the team", holders_are_on_team(after, tx))

  kept_stages = tx.keeps_rule(
    "only a critic's holder or a publicist records anything about them",
    is_publicist or changes_only_own_stages(before, after, tx.user_id),
  )
  proved require kept_stages
}

// A hold only goes from nobody to the caller, or from the caller to nobody.
fn changes_only_own_holds(before: State, after: State, user_id: Str) -> Bool {
  after.holds.all_changes(before.holds, (_, old_hold, new_hold) => {
    (old_hold is none or old_hold?.holder_id == user_id)
      and (new_hold is none or new_hold?.holder_id == user_id)
  })
}

// A rule isn't told which accounts a change edited, so this looks at every hold. Someone who has
// been invited counts, so that critics can be waiting for them.
fn holders_are_on_team(after: State, tx: saved_state.Tx) -> Bool {
  after.holds.all().values().all(hold => tx.members.get(hold.holder_id)?.disabled == false)
}

fn changes_only_own_stages(before: State, after: State, user_id: Str) -> Bool {
  after.stages.all_changes(before.stages, ((critic_id, _), _, _) => {
    before.holder_of(critic_id) == user_id
  })
}
