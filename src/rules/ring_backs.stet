// The rules about ring-back times.
part of state

fn check_ring_backs(before: State, after: State, edit tx: saved_state.Tx) {
  kept_ringers = tx.keeps_rule(
    "only a critic's holder or a publicist changes their ring-back time",
    roles.is_publicist(tx.role) or changes_only_own_ring_backs(before, after, tx.user_id),
  )
  proved require kept_ringers

  kept_ring_backs = tx.keeps_rule(
    "a ring-back time is set for after now, and within 30 days",
    ring_backs_are_soon(before, after, tx.now),
  )
  proved require kept_ring_backs

  kept_handovers = tx.keeps_rule(
    "a ring-back time stays when its critic's holder changes",
    ring_backs_outlast_holds(before, after),
  )
  proved require kept_handovers
}

fn changes_only_own_ring_backs(before: State, after: State, user_id: Str) -> Bool {
  after.ring_backs.all_changes(before.ring_backs, (critic_id, _, _) => {
    before.holder_of(critic_id) == user_id
  })
}

fn ring_backs_are_soon(before: State, after: State, now: Moment) -> Bool {
  after.ring_backs.all_changes(before.ring_backs, (_, _, ring_back) => {
    at = ring_back?.at else return true
    now < at <= edinburgh.days_after(now, 30)
  })
}

fn ring_backs_outlast_holds(before: State, after: State) -> Bool {
  after.ring_backs.all_changes(before.ring_backs, (critic_id, _, _) => {
    not after.critics.has(critic_id) or after.holder_of(critic_id) == before.holder_of(critic_id)
  })
}
