// The rule about a critic's history.
part of state

fn check_history(before: State, after: State, edit tx: saved_state.Tx) {
  kept_history = tx.keeps_rule(
    "a history is only added to, by its critic's holder or a publicist, in their own name",
    history_is_honest(before, after, tx.user_id, roles.is_publicist(tx.role)),
  )
  proved require kept_history
}

fn history_is_honest(before: State, after: State, user_id: Str, is_publicist: Bool) -> Bool {
  after.history.all_changes(before.history, ((critic_id, _), was, entry) => {
    // A history goes when its critic is deleted.
    added = entry else return is_publicist and not after.critics.has(critic_id)
    is_holder = before.holder_of(critic_id) == user_id or after.holder_of(critic_id) == user_id
    was is none and added.author_id == user_id and (is_publicist or is_holder)
  })
}
