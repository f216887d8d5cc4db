// The rules about the team's names.
part of state

fn check_names(before: State, after: State, edit tx: saved_state.Tx) {
  tx.guard_rule(
    "only a publicist sets someone else's name",
    roles.is_publicist(tx.role) or sets_only_own_name(before, after, tx.user_id),
  )

  kept_names =
    tx.keeps_rule("nobody is given a name that someone else has", names_are_distinct(before, after))
  proved require kept_names
}

fn sets_only_own_name(before: State, after: State, user_id: Str) -> Bool {
  after.names.all_changes(before.names, (id, _, _) => id == user_id)
}

// The page shows who wrote a line, or who holds a critic, by their name alone.
fn names_are_distinct(before: State, after: State) -> Bool {
  after.names.all_changes(before.names, (_, was, name) => {
    saved = name else return true
    was == name or after.people_called(saved) <= 1
  })
}
