// The rules run after every change, whichever mutation made it. If one is broken, nothing is saved.
// Each subject has a file in rules/, which begins with its list of rules. `stet prove` also shows
// that no mutation can break a rule that's followed by `proved require`.
part of state

pub State is saved_state.Stored {
  keeps_members = true
  keeps_jobs = true
  staff_role = Role.publicist.rank()

  fn rules(before: State, after: State, edit tx: saved_state.Tx) {
    // A new table won't compile until it's listed here, as a reminder to give it a rule.
    State {
      names: _,
      shows: _,
      performances: _,
      critics: _,
      contacts: _,
      holds: _,
      ring_backs: _,
      stages: _,
      history: _,
    } = after

    check_names(before, after, edit tx)
    check_plans(before, after, edit tx)
    check_holds(before, after, edit tx)
    check_ring_backs(before, after, edit tx)
    check_bookings(before, after, edit tx)
    check_cancellations(before, after, edit tx)
    check_reviews(before, after, edit tx)
    check_history(before, after, edit tx)

    // No mutation needs the guards in `invariants` to stop it. The `if` leaves out the tests that
    // break a rule on purpose, as `keeps_rule` does.
    if not tx.skips_proof {
      proved require if before.is_valid() { after.is_valid() }
    }
  }

  // These are also tested on all the rows that a new release starts with.
  fn invariants(before: State, after: State, edit checks: saved_state.Checks) {
    check_valid_rows(before, after, edit checks)

    // Those guards are enough, so a release can only start on valid rows.
    proved require if before.is_valid() and checks.have_passed() { after.is_valid() }
  }
}
