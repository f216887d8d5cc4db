// The rules about canceling a performance, and telling its critics.
part of state

fn check_cancellations(before: State, after: State, edit tx: saved_state.Tx) {
  kept_bumps = tx.keeps_rule(
    "canceling a performance puts its critics back on the call list",
    cancellations_bump(before, after),
  )
  proved require kept_bumps

  kept_reminders = tx.keeps_rule(
    "a reminder of a cancellation stays until its critic knows, is booked again or says no",
    reminders_are_kept(before, after),
  )
  proved require kept_reminders
}

fn cancellations_bump(before: State, after: State) -> Bool {
  after.performances.all_changes(before.performances, ((show_id, starts), was, performance) => {
    is_canceled_now = was?.is_canceled == false and performance?.is_canceled == true
    not is_canceled_now or bumps_everyone(before, after, show_id, starts)
  })
}

fn bumps_everyone(before: State, after: State, show_id: Str, starts: Moment) -> Bool {
  claim result == after.has_bumped_everyone(before, show_id, starts)

  seated = before.stages.all_with_key(it => it.seat, (show_id, starts)).keys()
  prove every critic_id: Text {
    seated.has((critic_id, show_id)) == (before.stage_of(critic_id, show_id).seat() == starts)
  }

  seated.all(((critic_id, _)) => {
    before.stage_of(critic_id, show_id) == Stage.booked(starts)
      and after.stage_of(critic_id, show_id) == Stage.bumped(starts)
  })
}

// Whether each critic who had a seat at a performance is now marked as needing another. None of
// them had reviewed it, so no review was lost.
pub spec fn State.has_bumped_everyone(self, before: State, show_id: Str, starts: Moment) -> Bool {
  every critic_id: Text {
    if before.stage_of(critic_id, show_id).seat() == starts {
      before.stage_of(critic_id, show_id) == Stage.booked(starts)
        and @stage_of(critic_id, show_id) == Stage.bumped(starts)
    }
  }
}

fn reminders_are_kept(before: State, after: State) -> Bool {
  are_answered = after.stages.all_changes(before.stages, (_, was, saved) => {
    some(:bumped(_)) = was?.stage else return true
    saved?.stage == was?.stage or saved?.stage is some(:open | :booked(_) | :declined)
  })

  // No screen would have a reminder whose show had gone, even if its row were left.
  are_answered and after.shows.all_changes(before.shows, (show_id, _, show) => {
    show is not none or after.critics_to_tell(show_id).is_empty()
  })
}
