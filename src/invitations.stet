// Recording what a critic said about a show. Each mutation takes the standing that the caller saw,
// so one from a screen that's behind can't undo a newer answer.
import calls { Seen }
import server/backend { Tx }
import ../share/edinburgh
import ./access
import ./history
import ./ring_backs
import ./roles
import ./state { Critic, SavedStage, Stage, State }
import ./timing { Obstacle }
import ./worth

// Where one critic has got to with one show.
pub data Standing { critic_id: Text, show_id: Text, stage: Stage }

pub fn standing(db: State, critic_id: Str, show_id: Str) -> Standing {
  Standing { critic_id, show_id, stage: db.stage_of(critic_id, show_id) }
}

// Books a critic, or moves a booking that's still to come.
export mutation book(edit db: State, edit tx: Tx, seen: Seen<Standing>, starts: Moment) {
  // A booking goes through just when it should, so a server that refused them all would break this.
  claim if (old db).is_valid() { succeeds == may_book(old db, old tx, seen.value, starts) }
  claim if succeeds {
    db.stage_of(seen.value.critic_id, seen.value.show_id) == Stage.booked(starts)
  }

  claim if succeeds {
    ring_backs.has_cleared_if_due(old db, db, seen.value.critic_id, tx.now)
  }

  critic = critic_as_seen(db, tx, seen)
  Standing { critic_id, show_id, stage } = seen.value
  check_not_reviewed(critic, stage)
  if stage is :booked(earlier) and earlier <= tx.now {
    fail calls.invalid("Their performance has started. If they weren't there, record that first.")
  }

  (run, diary) = (access.run(db, show_id), access.diary(db, critic_id, show_id))
  if run.obstacle(diary, access.performance(db, show_id, starts), tx.now) is some(obstacle) {
    fail calls.invalid(explain(obstacle, critic.name, edinburgh.moment_text(starts)))
  }

  move_to(edit db, edit tx, seen.value, :booked(starts))
  ring_backs.clear_if_due(edit db, critic_id, tx.now)
}

spec fn may_book(db: State, tx: Tx, seen: Standing, starts: Moment) -> Bool {
  Standing { critic_id, show_id, stage } = seen
  is_free_to_move = match stage {
    :reviewed(_, _) => false
    :booked(earlier) => earlier > tx.now
    else => true
  }

  (roles.is_publicist(tx.role) or db.holder_of(critic_id) == tx.user_id)
    and stage == db.stage_of(critic_id, show_id)
    and is_free_to_move
    and worth.can_attend(db, critic_id, show_id, starts, tx.now)
}

fn explain(obstacle: Obstacle, name: Str, when: Str) -> Text {
  match obstacle {
    :canceled => "The performance on {when} has been canceled."
    :started => "The performance on {when} has already started."
    :not_free => "{when} isn't on one of {name}'s dates."
    :busy => "{name} is booked for another show that overlaps {when}."
  }
}

// Takes a critic who has said no off the call list.
export mutation decline(edit db: State, edit tx: Tx, seen: Seen<Standing>) {
  claim if succeeds {
    ring_backs.has_cleared_if_due(old db, db, seen.value.critic_id, tx.now)
  }

  critic = critic_as_seen(db, tx, seen)
  if not seen.value.stage.is_on_call_list() {
    fail calls.invalid("{critic.name} isn't on the call list.")
  }

  move_to(edit db, edit tx, seen.value, :declined)
  ring_backs.clear_if_due(edit db, seen.value.critic_id, tx.now)
}

// Calls off a booking, takes back a no, or records that a critic knows of a cancellation.
export mutation reopen(edit db: State, edit tx: Tx, seen: Seen<Standing>) {
  check_not_reviewed(critic_as_seen(db, tx, seen), seen.value.stage)
  move_to(edit db, edit tx, seen.value, :open)
}

// Puts a critic who didn't turn up back on the call list.
export mutation record_miss(edit db: State, edit tx: Tx, seen: Seen<Standing>) {
  claim if succeeds {
    worth.is_to_be_booked(db, seen.value.critic_id, seen.value.show_id)
  }

  critic = critic_as_seen(db, tx, seen)
  :booked(starts) = seen.value.stage else fail calls.invalid("{critic.name} isn't booked.")
  if starts > tx.now {
    fail calls.invalid("That performance hasn't started. If they can't come, call off the booking.")
  }

  move_to(edit db, edit tx, seen.value, :missed(starts))
}

// Puts everyone who is booked into a performance back on the call list.
pub fn bump_all(edit db: State, edit tx: Tx, show_id: Str, starts: Moment) {
  claim if succeeds { db.has_bumped_everyone(old db, show_id, starts) }

  // Nobody else is moved.
  claim every key: (Text, Text) {
    db.stages.row(key) == (old db).stages.row(key)
      or (key.1 == show_id and (old db).stage_of(key.0, show_id) == Stage.booked(starts))
  }

  seated = db.stages.all_with_key(it => it.seat, (show_id, starts)).keys()

  // The index has just those who have a seat.
  prove every key: (Text, Text) {
    seated.has(key) == (key.1 == show_id and db.stage_of(key.0, show_id).seat() == starts)
  }

  for done, (critic_id, _) in seated {
    invariant every i in 0..done {
      (old db).stage_of(seated[i].0, show_id) == Stage.booked(starts)
        and db.stage_of(seated[i].0, show_id) == Stage.bumped(starts)
    }

    invariant every key: (Text, Text) {
      db.stages.row(key) == (old db).stages.row(key) or seated[..done].has(key)
    }

    invariant books_nobody(old db, db)
    invariant if (old db).has_real_critics() { db.has_real_critics() }

    current = standing(db, critic_id, show_id)
    if current.stage is :reviewed(_, _) {
      name = access.critic(db, critic_id).name
      fail calls.invalid("{name} has reviewed that performance, so it can't be canceled.")
    }

    move_to(edit db, edit tx, current, :bumped(starts))
  }
}

// Returns the critic, if the caller may chase them and their standing is still as it was seen.
pub fn critic_as_seen(db: State, tx: Tx, seen: Seen<Standing>) -> Critic {
  Standing { critic_id, show_id, .. } = seen.value
  critic = access.critic_to_chase(db, access.actor(tx), critic_id)
  _ = access.show(db, show_id)
  seen.check_unchanged(standing(db, critic_id, show_id))
  critic
}

pub fn check_not_reviewed(critic: Critic, stage: Stage) {
  if stage is :reviewed(_, _) {
    fail calls.invalid("{critic.name} has already reviewed this show.")
  }
}

// Saves a critic's new stage, and a line about it in their history.
pub fn move_to(edit db: State, edit tx: Tx, from: Standing, stage: Stage) {
  if stage == from.stage { return }
  title = access.show(db, from.show_id).details.title
  key = (from.critic_id, from.show_id)
  was_booked = stage is :reviewed(starts, _) and db.stages.get(key)?.booked_for() == starts
  db.stages.put(key, SavedStage { stage, was_booked })
  history.write(edit db, edit tx, from.critic_id, "{title}: {describe(from.stage, stage)}")
}

fn describe(from: Stage, to: Stage) -> Text {
  match (from, to) {
    (:reviewed(_, _), :reviewed(_, _)) => "edited their review"
    (:reviewed(_, _), _) => "removed their review"
    (_, :reviewed(_, review)) => "their review came out on {edinburgh.day_text(review.published)}"
    (_, :booked(starts)) => "booked them for {edinburgh.moment_text(starts)}"
    (_, :bumped(starts)) => "canceled {edinburgh.moment_text(starts)}, which they were booked for"
    (_, :missed(starts)) => "they missed {edinburgh.moment_text(starts)}"
    (_, :declined) => "they said no"
    (:booked(starts), :open) => "called off their booking for {edinburgh.moment_text(starts)}"
    (:bumped(_), :open) => "told them of the cancellation"
    (_, :open) => "put them back on the call list"
  }
}

// For the loops that edit stages, to show that they can't make two bookings overlap.
pub spec fn books_nobody(before: State, after: State) -> Bool {
  every key: (Text, Text) {
    if after.stages.row(key) is some(saved) and saved.stage is :booked(_) {
      before.stages.row(key) == saved
    }
  }
}
