// Putting a critic off until a time that they've asked for.
import calls { Seen }
import server/backend { Now, Tx }
import ../share/edinburgh
import ./access
import ./agenda { Invitation }
import ./history
import ./reasons
import ./roles
import ./state { RingBack, State }

const max_days_put_off = 30

// An invitation's value now, and at the time that was asked about if that's still to come.
pub data Cost { key show_id: Text, title: Text, chase_until: Moment, value: Int, value_then: Int? }

export query costs(db: State, now: Now, critic_id: Text, at: Moment?) -> List<Cost> {
  _ = access.critic(db, critic_id)
  agenda.of_critic(db, agenda.productions(db), critic_id, now).invitations.map(it => {
    Invitation { show_id, title, chase_until, value, .. } = it
    value_then = if at is some(then) and then > now {
      some(access.run(db, show_id).value(access.diary(db, critic_id, show_id), then))
    } else {
      none
    }

    Cost { show_id, title, chase_until, value, value_then }
  })
}

// Sets a critic's ring-back time, or changes the one that was seen.
export mutation set(edit db: State, edit tx: Tx, critic_id: Text, seen: Seen<Moment?>, at: Moment) {
  // It goes through just when it should, so a server that refused them all would break this.
  claim if (old db).is_valid() {
    succeeds == may_set(old db, old tx, critic_id, seen.value, at)
  }

  claim if succeeds { db.ring_back_of(critic_id) == at }

  critic = access.critic_to_chase(db, access.actor(tx), critic_id)
  was = db.ring_back_of(critic_id)
  seen.check_unchanged(was)
  if at <= tx.now { fail calls.invalid("Choose a time that's still to come.") }

  last_chance = agenda.of_critic(db, agenda.productions(db), critic_id, tx.now).last_chance()
  if last_chance is some(last) and last <= at {
    when = edinburgh.moment_text(last)
    fail calls.invalid("The last chance for {critic.name} is {when}. Choose a time before that.")
  }

  if at > edinburgh.days_after(tx.now, max_days_put_off) {
    fail calls.invalid("Choose a time within {max_days_put_off} days.")
  }

  if was == at { return }
  db.ring_backs.put(critic_id, RingBack { at })
  verb = if was is none { "Set" } else { "Changed" }
  line = "{verb} their ring-back time to {edinburgh.moment_text(at)}"
  history.write(edit db, edit tx, critic_id, line)
}

spec fn may_set(db: State, tx: Tx, critic_id: Str, seen: Moment?, at: Moment) -> Bool {
  db.critics.row(critic_id) is not none
    and (roles.is_publicist(tx.role) or db.holder_of(critic_id) == tx.user_id)
    and seen == db.ring_back_of(critic_id)
    and tx.now < at <= edinburgh.days_after(tx.now, 30)
    and reasons.can_wait(db, critic_id, tx.now, at)
}

export mutation clear(edit db: State, edit tx: Tx, critic_id: Text, seen: Seen<Moment?>) {
  claim if succeeds { db.ring_back_of(critic_id) is none }

  _ = access.critic_to_chase(db, access.actor(tx), critic_id)
  seen.check_unchanged(db.ring_back_of(critic_id))
  if seen.value is none { return }
  db.ring_backs.remove(critic_id)
  history.write(edit db, edit tx, critic_id, "Cleared their ring-back time")
}

// A booking or a no is the answer that the call was for, but only once its time has come.
pub fn clear_if_due(edit db: State, critic_id: Str, now: Moment) {
  if db.ring_back_of(critic_id) is some(at) and at <= now { db.ring_backs.remove(critic_id) }
}

// Whether this critic's ring-back time has gone if it had come, and every other is as it was.
pub spec fn has_cleared_if_due(before: State, after: State, critic_id: Str, now: Moment) -> Bool {
  every id: Text {
    spec was = before.ring_back_of(id)
    after.ring_back_of(id)
      == if id == critic_id and was is some(at) and at <= now { none } else { was }
  }
}
