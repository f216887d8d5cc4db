// Taking a critic to chase, and letting them go.
import calls { Seen }
import server/backend { Staff, Tx }
import ./access
import ./account
import ./history
import ./state { Hold, State }

pub data Holding { critic_id: Text, holder_id: Text? }

export mutation take_on(edit db: State, edit tx: Tx, critic_id: Text) {
  // Anyone gets a critic whom nobody holds, and nobody gets one who is someone else's.
  claim succeeds
    == (old db.critics.row(critic_id) is not none
      and (old db.holder_of(critic_id) is none or old db.holder_of(critic_id) == tx.user_id))
  claim if succeeds { db.holder_of(critic_id) == tx.user_id }

  critic = access.critic(db, critic_id)
  if db.holder_of(critic_id) is some(holder_id) {
    if holder_id == tx.user_id { return }
    fail calls.invalid("{account.name_of(db, holder_id)} has already taken {critic.name}.")
  }

  db.holds.put(critic_id, Hold { holder_id: tx.user_id })
  history.write(edit db, edit tx, critic_id, "Took them on")
}

// This only ever ends the caller's own hold, even a publicist's, so a late call does no harm.
export mutation let_go(edit db: State, edit tx: Tx, critic_id: Text) {
  critic = access.critic(db, critic_id)
  if db.holder_of(critic_id) != tx.user_id { fail calls.forbidden("You don't hold {critic.name}.") }

  db.holds.remove(critic_id)
  history.write(edit db, edit tx, critic_id, "Let them go")
}

// Gives a critic to someone, or to nobody.
export mutation hand_over(
  _: Staff,
  edit db: State,
  edit tx: Tx,
  seen: Seen<Holding>,
  new_holder_id: Text?,
) {
  critic_id = seen.value.critic_id
  _ = access.critic(db, critic_id)
  seen.check_unchanged(Holding { critic_id, holder_id: db.holder_of(critic_id) })
  holder_id = new_holder_id else return release(edit db, edit tx, critic_id)
  if tx.members.get(holder_id)?.disabled != false {
    fail calls.invalid("That person is no longer on the team.")
  }

  db.holds.put(critic_id, Hold { holder_id })
  history.write(edit db, edit tx, critic_id, "Handed them to {account.name_of(db, holder_id)}")
}

pub fn count_held_by(db: State, person_id: Str) -> Int {
  db.holds.all().values().count(hold => hold.holder_id == person_id)
}

// Frees the critics of someone who is leaving, so that others can take them.
pub fn release_all(edit db: State, edit tx: Tx, person_id: Str) {
  claim if succeeds {
    every critic_id: Text {
      spec was = (old db).holds.row(critic_id)
      db.holds.row(critic_id) == if was?.holder_id == person_id { none } else { was }
    }
  }

  held = db.holds.all().keys()
  for done, critic_id in held {
    invariant every other_id: Text {
      spec was = (old db).holds.row(other_id)
      spec is_freed = was?.holder_id == person_id and held[..done].has(other_id)
      db.holds.row(other_id) == if is_freed { none } else { was }
    }

    // The lines that were in the history are left as they were.
    invariant every key: (Text, Text) {
      if (old db).history.row(key) is some(entry) { db.history.row(key) == entry }
    }

    if db.holder_of(critic_id) == person_id { release(edit db, edit tx, critic_id) }
  }
}

fn release(edit db: State, edit tx: Tx, critic_id: Str) {
  db.holds.remove(critic_id)
  history.write(edit db, edit tx, critic_id, "Freed them for anyone to take")
}
