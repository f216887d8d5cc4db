// Why a critic needs a call, said in terms of the saved rows alone. None of this runs. agenda.stet
// is proved to agree with it, so don't have it call the code there.
import ./agenda { Heading }
import ./state { State }
import ./worth { day_number }

// The first heading that fits, if any does.
pub spec fn heading(db: State, critic_id: Str, now: Moment) -> Heading? {
  opaque

  claim if result == Heading.later { db.ring_backs.row(critic_id) is not none }

  if is_to_tell(db, critic_id) { return :to_tell }
  if db.ring_backs.row(critic_id)?.at is some(at) {
    if at <= now { return :ring_back_now }
    if can_wait(db, critic_id, now, at) { return :later }
  }

  if is_invited(db, critic_id, now) { return :to_invite }
  if any show_id: Text { is_overdue(db, critic_id, show_id, now) } { return :review_overdue }
  if needs_dates(db, critic_id, now) { :ask_for_dates } else { none }
}

pub spec fn is_to_tell(db: State, critic_id: Str) -> Bool {
  any show_id: Text {
    db.shows.row(show_id) is not none and db.stage_of(critic_id, show_id) is :bumped(_)
  }
}

// Whether they're on a show's call list, and would sell something by coming to this performance.
pub spec fn is_chance(
  db: State,
  critic_id: Str,
  show_id: Str,
  starts: Moment,
  now: Moment,
) -> Bool {
  worth.is_to_be_booked(db, critic_id, show_id)
    and worth.would_sell(db, critic_id, show_id, starts, now)
}

pub spec fn is_invited(db: State, critic_id: Str, now: Moment) -> Bool {
  any show_id: Text {
    any starts: Moment { is_chance(db, critic_id, show_id, starts, now) }
  }
}

// Whether they have no last chance, or one that's after `at`.
pub spec fn can_wait(db: State, critic_id: Str, now: Moment, at: Moment) -> Bool {
  not is_invited(db, critic_id, now) or any show_id: Text {
    any starts: Moment {
      is_chance(db, critic_id, show_id, starts, now) and starts > at
    }
  }
}

// Whether their review is late, and would sell something if it came out today.
pub spec fn is_overdue(db: State, critic_id: Str, show_id: Str, now: Moment) -> Bool {
  db.stage_of(critic_id, show_id) is :booked(seen)
    and db.critics.row(critic_id) is some(critic)
    and day_number(seen) + critic.days_to_publish < day_number(now)
    and db.saved_run(show_id)
      .any(it => not it.is_canceled and day_number(it.starts) > day_number(now))
}

pub spec fn needs_dates(db: State, critic_id: Str, now: Moment) -> Bool {
  any show_id: Text {
    db.shows.row(show_id) is not none
      and worth.is_to_be_booked(db, critic_id, show_id)
      and worth.awaits_dates(db, critic_id, show_id, now)
  }
}

// Putting a critic off does no harm: while they're under Later, they've been told of every
// cancellation, and if ringing them now could sell something, so could ringing them at their time.
pub proof fn later_loses_nobody(db: State, critic_id: Text, now: Moment) {
  require heading(db, critic_id, now) is some(:later)
  claim not is_to_tell(db, critic_id)
  claim db.ring_backs.row(critic_id)?.at is some(at)
    and if is_invited(db, critic_id, now) { is_invited(db, critic_id, at) }
}

// Whatever their ring-back time, such a critic is listed under some heading.
pub proof fn nobody_is_dropped(db: State, critic_id: Text, now: Moment) {
  require is_to_tell(db, critic_id) or is_invited(db, critic_id, now)
  claim heading(db, critic_id, now) is not none
}
