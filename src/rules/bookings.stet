// The rules about bookings.
part of state

fn check_bookings(before: State, after: State, edit tx: saved_state.Tx) {
  kept_bookings = tx.keeps_rule(
    "a critic is only booked on one of their dates, before the performance starts",
    bookings_are_possible(before, after, tx.now),
  )
  proved require kept_bookings

  kept_gaps = tx.keeps_rule(
    "a show isn't lengthened into a critic's booking that's to come",
    shows_end_in_time(before, after, tx.now),
  )
  proved require kept_gaps

  kept_dates = tx.keeps_rule(
    "the date of a booking that's to come isn't taken off its critic's dates",
    bookings_keep_their_dates(before, after, tx.now),
  )
  proved require kept_dates

  kept_misses = tx.keeps_rule(
    "only a booking whose performance has started can be missed",
    misses_were_booked(before, after, tx.now),
  )
  proved require kept_misses

  // The last two can only be proved of rows that were valid before the change, and `keeps_rule`
  // allows no such condition. So these write out what it does. `skips_proof` is true only in the
  // tests that break a rule on purpose.
  are_apart = bookings_are_apart(before, after)
  tx.guard_rule("a critic isn't given a booking that overlaps another of theirs", are_apart)
  if not tx.skips_proof {
    proved require if before.is_valid() { are_apart }
  }

  keeps_seats = seats_are_kept(before, after)
  tx.guard_rule("a booking or a review isn't deleted with its critic or its show", keeps_seats)
  if not tx.skips_proof {
    proved require if before.is_valid() { keeps_seats }
  }
}

// A booking lasts through its review, so giving it back when that's removed doesn't make a new one.
fn bookings_are_possible(before: State, after: State, now: Moment) -> Bool {
  after.stages.all_changes(before.stages, ((critic_id, show_id), was, saved) => {
    starts = saved?.booked_for() else return true
    if was?.booked_for() == starts { return true }
    performance = after.performances.get((show_id, starts)) else return false
    critic = after.critics.get(critic_id) else return false
    now < performance.starts and critic.free_days.has(performance.day)
  })
}

// Two bookings that already overlapped are let off, so that their shows can still be edited.
fn shows_end_in_time(before: State, after: State, now: Moment) -> Bool {
  after.shows.all_changes(before.shows, (show_id, was, show) => {
    (some(_), some(_)) = (was, show) else return true
    after.critics.all().keys().all(critic_id => {
      :booked(starts) = after.stage_of(critic_id, show_id) else return true
      after.bookings_of(critic_id).all(((_, next)) => {
        next <= now
          or not before.ends_by(show_id, starts, next)
          or after.ends_by(show_id, starts, next)
      })
    })
  })
}

fn bookings_keep_their_dates(before: State, after: State, now: Moment) -> Bool {
  after.critics.all_changes(before.critics, (critic_id, old_critic, new_critic) => {
    (some(_), some(critic)) = (old_critic, new_critic) else return true
    after.bookings_fit(critic_id, critic.free_days, now)
  })
}

fn State.bookings_fit(self, critic_id: Str, free_days: [Date], now: Moment) -> Bool {
  claim result == @has_booked_days(critic_id, free_days, now)

  @bookings_of(critic_id).all(((show_id, starts)) => {
    starts <= now or (@performances.get((show_id, starts)) is some(it) and free_days.has(it.day))
  })
}

// Whether these dates include the day of each booking that a critic has to come.
pub spec fn State.has_booked_days(self, critic_id: Str, days: [Date], now: Moment) -> Bool {
  every show_id: Text {
    if @stage_of(critic_id, show_id) is :booked(starts) and starts > now {
      @performances.row((show_id, starts)) is some(performance) and days.has(performance.day)
    }
  }
}

fn misses_were_booked(before: State, after: State, now: Moment) -> Bool {
  after.stages.all_changes(before.stages, (_, was, saved) => {
    some(:missed(starts)) = saved?.stage else return true
    was?.stage == some(Stage.booked(starts)) and starts <= now
  })
}

fn bookings_are_apart(before: State, after: State) -> Bool {
  after.stages.all_changes(before.stages, ((critic_id, show_id), was, saved) => {
    some(:booked(starts)) = saved?.stage else return true
    was?.stage == saved?.stage or after.overlaps_nothing(critic_id, show_id, starts)
  })
}

fn State.overlaps_nothing(self, critic_id: Str, show_id: Str, starts: Moment) -> Bool {
  claim result == @is_clear(critic_id, show_id, starts)

  @bookings_of(critic_id).all(((other_id, other_starts)) => {
    other_id == show_id
      or @ends_by(show_id, starts, other_starts)
      or @ends_by(other_id, other_starts, starts)
  })
}

// Whether a performance overlaps none of a critic's bookings for other shows.
pub spec fn State.is_clear(self, critic_id: Str, show_id: Str, starts: Moment) -> Bool {
  every other_id: Text {
    if other_id != show_id and @stage_of(critic_id, other_id) is :booked(other_starts) {
      @ends_by(show_id, starts, other_starts) or @ends_by(other_id, other_starts, starts)
    }
  }
}

pub fn State.ends_by(self, show_id: Str, starts: Moment, limit: Moment) -> Bool {
  @shows.get(show_id) is some(show) and starts + show.length() <= limit
}

fn seats_are_kept(before: State, after: State) -> Bool {
  after.stages.all_changes(before.stages, (_, was, saved) => {
    was?.stage.seat() is none or saved is not none
  })
}
