// The rules run after every change, whichever mutation made it. If one is broken, nothing is saved.
// `stet prove` also shows that no mutation can break a rule that's followed by `proved require`.
// Some of those proofs start from `is_valid`, which is proved to hold at all times.
part of state

pub State is saved_state.Stored {
  keeps_members = true
  keeps_jobs = true
  staff_role = Role.publicist.rank()

  fn rules(before: State, after: State, edit tx: saved_state.Tx) {
    // A new table won't compile until it's listed here, as a reminder to give it a rule.
    State {
      names,
      shows: _,
      performances: _,
      critics: _,
      contacts: _,
      holds,
      ring_backs,
      stages,
      history: _,
    } = after

    is_publicist = roles.is_publicist(tx.role)

    only_own_name = names.all_changes(before.names, (id, _, _) => id == tx.user_id)
    tx.guard_rule("only a publicist sets someone else's name", is_publicist or only_own_name)

    // The page shows who wrote a line, or who holds a critic, by their name alone.
    names_are_distinct = names.all_changes(before.names, (_, was, name) => {
      saved = name else return true
      was == name or after.people_called(saved) <= 1
    })

    kept_names = tx.keeps_rule("nobody is given a name that someone else has", names_are_distinct)
    proved require kept_names

    kept_plans = tx.keeps_rule(
      "only a publicist changes shows, performances and critics",
      is_publicist or leaves_plans_alone(before, after, tx.user_id),
    )
    proved require kept_plans

    tx.guard_rule("a critic isn't entered twice", critics_are_distinct(before, after))

    // A publicist aside, a hold only goes from nobody to the caller, or from the caller to nobody.
    only_own_holds = holds.all_changes(before.holds, (_, old_hold, new_hold) => {
      (old_hold is none or old_hold?.holder_id == tx.user_id)
        and (new_hold is none or new_hold?.holder_id == tx.user_id)
    })

    kept_holds = tx.keeps_rule(
      "only a publicist takes a critic from someone, or hands one to someone",
      is_publicist or only_own_holds,
    )
    proved require kept_holds

    // A rule isn't told which accounts a change edited, so this looks at every hold. A proof can't
    // see inside the accounts, so it's only guarded.
    holders_are_here = holds.all().values().all(hold => is_on_team(tx, hold.holder_id))
    tx.guard_rule("a critic's holder is still on the team", holders_are_here)

    only_own_critics = stages.all_changes(before.stages, ((critic_id, _), _, _) => {
      before.holder_of(critic_id) == tx.user_id
    })

    kept_stages = tx.keeps_rule(
      "only a critic's holder or a publicist records anything about them",
      is_publicist or only_own_critics,
    )
    proved require kept_stages

    only_own_ring_backs = ring_backs.all_changes(before.ring_backs, (critic_id, _, _) => {
      before.holder_of(critic_id) == tx.user_id
    })

    kept_ringers = tx.keeps_rule(
      "only a critic's holder or a publicist changes their ring-back time",
      is_publicist or only_own_ring_backs,
    )
    proved require kept_ringers

    kept_ring_backs = tx.keeps_rule(
      "a ring-back time is set for after now, and within 30 days",
      ring_backs_are_soon(before, after, tx.now),
    )
    proved require kept_ring_backs

    kept_handovers = tx.keeps_rule(
      "a ring-back time stays when its critic's holder changes",
      ring_backs_outlast_holds(before, after),
    )
    proved require kept_handovers

    kept_bookings = tx.keeps_rule(
      "a critic is only booked on one of their dates, before the performance starts",
      bookings_are_possible(before, after, tx.now),
    )
    proved require kept_bookings

    are_apart = bookings_are_apart(before, after)
    tx.guard_rule("a critic isn't given a booking that overlaps another of theirs", are_apart)
    if not tx.skips_proof {
      proved require if before.is_valid() { are_apart }
    }

    kept_gaps = tx.keeps_rule(
      "a show isn't lengthened into a critic's booking that's to come",
      shows_end_in_time(before, after, tx.now),
    )
    proved require kept_gaps

    kept_dates = tx.keeps_rule(
      "the date of a booking that's to come isn't taken off its critic's dates",
      bookings_keep_their_dates(before, after, tx.now),
    )
    proved require kept_dates

    kept_bumps = tx.keeps_rule(
      "canceling a performance puts its critics back on the call list",
      cancellations_bump(before, after),
    )
    proved require kept_bumps

    kept_reminders = tx.keeps_rule(
      "a reminder of a cancellation stays until its critic knows, is booked again or says no",
      reminders_are_kept(before, after),
    )
    proved require kept_reminders

    kept_misses = tx.keeps_rule(
      "only a booking whose performance has started can be missed",
      misses_were_booked(before, after, tx.now),
    )
    proved require kept_misses

    kept_reviews = tx.keeps_rule(
      "a review is dated between its performance and today",
      reviews_are_dated_rightly(before, after, tx.now),
    )
    proved require kept_reviews

    kept_review_bookings = tx.keeps_rule(
      "a review doesn't cost its critic a booking",
      reviews_keep_bookings(before, after),
    )
    proved require kept_review_bookings

    keeps_seats = stages.all_changes(before.stages, (_, was, saved) => {
      was?.stage.seat() is none or saved is not none
    })

    tx.guard_rule("a booking or a review isn't deleted with its critic or its show", keeps_seats)
    if not tx.skips_proof {
      proved require if before.is_valid() { keeps_seats }
    }

    kept_history = tx.keeps_rule(
      "a history is only added to, by its critic's holder or a publicist, in their own name",
      history_is_honest(before, after, tx.user_id, is_publicist),
    )
    proved require kept_history

    // No mutation needs the guards in `invariants` to stop it.
    if not tx.skips_proof {
      proved require if before.is_valid() { after.is_valid() }
    }
  }

  // These are also tested on all the rows that a new release starts with.
  fn invariants(before: State, after: State, edit checks: saved_state.Checks) {
    State { performances, stages, .. } = after

    are_dated_rightly = performances.all_changes(
      before.performances,
      ((_, starts), _, performance) => {
        saved = performance else return true
        saved.starts == starts and saved.day == edinburgh.day_of(starts)
      },
    )

    checks.guard_rule("a performance's day is the Edinburgh day of its start", are_dated_rightly)

    // A reference takes two rules, since it can be broken from either end.
    seats_are_real = stages.all_changes(before.stages, ((_, show_id), was, saved) => {
      starts = saved?.stage.seat() else return true
      was?.stage.seat() == starts or after.goes_ahead(show_id, starts)
    })

    kept_seats = checks.keeps_rule("a seat is for a performance that goes ahead", seats_are_real)
    proved require kept_seats

    none_stranded = performances.all_changes(
      before.performances,
      ((show_id, starts), was, performance) => {
        is_called_off = was?.is_canceled == false and performance?.is_canceled != false
        not is_called_off or after.seats_at(show_id, starts) == 0
      },
    )

    checks.guard_rule("nobody keeps a seat at a canceled or deleted performance", none_stranded)

    holds_are_real = after.holds.all_changes(before.holds, (critic_id, _, hold) => {
      hold is none or after.critics.has(critic_id)
    })

    none_left_held = after.critics.all_changes(before.critics, (critic_id, _, critic) => {
      critic is not none or not after.holds.has(critic_id)
    })

    checks.guard_rule("a hold is of a critic on file", holds_are_real and none_left_held)

    checks.guard_rule(
      "nothing is kept about a critic who isn't on file",
      rows_have_critics(before, after),
    )
    checks.guard_rule("a performance is of a show on file", performances_have_shows(before, after))

    // Those guards are enough, so a release can only start on valid rows.
    proved require if before.is_valid() and checks.have_passed() { after.is_valid() }
  }
}

// What's true of the saved rows at all times, so other proofs can start from it.
pub spec fn State.is_valid(self) -> Bool {
  @has_right_days() and @has_real_seats() and @has_real_critics() and @has_real_shows()
}

// Each hold, contact, ring-back time, stage and line of history is of a critic on file.
pub spec fn State.has_real_critics(self) -> Bool {
  (every id: Text {
    if @critics.row(id) is none {
      @holds.row(id) is none and @contacts.row(id) is none and @ring_backs.row(id) is none
    }
  })
    and every key: (Text, Text) {
      if @critics.row(key.0) is none { @stages.row(key) is none and @history.row(key) is none }
    }
}

pub spec fn State.has_real_shows(self) -> Bool {
  every key: (Text, Moment) {
    if @shows.row(key.0) is none { @performances.row(key) is none }
  }
}

// Nobody has a booking for, or a review of, a performance that's canceled or deleted.
pub spec fn State.has_real_seats(self) -> Bool {
  every key: (Text, Text) {
    if @stages.row(key)?.stage.seat() is some(starts) {
      @performances.row((key.1, starts))?.is_canceled == false
    }
  }
}

pub spec fn State.has_right_days(self) -> Bool {
  every key: (Text, Moment) {
    if @performances.row(key) is some(performance) {
      performance.starts == key.1 and performance.day == edinburgh.day_of(key.1)
    }
  }
}

pub proof fn new_state_is_valid() { claim State {}.is_valid() }

fn rows_have_critics(before: State, after: State) -> Bool {
  State { critics, contacts, ring_backs, stages, history, .. } = after
  none_left = critics.all_changes(before.critics, (id, _, critic) => {
    critic is not none
      or (not contacts.has(id)
        and not ring_backs.has(id)
        and stages.count_under(id) == 0
        and history.count_under(id) == 0)
  })

  none_left
    and contacts.all_changes(before.contacts, (id, _, row) => row is none or critics.has(id))
    and ring_backs.all_changes(before.ring_backs, (id, _, row) => row is none or critics.has(id))
    and stages.all_changes(before.stages, ((id, _), _, row) => row is none or critics.has(id))
    and history.all_changes(before.history, ((id, _), _, row) => row is none or critics.has(id))
}

fn performances_have_shows(before: State, after: State) -> Bool {
  State { shows, performances, .. } = after
  shows.all_changes(
    before.shows,
    (id, _, show) => show is not none or performances.count_under(id) == 0,
  )
    and performances.all_changes(
      before.performances,
      ((id, _), _, row) => row is none or shows.has(id),
    )
}

// Someone who has been invited counts, so that critics can be waiting for them.
fn is_on_team(tx: saved_state.Tx, user_id: Str) -> Bool {
  tx.members.get(user_id)?.disabled == false
}

// The one thing that an assistant may change is the dates of a critic whom they hold.
fn leaves_plans_alone(before: State, after: State, user_id: Str) -> Bool {
  only_own_dates = after.critics.all_changes(before.critics, (id, old_critic, new_critic) => {
    (some(was), some(now)) = (old_critic, new_critic) else return false
    before.holder_of(id) == user_id and now == Critic { ..was, free_days: now.free_days }
  })

  after.shows.all_changes(before.shows, (_, _, _) => false)
    and after.performances.all_changes(before.performances, (_, _, _) => false)
    and only_own_dates
    and after.contacts.all_changes(before.contacts, (_, _, _) => false)
}

fn critics_are_distinct(before: State, after: State) -> Bool {
  after.critics.all_changes(before.critics, (_, was, critic) => {
    saved = critic else return true
    (was?.name == saved.name and was?.outlet == saved.outlet)
      or after.critics.count_by(it => it.identity, saved.identity()) == 1
  })
}

fn ring_backs_are_soon(before: State, after: State, now: Moment) -> Bool {
  after.ring_backs.all_changes(before.ring_backs, (_, _, ring_back) => {
    at = ring_back?.at else return true
    now < at <= edinburgh.days_after(now, 30)
  })
}

fn ring_backs_outlast_holds(before: State, after: State) -> Bool {
  after.ring_backs.all_changes(before.ring_backs, (critic_id, _, _) => {
    not after.critics.has(critic_id) or after.holder_of(critic_id) == before.holder_of(critic_id)
  })
}

// A booking lasts through its review, so giving it back when that's removed doesn't make a new one.
fn bookings_are_possible(before: State, after: State, now: Moment) -> Bool {
  after.stages.all_changes(before.stages, ((critic_id, show_id), was, saved) => {
    starts = saved?.booked_for() else return true
    if was?.booked_for() == starts { return true }
    performance = after.performances.get((show_id, starts)) else return false
    critic = after.critics.get(critic_id) else return false
    now < performance.starts and critic.free_days.has(performance.day)
  })
}

fn bookings_are_apart(before: State, after: State) -> Bool {
  after.stages.all_changes(before.stages, ((critic_id, show_id), was, saved) => {
    some(:booked(starts)) = saved?.stage else return true
    was?.stage == saved?.stage or after.overlaps_nothing(critic_id, show_id, starts)
  })
}

fn State.overlaps_nothing(self, critic_id: Str, show_id: Str, starts: Moment) -> Bool {
  claim result == @is_clear(critic_id, show_id, starts)

  @bookings_of(critic_id).all(((other_id, other_starts)) => {
    other_id == show_id
      or @ends_by(show_id, starts, other_starts)
      or @ends_by(other_id, other_starts, starts)
  })
}

// Two bookings that already overlapped are let off, so that their shows can still be edited.
fn shows_end_in_time(before: State, after: State, now: Moment) -> Bool {
  after.shows.all_changes(before.shows, (show_id, was, show) => {
    (some(_), some(_)) = (was, show) else return true
    after.critics.all().keys().all(critic_id => {
      :booked(starts) = after.stage_of(critic_id, show_id) else return true
      after.bookings_of(critic_id).all(((_, next)) => {
        next <= now
          or not before.ends_by(show_id, starts, next)
          or after.ends_by(show_id, starts, next)
      })
    })
  })
}

// For the loops that add performances, to show that they cancel none.
pub spec fn State.keeps_performances_of(self, before: State) -> Bool {
  every key: (Text, Moment) {
    if before.performances.row(key) is some(performance) { @performances.row(key) == performance }
  }
}

// For the loops that edit stages, to show that they can't make two bookings overlap.
pub spec fn State.books_nobody_since(self, before: State) -> Bool {
  every key: (Text, Text) {
    if @stages.row(key) is some(saved) and saved.stage is :booked(_) {
      before.stages.row(key) == saved
    }
  }
}

// Whether a performance overlaps none of a critic's bookings for other shows.
pub spec fn State.is_clear(self, critic_id: Str, show_id: Str, starts: Moment) -> Bool {
  every other_id: Text {
    if other_id != show_id and @stage_of(critic_id, other_id) is :booked(other_starts) {
      @ends_by(show_id, starts, other_starts) or @ends_by(other_id, other_starts, starts)
    }
  }
}

fn bookings_keep_their_dates(before: State, after: State, now: Moment) -> Bool {
  after.critics.all_changes(before.critics, (critic_id, old_critic, new_critic) => {
    (some(_), some(critic)) = (old_critic, new_critic) else return true
    after.bookings_fit(critic_id, critic.free_days, now)
  })
}

fn State.bookings_fit(self, critic_id: Str, free_days: [Date], now: Moment) -> Bool {
  claim result == @has_booked_days(critic_id, free_days, now)

  @bookings_of(critic_id).all(((show_id, starts)) => {
    starts <= now or (@performances.get((show_id, starts)) is some(it) and free_days.has(it.day))
  })
}

// Whether these dates include the day of each booking that a critic has to come.
pub spec fn State.has_booked_days(self, critic_id: Str, days: [Date], now: Moment) -> Bool {
  every show_id: Text {
    if @stage_of(critic_id, show_id) is :booked(starts) and starts > now {
      @performances.row((show_id, starts)) is some(performance) and days.has(performance.day)
    }
  }
}

fn cancellations_bump(before: State, after: State) -> Bool {
  after.performances.all_changes(before.performances, ((show_id, starts), was, performance) => {
    is_canceled_now = was?.is_canceled == false and performance?.is_canceled == true
    not is_canceled_now or bumps_everyone(before, after, show_id, starts)
  })
}

fn bumps_everyone(before: State, after: State, show_id: Str, starts: Moment) -> Bool {
  claim result == after.has_bumped_everyone(before, show_id, starts)

  seated = before.stages.all_with_key(it => it.seat, (show_id, starts)).keys()
  prove every critic_id: Text {
    seated.has((critic_id, show_id)) == (before.stage_of(critic_id, show_id).seat() == starts)
  }

  seated.all(((critic_id, _)) => {
    before.stage_of(critic_id, show_id) == Stage.booked(starts)
      and after.stage_of(critic_id, show_id) == Stage.bumped(starts)
  })
}

// Whether each critic who had a seat at a performance is now marked as needing another. None of
// them had reviewed it, so no review was lost.
pub spec fn State.has_bumped_everyone(self, before: State, show_id: Str, starts: Moment) -> Bool {
  every critic_id: Text {
    if before.stage_of(critic_id, show_id).seat() == starts {
      before.stage_of(critic_id, show_id) == Stage.booked(starts)
        and @stage_of(critic_id, show_id) == Stage.bumped(starts)
    }
  }
}

fn reminders_are_kept(before: State, after: State) -> Bool {
  are_answered = after.stages.all_changes(before.stages, (_, was, saved) => {
    some(:bumped(_)) = was?.stage else return true
    saved?.stage == was?.stage or saved?.stage is some(:open | :booked(_) | :declined)
  })

  // No screen would have a reminder whose show had gone, even if its row were left.
  are_answered and after.shows.all_changes(before.shows, (show_id, _, show) => {
    show is not none or after.critics_to_tell(show_id).is_empty()
  })
}

fn misses_were_booked(before: State, after: State, now: Moment) -> Bool {
  after.stages.all_changes(before.stages, (_, was, saved) => {
    some(:missed(starts)) = saved?.stage else return true
    was?.stage == some(Stage.booked(starts)) and starts <= now
  })
}

fn reviews_are_dated_rightly(before: State, after: State, now: Moment) -> Bool {
  after.stages.all_changes(before.stages, ((_, show_id), _, saved) => {
    some(:reviewed(starts, review)) = saved?.stage else return true
    performance = after.performances.get((show_id, starts)) else return false
    performance.starts <= now and performance.day <= review.published <= edinburgh.day_of(now)
  })
}

// So a review only takes the place of a booking for its own performance, and remembers that it did.
fn reviews_keep_bookings(before: State, after: State) -> Bool {
  after.stages.all_changes(before.stages, (_, was, saved) => {
    some(:reviewed(_, _)) = saved?.stage else return true
    was?.booked_for() is none or saved?.booked_for() == was?.booked_for()
  })
}

fn history_is_honest(before: State, after: State, user_id: Str, is_publicist: Bool) -> Bool {
  after.history.all_changes(before.history, ((critic_id, _), was, entry) => {
    // A history goes when its critic is deleted.
    added = entry else return is_publicist and not after.critics.has(critic_id)
    is_holder = before.holder_of(critic_id) == user_id or after.holder_of(critic_id) == user_id
    was is none and added.author_id == user_id and (is_publicist or is_holder)
  })
}

fn State.goes_ahead(self, show_id: Str, starts: Moment) -> Bool {
  @performances.get((show_id, starts))?.is_canceled == false
}

pub fn State.ends_by(self, show_id: Str, starts: Moment, limit: Moment) -> Bool {
  @shows.get(show_id) is some(show) and starts + show.length() <= limit
}
