// The rules about how the saved rows fit together, which make `is_valid` true at all times.
part of state

fn check_valid_rows(before: State, after: State, edit checks: saved_state.Checks) {
  State { performances, stages, .. } = after

  are_dated_rightly = performances.all_changes(
    before.performances,
    ((_, starts), _, performance) => {
      saved = performance else return true
      saved.starts == starts and saved.day == edinburgh.day_of(starts)
    },
  )

  checks.guard_rule("a performance's day is the Edinburgh day of its start", are_dated_rightly)

  // A reference takes two rules, since it can be broken from either end.
  seats_are_real = stages.all_changes(before.stages, ((_, show_id), was, saved) => {
    starts = saved?.stage.seat() else return true
    was?.stage.seat() == starts or after.goes_ahead(show_id, starts)
  })

  kept_seats = checks.keeps_rule("a seat is for a performance that goes ahead", seats_are_real)
  proved require kept_seats

  none_stranded = performances.all_changes(
    before.performances,
    ((show_id, starts), was, performance) => {
      is_called_off = was?.is_canceled == false and performance?.is_canceled != false
      not is_called_off or after.seats_at(show_id, starts) == 0
    },
  )

  checks.guard_rule("nobody keeps a seat at a canceled or deleted performance", none_stranded)

  holds_are_real = after.holds.all_changes(before.holds, (critic_id, _, hold) => {
    hold is none or after.critics.has(critic_id)
  })

  none_left_held = after.critics.all_changes(before.critics, (critic_id, _, critic) => {
    critic is not none or not after.holds.has(critic_id)
  })

  checks.guard_rule("a hold is of a critic on file", holds_are_real and none_left_held)

  checks.guard_rule(
    "nothing is kept about a critic who isn't on file",
    rows_have_critics(before, after),
  )
  checks.guard_rule("a performance is of a show on file", performances_have_shows(before, after))
}

fn rows_have_critics(before: State, after: State) -> Bool {
  State { critics, contacts, ring_backs, stages, history, .. } = after
  none_left = critics.all_changes(before.critics, (id, _, critic) => {
    critic is not none
      or (not contacts.has(id)
        and not ring_backs.has(id)
        and stages.count_under(id) == 0
        and history.count_under(id) == 0)
  })

  none_left
    and contacts.all_changes(before.contacts, (id, _, row) => row is none or critics.has(id))
    and ring_backs.all_changes(before.ring_backs, (id, _, row) => row is none or critics.has(id))
    and stages.all_changes(before.stages, ((id, _), _, row) => row is none or critics.has(id))
    and history.all_changes(before.history, ((id, _), _, row) => row is none or critics.has(id))
}

fn performances_have_shows(before: State, after: State) -> Bool {
  State { shows, performances, .. } = after
  shows.all_changes(
    before.shows,
    (id, _, show) => show is not none or performances.count_under(id) == 0,
  )
    and performances.all_changes(
      before.performances,
      ((id, _), _, row) => row is none or shows.has(id),
    )
}

fn State.goes_ahead(self, show_id: Str, starts: Moment) -> Bool {
  @performances.get((show_id, starts))?.is_canceled == false
}

// What's true of the saved rows at all times, so other proofs can start from it.
pub spec fn State.is_valid(self) -> Bool {
  @has_right_days() and @has_real_seats() and @has_real_critics() and @has_real_shows()
}

// Each hold, contact, ring-back time, stage and line of history is of a critic on file.
pub spec fn State.has_real_critics(self) -> Bool {
  (every id: Text {
    if @critics.row(id) is none {
      @holds.row(id) is none and @contacts.row(id) is none and @ring_backs.row(id) is none
    }
  })
    and every key: (Text, Text) {
      if @critics.row(key.0) is none { @stages.row(key) is none and @history.row(key) is none }
    }
}

pub spec fn State.has_real_shows(self) -> Bool {
  every key: (Text, Moment) {
    if @shows.row(key.0) is none { @performances.row(key) is none }
  }
}

// Nobody has a booking for, or a review of, a performance that's canceled or deleted.
pub spec fn State.has_real_seats(self) -> Bool {
  every key: (Text, Text) {
    if @stages.row(key)?.stage.seat() is some(starts) {
      @performances.row((key.1, starts))?.is_canceled == false
    }
  }
}

pub spec fn State.has_right_days(self) -> Bool {
  every key: (Text, Moment) {
    if @performances.row(key) is some(performance) {
      performance.starts == key.1 and performance.day == edinburgh.day_of(key.1)
    }
  }
}

pub proof fn new_state_is_valid() { claim State {}.is_valid() }
