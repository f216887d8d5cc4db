// The rules about reviews.
part of state

fn check_reviews(before: State, after: State, edit tx: saved_state.Tx) {
  kept_dates = tx.keeps_rule(
    "a review is dated between its performance and today",
    reviews_are_dated_rightly(before, after, tx.now),
  )
  proved require kept_dates

  kept_bookings = tx.keeps_rule(
    "a review doesn't cost its critic a booking",
    reviews_keep_bookings(before, after),
  )
  proved require kept_bookings
}

fn reviews_are_dated_rightly(before: State, after: State, now: Moment) -> Bool {
  after.stages.all_changes(before.stages, ((_, show_id), _, saved) => {
    some(:reviewed(starts, review)) = saved?.stage else return true
    performance = after.performances.get((show_id, starts)) else return false
    performance.starts <= now and performance.day <= review.published <= edinburgh.day_of(now)
  })
}

// So a review only takes the place of a booking for its own performance, and remembers that it did.
fn reviews_keep_bookings(before: State, after: State) -> Bool {
  after.stages.all_changes(before.stages, (_, was, saved) => {
    some(:reviewed(_, _)) = saved?.stage else return true
    was?.booked_for() is none or saved?.booked_for() == was?.booked_for()
  })
}
