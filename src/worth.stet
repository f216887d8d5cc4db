// What a critic is worth, said in terms of the saved rows alone. None of this runs. valuation.stet
// is proved to agree with it, so don't have it call the code there, or in timing.stet or
// access.stet.
import time
import ../share/edinburgh
import ./state { State }

pub spec fn day_number(moment: Moment) -> Int { time.epoch_day(edinburgh.day_of(moment)) }

pub spec fn can_attend(
  db: State,
  critic_id: Str,
  show_id: Str,
  starts: Moment,
  now: Moment,
) -> Bool {
  db.performances.row((show_id, starts))?.is_canceled == false
    and starts > now
    and db.critics.row(critic_id) is some(critic)
    and critic.free_days.has(edinburgh.day_of(starts))
    and db.is_clear(critic_id, show_id, starts)
}

// How many uncanceled performances there are after the day of the review, if they come at `seen`.
pub spec fn left_to_sell(db: State, critic_id: Str, show_id: Str, seen: Moment) -> Int {
  critic = db.critics.row(critic_id) else return 0
  db.saved_run(show_id).count(performance => {
    not performance.is_canceled
      and day_number(performance.starts) > day_number(seen) + critic.days_to_publish
  })
}

// Whether they can attend this performance, and none on an earlier day.
pub spec fn is_earliest(
  db: State,
  critic_id: Str,
  show_id: Str,
  first: Moment,
  now: Moment,
) -> Bool {
  can_attend(db, critic_id, show_id, first, now) and every other: Moment {
    if can_attend(db, critic_id, show_id, other, now) { day_number(first) <= day_number(other) }
  }
}

// Their value is what's left to sell if they come as early as they can, or 0 if they can't come.
pub spec fn is_value(db: State, critic_id: Str, show_id: Str, now: Moment, value: Int) -> Bool {
  (value == 0 and every starts: Moment { not can_attend(db, critic_id, show_id, starts, now) })
    or any first: Moment {
      is_earliest(db, critic_id, show_id, first, now)
        and value == left_to_sell(db, critic_id, show_id, first)
    }
}

pub spec fn would_sell(
  db: State,
  critic_id: Str,
  show_id: Str,
  starts: Moment,
  now: Moment,
) -> Bool {
  can_attend(db, critic_id, show_id, starts, now)
    and left_to_sell(db, critic_id, show_id, starts) > 0
}

// They're chased until the last performance starts at which they'd sell something.
pub spec fn is_chase_until(
  db: State,
  critic_id: Str,
  show_id: Str,
  now: Moment,
  chase_until: Moment?,
) -> Bool {
  match chase_until {
    some(last) => would_sell(db, critic_id, show_id, last, now) and every other: Moment {
      if would_sell(db, critic_id, show_id, other, now) { other <= last }
    }
    none => every starts: Moment { not would_sell(db, critic_id, show_id, starts, now) }
  }
}

// Whether they have no dates entered, and the show has an uncanceled performance to come.
pub spec fn awaits_dates(db: State, critic_id: Str, show_id: Str, now: Moment) -> Bool {
  db.critics.row(critic_id) is some(critic)
    and critic.free_days.is_empty()
    and db.saved_run(show_id).any(it => not it.is_canceled and it.starts > now)
}

pub spec fn is_to_be_booked(db: State, critic_id: Str, show_id: Str) -> Bool {
  db.critics.row(critic_id) is not none
    and db.stage_of(critic_id, show_id) is :open | :bumped(_) | :missed(_)
}
