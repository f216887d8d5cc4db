// What one critic is worth to one show, as every screen has it. timing.stet does the sums, and
// worth.stet says what the answers should be.
import time { Date }
import ../share/edinburgh
import ../share/outlooks { Outlook }
import ./access
import ./state { DaysToPublish, State }
import ./timing { Diary, Run }
import ./worth

pub fn outlook(run: Run, diary: Diary, now: Moment) -> Outlook {
  claim result.value() == run.value(diary, now)
    and result.chase_until() == run.chase_until(diary, now)

  // Nobody is chased for nothing, or until a time that has already passed.
  claim if result is :chase(value, chase_until) { value > 0 and chase_until > now }

  // Nobody is given up on before they've named a date, unless there's nothing left to come to.
  claim if result is :give_up and diary.free_days.is_empty() {
    every it in run.performances { it.is_canceled or it.starts <= now }
  }

  if run.chase_until(diary, now) is some(chase_until) {
    return :chase(run.value(diary, now), chase_until)
  }

  if run.awaits_dates(diary.free_days, now) { :ask_for_dates } else { :give_up }
}

// A performance that a critic can attend, and what would be left to sell once their review was out.
pub data Chance { key starts: Moment, review_day: Date, left: Int }

// The earliest comes first, and the critic's value is what that one leaves. These take much longer
// to work out than an outlook.
pub fn chances(run: Run, diary: Diary, now: Moment) -> List<Chance> {
  open = run.performances.filter(performance => run.can_attend(diary, performance, now))
  open.map(performance => Chance {
    starts: performance.starts,
    review_day: timing.review_day(performance.day, diary.days_to_publish),
    left: run.left_after(performance.day, diary.days_to_publish),
  })
}

// The review of a critic who is booked. `left` is what it will have to sell, if it's as quick as
// usual. One that's overdue is counted as if it came out today.
pub data Forecast { review_day: Date, is_overdue: Bool, left: Int }

pub fn forecast(run: Run, seen: Date, days_to_publish: DaysToPublish, today: Date) -> Forecast {
  review_day = timing.review_day(seen, days_to_publish)
  is_overdue = review_day < today
  left = run.left_after(if is_overdue { today } else { review_day }, 0)
  Forecast { review_day, is_overdue, left }
}

// ## Proofs

// Whether these are the value, the "chase until" time and the advice that the saved rows call for.
pub spec fn is_right(it: Outlook, db: State, critic_id: Str, show_id: Str, now: Moment) -> Bool {
  opaque

  worth.is_value(db, critic_id, show_id, now, it.value())
    and worth.is_chase_until(db, critic_id, show_id, now, it.chase_until())
    and (it is :chase(_, _)) == (it.value() > 0)
    and (it is :ask_for_dates) == worth.awaits_dates(db, critic_id, show_id, now)
}

// A caller gathers a run once for all the critics, and a diary once for an outlook and its chances.
pub proof fn outlook_is_right(
  db: State,
  run: Run,
  diary: Diary,
  critic_id: Str,
  show_id: Str,
  now: Moment,
) {
  require db.is_valid()
  require access.is_run_of(run, db, show_id) and access.is_diary_of(diary, db, critic_id, show_id)
  claim is_right(outlook(run, diary, now), db, critic_id, show_id, now)

  // The run has just the saved performances, and timing.stet says of each what worth.stet does.
  prove every it in run.performances {
    db.performances.row((show_id, it.starts)) == it and it.day == edinburgh.day_of(it.starts)
  }

  prove every starts: Moment {
    if db.performances.row((show_id, starts)) is some(it) { run.performances.has(it) }
  }

  prove every it in run.performances {
    run.can_attend(diary, it, now) == worth.can_attend(db, critic_id, show_id, it.starts, now)
  }

  prove every it in run.performances {
    run.left_after(it.day, diary.days_to_publish)
      == worth.left_to_sell(db, critic_id, show_id, it.starts)
  }

  // So whatever the critic can attend is in the run. The proof is slow without this.
  prove every starts: Moment {
    if worth.can_attend(db, critic_id, show_id, starts, now) {
      db.performances.row((show_id, starts)) is some(it)
        and run.performances.has(it)
        and it.starts == starts
        and run.can_attend(diary, it, now)
    }
  }

  found = outlook(run, diary, now)

  // This is the performance that the value is counted from.
  prove if run.earliest(diary, now) is some(first) {
    worth.is_earliest(db, critic_id, show_id, first.starts, now)
      and found.value() == worth.left_to_sell(db, critic_id, show_id, first.starts)
  }

  prove worth.is_value(db, critic_id, show_id, now, found.value())
  prove worth.is_chase_until(db, critic_id, show_id, now, found.chase_until())
}
