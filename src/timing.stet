// What a critic is worth to a run, and until when. These are pure functions of the dates.
import time { Date }
import ./state { DaysToPublish, Performance }

// A show's performances, including those that are past or canceled, and how long each lasts.
pub data Run { performances: List<Performance>, length: Duration }

pub data Span { starts: Moment, ends: Moment }

// A critic's diary. `busy` has their bookings for other shows.
pub data Diary { free_days: List<Date>, days_to_publish: DaysToPublish, busy: List<Span> = [] }

pub type Obstacle = canceled | started | not_free | busy

// Says why a critic can't attend a performance, or none if they can.
pub fn Run.obstacle(self, diary: Diary, performance: Performance, now: Moment) -> Obstacle? {
  claim (result is none)
    == (not performance.is_canceled
      and performance.starts > now
      and diary.free_days.has(performance.day)
      and every span in diary.busy {
        span.ends <= performance.starts or performance.starts + @length <= span.starts
      })

  if performance.is_canceled { return :canceled }
  if performance.starts <= now { return :started }
  if not diary.free_days.has(performance.day) { return :not_free }
  if diary.is_busy(performance.starts, @length) { return :busy }
  none
}

pub fn Diary.is_busy(self, starts: Moment, length: Duration) -> Bool {
  @busy.any(span => span.starts < starts + length and starts < span.ends)
}

pub fn Run.can_attend(self, diary: Diary, performance: Performance, now: Moment) -> Bool {
  @obstacle(diary, performance, now) is none
}

// Whether a review that appears `delay` days after `seen` is in time to sell this performance.
pub fn is_left(performance: Performance, seen: Date, delay: Int) -> Bool {
  not performance.is_canceled and time.days_between(seen, performance.day) > delay
}

// How many performances such a review has left to sell.
pub fn Run.left_after(self, seen: Date, delay: Int) -> Int {
  claim result == @performances.count(performance => {
    not performance.is_canceled and time.epoch_day(performance.day) > time.epoch_day(seen) + delay
  })

  @performances.count(performance => is_left(performance, seen, delay))
}

// The earliest performance that the critic can attend.
pub fn Run.earliest(self, diary: Diary, now: Moment) -> Performance? {
  claim match result {
    some(first) => @performances.has(first)
      and @can_attend(diary, first, now)
      and every other in @performances {
        if @can_attend(diary, other, now) { time.epoch_day(first.day) <= time.epoch_day(other.day) }
      }
    none => every other in @performances { not @can_attend(diary, other, now) }
  }

  open = @performances.filter(performance => @can_attend(diary, performance, now))
  open.min_by(performance => (performance.day.day_number(), performance.starts))
}

// The critic's value, which is how many performances their review would have left to sell.
pub fn Run.value(self, diary: Diary, now: Moment) -> Int {
  claim result == match @earliest(diary, now) {
    some(first) => @left_after(first.day, diary.days_to_publish)
    none => 0
  }

  // A critic is never sold short: no performance that they could attend would leave more.
  claim every other in @performances {
    if @can_attend(diary, other, now) { @left_after(other.day, diary.days_to_publish) <= result }
  }

  first = @earliest(diary, now) else return 0
  @left_after(first.day, diary.days_to_publish)
}

pub spec fn Run.would_sell(self, diary: Diary, performance: Performance, now: Moment) -> Bool {
  @can_attend(diary, performance, now) and @left_after(performance.day, diary.days_to_publish) > 0
}

// When the critic stops being worth chasing, or none if they already aren't.
pub fn Run.chase_until(self, diary: Diary, now: Moment) -> Moment? {
  claim match result {
    some(last) => (any it in @performances { it.starts == last and @would_sell(diary, it, now) })
      and every other in @performances {
        if @would_sell(diary, other, now) { other.starts <= last }
      }
    none => every other in @performances { not @would_sell(diary, other, now) }
  }

  // A review has something to sell just when it's in time for the last night.
  going_ahead = @performances.filter(performance => not performance.is_canceled)
  last_night = try going_ahead.max_by(performance => performance.day.day_number())
  prove every it in @performances {
    if not it.is_canceled { time.epoch_day(it.day) <= time.epoch_day(last_night.day) }
  }

  prove every it in @performances {
    is_left(last_night, it.day, diary.days_to_publish)
      == (@left_after(it.day, diary.days_to_publish) > 0)
  }

  useful = @performances.filter(performance => {
    is_left(last_night, performance.day, diary.days_to_publish)
      and @can_attend(diary, performance, now)
  })

  useful.map(performance => performance.starts).max()
}

// Whether to ask a critic for dates: they have none, and a performance is still to be played.
pub fn Run.awaits_dates(self, free_days: [Date], now: Moment) -> Bool {
  free_days.is_empty() and @performances.any(it => not it.is_canceled and it.starts > now)
}

// Nobody gives up on a critic too soon, or chases one for nothing. Unless the dates change, a
// critic has some value at every moment before their "chase until" time, and none from then on.
pub proof fn chase_until_is_exact(run: Run, diary: Diary, now: Moment, later: Moment) {
  require now <= later
  claim (run.value(diary, later) > 0)
    == (run.chase_until(diary, now) is some(last) and later < last)
}

// Putting off a call never makes a critic worth more.
pub proof fn waiting_never_helps(run: Run, diary: Diary, now: Moment, later: Moment) {
  require now <= later
  claim run.value(diary, later) <= run.value(diary, now)
}

// The day that a review is expected, if its critic comes on the day `seen`.
pub fn review_day(seen: Date, days_to_publish: DaysToPublish) -> Date {
  seen.plus_days(days_to_publish) else panic("a performance is within a year of today")
}
