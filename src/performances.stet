// A show's performances. Each is known by its show and the moment that it starts.
import calls { Seen }
import time { Date, TimeOfDay }
import server/backend { Now, Staff, Tx }
import ../share/edinburgh
import ./access
import ./invitations
import ./state { Performance, Stage, State }
import ./worth

// Ranking takes time in the square of this. Three a day for the whole festival is under half of it.
const max_per_show = 200

pub data Guest { key critic_id: Text, name: Text, has_reviewed: Bool }

// A performance as the calendar shows it, with the critics who have seats.
pub data Listing {
  show_id: Text,
  key starts: Moment,
  day: Date,
  is_canceled: Bool,
  guests: List<Guest>,
}

pub data Calendar { today: Date, listings: List<Listing> }

fn listing(db: State, show_id: Str, performance: Performance) -> Listing {
  Performance { starts, day, is_canceled } = performance
  seated = db.stages.all_with_key(it => it.seat, (show_id, starts)).keys()
  guests = seated.map(((critic_id, _)) => Guest {
    critic_id,
    name: access.critic(db, critic_id).name,
    has_reviewed: db.stage_of(critic_id, show_id) is :reviewed(_, _),
  })

  Listing { show_id, starts, day, is_canceled, guests }
}

export query calendar(db: State, now: Now, show_id: Text) -> Calendar {
  listings = access.performances(db, show_id).map(performance => listing(db, show_id, performance))
  Calendar { today: edinburgh.day_of(now), listings }
}

// Adds one on each day that doesn't have one at that time yet, and returns how many that was. Past
// days are allowed, for an office that starts using the app in the middle of a run.
export mutation add(
  _: Staff,
  edit db: State,
  edit tx: Tx,
  show_id: Text,
  days: List<Date>,
  start_time: TimeOfDay,
) -> Int {
  _ = access.show(db, show_id)
  check_days(days, edinburgh.day_of(tx.now))
  if start_time.second != 0 or start_time.ms != 0 {
    fail calls.invalid("Enter hours and minutes only.", field: "start_time")
  }

  var added = 0
  for day in days {
    invariant keeps_performances(old db, db)

    starts = edinburgh.moment_at(day, start_time)
    if db.performances.has((show_id, starts)) { continue }
    db.performances.insert((show_id, starts), Performance(starts))
    added += 1
  }

  if added == 0 {
    fail calls.invalid("Those performances are already in the calendar.")
  }

  if db.performances.count_under(show_id) > max_per_show {
    fail calls.invalid("A show can have up to {max_per_show} performances.")
  }

  added
}

fn check_days(days: [Date], today: Date) {
  if days.is_empty() { fail calls.invalid("Choose at least one day.") }
  if days.any(day => time.days_between(today, day).abs() > 366) {
    fail calls.invalid("Check the year. A performance has to be within a year of today.")
  }
}

// One that has already started can be canceled too, since it may only be recorded the next day.
export mutation cancel(_: Staff, edit db: State, edit tx: Tx, seen: Seen<Listing>) {
  claim if succeeds {
    db.performances.row((seen.value.show_id, seen.value.starts))?.is_canceled == true
      and db.has_bumped_everyone(old db, seen.value.show_id, seen.value.starts)
  }

  // So each of them is on the show's call list, by call_list.is_call_list.
  claim if succeeds and (old db).is_valid() {
    every critic_id: Text {
      if (old db).stage_of(critic_id, seen.value.show_id) == Stage.booked(seen.value.starts) {
        worth.is_to_be_booked(db, critic_id, seen.value.show_id)
      }
    }
  }

  // Their critics keep their holders, who are the ones to ring with the news.
  claim identical(db.holds, old db.holds)

  Listing { show_id, starts, .. } = seen.value
  performance = unchanged(db, seen)
  db.performances.put((show_id, starts), Performance { ..performance, is_canceled: true })
  invitations.bump_all(edit db, edit tx, show_id, starts)
}

// Its critics stay on the call list, since they may have made other plans.
export mutation reinstate(_: Staff, edit db: State, seen: Seen<Listing>) {
  // Whoever was still to be told of the cancellation still is.
  claim identical(db.stages, old db.stages)

  Listing { show_id, starts, .. } = seen.value
  performance = unchanged(db, seen)
  db.performances.put((show_id, starts), Performance { ..performance, is_canceled: false })
}

// For one that was entered by mistake.
export mutation delete(_: Staff, edit db: State, seen: Seen<Listing>) {
  // If it was canceled, its reminders stay.
  claim identical(db.stages, old db.stages)

  Listing { show_id, starts, .. } = seen.value
  _ = unchanged(db, seen)
  if db.seats_at(show_id, starts) > 0 {
    fail calls.invalid("Critics have seats at that performance, so it can't be deleted.")
  }

  db.performances.remove((show_id, starts))
}

// Returns the saved performance, unless it's no longer as the publicist saw it.
fn unchanged(db: State, seen: Seen<Listing>) -> Performance {
  performance = access.performance(db, seen.value.show_id, seen.value.starts)
  seen.check_unchanged(listing(db, seen.value.show_id, performance))
  performance
}

// For the loops that add performances, to show that they cancel none.
pub spec fn keeps_performances(before: State, after: State) -> Bool {
  every key: (Text, Moment) {
    if before.performances.row(key) is some(performance) {
      after.performances.row(key) == performance
    }
  }
}
