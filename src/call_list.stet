// A show's call list, which ranks the critics who are still to be booked.
import time { Date }
import unicode
import server/backend { Now, User }
import ../share/edinburgh
import ./access
import ./access { Caller }
import ./critics { Card }
import ./history { Line }
import ./invitations { Standing }
import ./state { Stage, State }
import ./timing { Diary, Run }
import ./worth

// A performance that a critic can attend, and what would be left to sell once their review was out.
pub data Chance { key starts: Moment, review_day: Date, left: Int }

// What to do about a critic who is on a call list. These are in the order that the list has them.
pub type Advice = chase | ask_for_dates | give_up

// What a critic is worth to a show. `chances` are in order, and the value is that of the first.
pub data Outlook { value: Int, chase_until: Moment?, advice: Advice, chances: List<Chance> }

pub data Call { card: Card, standing: Standing, outlook: Outlook, latest_note: Line? }

// A performance that hasn't started.
pub data Coming { key starts: Moment, day: Date, is_canceled: Bool }

pub data CallList { coming: List<Coming>, calls: List<Call>, declined: List<Call> }

// Where a critic has got to with one show, and what they'd be worth to it. `has_started` is
// about the performance that they have a seat for.
pub data Prospect {
  key show_id: Text,
  title: Text,
  stage: Stage,
  has_started: Bool,
  outlook: Outlook,
}

// The newest show comes first.
export query for_critic(db: State, now: Now, critic_id: Text) -> List<Prospect> {
  claim if succeeds and db.is_valid() {
    every it in result { is_right(it.outlook, db, critic_id, it.show_id, now) }
  }

  db.shows.all().reversed().keys().map(show_id => Prospect {
    show_id,
    title: access.show(db, show_id).details.title,
    stage: db.stage_of(critic_id, show_id),
    has_started: db.stage_of(critic_id, show_id).seat() is some(starts) and starts <= now,
    outlook: outlook_of(db, access.run(db, show_id), critic_id, show_id, now),
  })
}

export query for_show(user: User, db: State, now: Now, show_id: Text) -> CallList {
  claim if db.is_valid() { succeeds == (db.shows.row(show_id) is not none) }
  claim if succeeds and db.is_valid() { is_call_list(result.calls, db, show_id, now) }

  of_show(db, access.viewer(user), now, show_id)
}

// Each critic who is still to be booked is listed once, and nobody else is. Each has their own
// value, "chase until" time and advice, and the highest value comes first.
pub spec fn is_call_list(calls: [Call], db: State, show_id: Str, now: Moment) -> Bool {
  calls.all_distinct(call => call.card.id)
    and (every critic_id: Text {
      calls.any(call => call.card.id == critic_id) == worth.is_to_be_booked(db, critic_id, show_id)
    })
    and (every call in calls { is_right(call.outlook, db, call.card.id, show_id, now) })
    and every i in 1..calls.size { may_come_before(calls[i - 1].outlook, calls[i].outlook) }
}

spec fn may_come_before(first: Outlook, second: Outlook) -> Bool {
  if first.advice != second.advice { return Int(first.advice) < Int(second.advice) }
  if first.value == second.value and (first.chase_until, second.chase_until) is (some(a), some(b)) {
    a <= b
  } else {
    first.value >= second.value
  }
}

pub fn of_show(db: State, caller: Caller, now: Moment, show_id: Str) -> CallList {
  claim if db.is_valid() { succeeds == (db.shows.row(show_id) is not none) }
  claim if succeeds and db.is_valid() { is_call_list(result.calls, db, show_id, now) }

  run = access.run(db, show_id)
  critic_ids = db.critics.all().keys()
  everyone = critic_ids.map(critic_id => call_to(db, caller, run, critic_id, show_id, now))

  // There's one row for each critic on file.
  prove every i, call in everyone { call.card.id == critic_ids[i] }
  prove everyone.all_distinct(call => call.card.id)
  prove every id in critic_ids { everyone.any(call => call.card.id == id) }
  prove if db.is_valid() {
    every call in everyone { is_right(call.outlook, db, call.card.id, show_id, now) }
  }

  to_book = everyone.filter(call => call.standing.stage.is_on_call_list())
  prove every critic_id: Text {
    to_book.any(call => call.card.id == critic_id) == worth.is_to_be_booked(db, critic_id, show_id)
  }

  calls = ranked(to_book)

  // Sorting neither drops a row nor repeats one.
  proof permutation_distinct(calls, to_book, call => call.card.id)
  prove (every call in calls { to_book.has(call) }) and every call in to_book { calls.has(call) }

  CallList {
    coming: coming(run, now),
    calls,
    declined: everyone.filter(call => call.standing.stage is :declined),
  }
}

fn call_to(db: State, caller: Caller, run: Run, critic_id: Str, show_id: Str, now: Moment) -> Call {
  proved require is_run_of(run, db, show_id)
  claim if db.is_valid() and db.critics.row(critic_id) is not none { succeeds }
  claim if succeeds {
    result.card.id == critic_id and result.standing.stage == db.stage_of(critic_id, show_id)
  }

  claim if succeeds and db.is_valid() { is_right(result.outlook, db, critic_id, show_id, now) }

  Call {
    card: critics.card(db, caller, critic_id),
    standing: invitations.standing(db, critic_id, show_id),
    outlook: outlook_of(db, run, critic_id, show_id, now),
    latest_note: history.latest_note(db, critic_id),
  }
}

pub spec fn is_run_of(run: Run, db: State, show_id: Str) -> Bool {
  run.performances == db.saved_run(show_id) and db.shows.row(show_id)?.length() == run.length
}

// Whether these are the value, the "chase until" time and the advice that the saved rows call for.
spec fn is_right(it: Outlook, db: State, critic_id: Str, show_id: Str, now: Moment) -> Bool {
  opaque

  worth.is_value(db, critic_id, show_id, now, it.value)
    and worth.is_chase_until(db, critic_id, show_id, now, it.chase_until)
    and (it.advice is :chase) == (it.value > 0)
    and (it.advice is :ask_for_dates) == worth.awaits_dates(db, critic_id, show_id, now)
}

// The caller passes the show's run, so that it's gathered once for all the critics. Listing the
// chances takes most of the time, so a caller that shows none can leave them out.
pub fn outlook_of(
  db: State,
  run: Run,
  critic_id: Str,
  show_id: Str,
  now: Moment,
  lists_chances: Bool = true,
) -> Outlook {
  proved require is_run_of(run, db, show_id)
  claim if db.is_valid() and db.critics.row(critic_id) is not none { succeeds }
  claim if succeeds and db.is_valid() { is_right(result, db, critic_id, show_id, now) }
  claim if succeeds { (result.value > 0) == (result.chase_until is not none) }

  diary = access.diary(db, critic_id, show_id)

  // The run has just the saved performances, and timing.stet says of each what worth.stet does.
  prove if db.is_valid() {
    every it in run.performances {
      db.performances.row((show_id, it.starts)) == it and it.day == edinburgh.day_of(it.starts)
    }
  }

  prove every starts: Moment {
    if db.performances.row((show_id, starts)) is some(it) { run.performances.has(it) }
  }

  prove if db.is_valid() {
    every it in run.performances {
      run.can_attend(diary, it, now) == worth.can_attend(db, critic_id, show_id, it.starts, now)
    }
  }

  prove if db.is_valid() {
    every it in run.performances {
      run.left_after(it.day, diary.days_to_publish)
        == worth.left_to_sell(db, critic_id, show_id, it.starts)
    }
  }

  // So whatever the critic can attend is in the run. The proof is slow without this.
  prove if db.is_valid() {
    every starts: Moment {
      if worth.can_attend(db, critic_id, show_id, starts, now) {
        db.performances.row((show_id, starts)) is some(it)
          and run.performances.has(it)
          and it.starts == starts
          and run.can_attend(diary, it, now)
      }
    }
  }

  found = outlook(run, diary, now, lists_chances: lists_chances)

  // This is the performance that the value is counted from.
  prove if db.is_valid() and run.earliest(diary, now) is some(first) {
    worth.is_earliest(db, critic_id, show_id, first.starts, now)
      and found.value == worth.left_to_sell(db, critic_id, show_id, first.starts)
  }

  prove if db.is_valid() { worth.is_value(db, critic_id, show_id, now, found.value) }
  prove if db.is_valid() {
    worth.is_chase_until(db, critic_id, show_id, now, found.chase_until)
  }

  found
}

pub fn outlook(run: Run, diary: Diary, now: Moment, lists_chances: Bool = true) -> Outlook {
  // Nobody who is worth something is shown as too late, and no time to give up has already passed.
  claim (result.value > 0) == (result.chase_until is not none)
  claim if result.chase_until is some(last) { last > now }

  // Nobody is given up on before they've named a date, unless there's nothing left to come to.
  claim if result.advice is :give_up and diary.free_days.is_empty() {
    every it in run.performances { it.is_canceled or it.starts <= now }
  }

  open = run.performances.filter(
    performance => lists_chances and run.can_attend(diary, performance, now)
  )
  chances = open.map(performance => Chance {
    starts: performance.starts,
    review_day: timing.review_day(performance.day, diary.days_to_publish),
    left: run.left_after(performance.day, diary.days_to_publish),
  })

  value = run.value(diary, now)
  advice: Advice = if value > 0 {
    :chase
  } else if diary.free_days.is_empty() and run.has_any_to_come(now) {
    :ask_for_dates
  } else {
    :give_up
  }

  Outlook { value, chase_until: run.chase_until(diary, now), advice, chances }
}

fn coming(run: Run, now: Moment) -> List<Coming> {
  run.performances
    .filter(it => it.starts > now)
    .map(it => Coming { starts: it.starts, day: it.day, is_canceled: it.is_canceled })
}

// Of two critics who are worth the same, the one who runs out of time sooner comes first.
fn ranked(calls: [Call]) -> List<Call> {
  claim is_permutation(result, calls)
  claim every i in 1..result.size { may_come_before(result[i - 1].outlook, result[i].outlook) }

  calls.sorted_by(call => {
    Outlook { value, chase_until, advice, .. } = call.outlook
    (Int(advice), -value, chase_until else Moment.epoch(), unicode.lower(call.card.name))
  })
}
