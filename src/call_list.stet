// A show's call list, which ranks the critics who are still to be booked.
import time { Date }
import unicode
import server/backend { Now, User }
import ../share/outlooks { Outlook }
import ./access
import ./access { Caller }
import ./critics { Card }
import ./history { Line }
import ./invitations { Standing }
import ./state { State }
import ./timing { Run }
import ./valuation { Chance }
import ./worth

pub data Call {
  card: Card,
  standing: Standing,
  outlook: Outlook,
  chances: List<Chance>,
  latest_note: Line?,
}

// A performance that hasn't started.
pub data Coming { key starts: Moment, day: Date, is_canceled: Bool }

pub data CallList { coming: List<Coming>, calls: List<Call>, declined: List<Call> }

export query for_show(user: User, db: State, now: Now, show_id: Text) -> CallList {
  claim if db.is_valid() { succeeds == (db.shows.row(show_id) is not none) }
  claim if succeeds and db.is_valid() { is_call_list(result.calls, db, show_id, now) }

  of_show(db, access.viewer(user), now, show_id)
}

// Each critic who is still to be booked is listed once, and nobody else is. Each has their own
// value, "chase until" time and advice, and the highest value comes first.
pub spec fn is_call_list(calls: [Call], db: State, show_id: Str, now: Moment) -> Bool {
  calls.all_distinct(call => call.card.id)
    and (every critic_id: Text {
      calls.any(call => call.card.id == critic_id) == worth.is_to_be_booked(db, critic_id, show_id)
    })
    and (every call in calls {
      valuation.is_right(call.outlook, db, call.card.id, show_id, now)
    })
    and every i in 1..calls.size { may_come_before(calls[i - 1].outlook, calls[i].outlook) }
}

spec fn may_come_before(first: Outlook, second: Outlook) -> Bool {
  match (first, second) {
    (:chase(a, a_until), :chase(b, b_until)) => a > b or (a == b and a_until <= b_until)
    (_, :chase(_, _)) | (:give_up, :ask_for_dates) => false
    else => true
  }
}

pub fn of_show(db: State, caller: Caller, now: Moment, show_id: Str) -> CallList {
  claim if db.is_valid() { succeeds == (db.shows.row(show_id) is not none) }
  claim if succeeds and db.is_valid() { is_call_list(result.calls, db, show_id, now) }

  run = access.run(db, show_id)
  critic_ids = db.critics.all().keys()
  everyone = critic_ids.map(critic_id => call_to(db, caller, run, critic_id, show_id, now))

  // There's one row for each critic on file.
  prove every i, call in everyone { call.card.id == critic_ids[i] }
  prove everyone.all_distinct(call => call.card.id)
  prove every id in critic_ids { everyone.any(call => call.card.id == id) }
  prove if db.is_valid() {
    every call in everyone {
      valuation.is_right(call.outlook, db, call.card.id, show_id, now)
    }
  }

  calls = still_to_book(everyone)
  prove every critic_id: Text {
    calls.any(call => call.card.id == critic_id) == worth.is_to_be_booked(db, critic_id, show_id)
  }

  CallList {
    coming: coming(run, now),
    calls,
    declined: everyone.filter(call => call.standing.stage is :declined),
  }
}

fn call_to(db: State, caller: Caller, run: Run, critic_id: Str, show_id: Str, now: Moment) -> Call {
  proved require access.is_run_of(run, db, show_id)
  claim if db.is_valid() and db.critics.row(critic_id) is not none { succeeds }
  claim if succeeds {
    result.card.id == critic_id and result.standing.stage == db.stage_of(critic_id, show_id)
  }

  claim if succeeds and db.is_valid() {
    valuation.is_right(result.outlook, db, critic_id, show_id, now)
  }

  diary = access.diary(db, critic_id, show_id)
  proof if db.is_valid() {
    valuation.outlook_is_right(db, run, diary, critic_id, show_id, now)
  }

  Call {
    card: critics.card(db, caller, critic_id),
    standing: invitations.standing(db, critic_id, show_id),
    outlook: valuation.outlook(run, diary, now),
    chances: valuation.chances(run, diary, now),
    latest_note: history.latest_note(db, critic_id),
  }
}

fn coming(run: Run, now: Moment) -> List<Coming> {
  run.performances
    .filter(it => it.starts > now)
    .map(it => Coming { starts: it.starts, day: it.day, is_canceled: it.is_canceled })
}

fn still_to_book(everyone: [Call]) -> List<Call> {
  claim every call in result { everyone.has(call) and call.standing.stage.is_on_call_list() }
  claim every call in everyone {
    if call.standing.stage.is_on_call_list() { result.has(call) }
  }

  claim if everyone.all_distinct(call => call.card.id) { result.all_distinct(call => call.card.id) }
  claim every i in 1..result.size { may_come_before(result[i - 1].outlook, result[i].outlook) }

  unranked = everyone.filter(call => call.standing.stage.is_on_call_list())
  calls = ranked(unranked)

  // Sorting neither drops a row nor repeats one.
  proof permutation_distinct(calls, unranked, call => call.card.id)
  prove (every call in calls { unranked.has(call) }) and every call in unranked { calls.has(call) }
  calls
}

// Of two critics who are worth the same, the one who runs out of time sooner comes first.
fn ranked(calls: [Call]) -> List<Call> {
  claim is_permutation(result, calls)
  claim every i in 1..result.size { may_come_before(result[i - 1].outlook, result[i].outlook) }

  calls.sorted_by(call => (place(call.outlook), unicode.lower(call.card.name)))
}

// The lower comes first.
fn place(outlook: Outlook) -> (Int, Int, Moment) {
  match outlook {
    :chase(value, chase_until) => (0, -value, chase_until)
    :ask_for_dates => (1, 0, Moment.epoch())
    :give_up => (2, 0, Moment.epoch())
  }
}
