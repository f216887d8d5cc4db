// The shows that the office is working on.
import calls { Edit, Seen }
import time { Date }
import server/backend { Now, Staff, Tx, User }
import ../share/edinburgh
import ./access
import ./access { Caller }
import ./agenda
import ./call_list { Call }
import ./invitations
import ./state { Performance, Show, ShowDetails, State }

pub data NextCall { key critic_id: Text, name: Text, outlet: Text, value: Int, holder: Text? }

// How a show is doing. `dates` are its first and last days, and `next_calls` the top of its list,
// apart from critics who are under Later.
pub data Overview {
  key id: Text,
  details: ShowDetails,
  dates: (Date, Date)?,
  performances_left: Int,
  worth_chasing: Int,
  to_be_told: Int,
  booked: Int,
  reviews: Int,
  next_calls: List<NextCall>,
}

// Shows whose runs are over go last.
export query list(user: User, db: State, now: Now) -> List<Overview> {
  put_off = agenda.under_later(db, now)
  overviews = db.shows.all().keys().map(id => overview(db, access.viewer(user), now, id, put_off))
  overviews.sorted_by(it => it.dates is not none and it.performances_left == 0)
}

export query one(user: User, db: State, now: Now, id: Text) -> Overview {
  overview(db, access.viewer(user), now, id, agenda.under_later(db, now))
}

fn overview(db: State, caller: Caller, now: Moment, id: Str, put_off: [Text]) -> Overview {
  going_ahead = access.performances(db, id).filter(performance => not performance.is_canceled)
  stages = db.critics.all().keys().map(critic_id => db.stage_of(critic_id, id))
  worthwhile = call_list.of_show(db, caller, now, id).calls.filter(call => call.outlook.value() > 0)
  to_ring = worthwhile.filter(call => not put_off.has(call.card.id))
  Overview {
    id,
    details: access.show(db, id).details,
    dates: first_and_last_days(going_ahead),
    performances_left: going_ahead.count(performance => performance.starts > now),
    worth_chasing: worthwhile.size,
    to_be_told: stages.count(stage => stage is :bumped(_)),
    booked: stages.count(stage => stage is :booked(_)),
    reviews: stages.count(stage => stage is :reviewed(_, _)),
    next_calls: to_ring[..min(3, to_ring.size)].map(next_call),
  }
}

fn first_and_last_days(performances: [Performance]) -> (Date, Date)? {
  ((try performances.first()).day, (try performances.last()).day)
}

fn next_call(call: Call) -> NextCall {
  Call { card, outlook, .. } = call
  NextCall {
    critic_id: card.id,
    name: card.name,
    outlet: card.outlet,
    value: outlook.value(),
    holder: card.holder?.name,
  }
}

export mutation add(_: Staff, edit db: State, edit tx: Tx, details: ShowDetails) -> Text {
  id = tx.new_id()
  db.shows.insert(id, Show { details })
  id
}

export mutation update(
  _: Staff,
  edit db: State,
  edit tx: Tx,
  id: Text,
  change: Edit<ShowDetails>,
) -> ShowDetails {
  saved = access.show(db, id)
  show = Show { details: change.over(saved.details) }
  check_nobody_is_late(db, id, saved.length(), show.length(), tx.now)
  db.shows.put(id, show)
  show.details
}

// Otherwise two shows would go on expecting a critic who can only be at one of them.
fn check_nobody_is_late(db: State, id: Str, old_length: Duration, length: Duration, now: Moment) {
  claim succeeds == every critic_id: Text {
    if db.critics.row(critic_id) is not none {
      is_in_time(db, critic_id, id, old_length, length, now)
    }
  }

  critic_ids = db.critics.all().keys()
  for done, critic_id in critic_ids {
    invariant every i in 0..done { is_in_time(db, critic_ids[i], id, old_length, length, now) }

    :booked(starts) = db.stage_of(critic_id, id) else continue
    (next_id, next) = db.bookings_of(critic_id)
        .first_where(((_, it)) => { it > now and starts + old_length <= it < starts + length })
      else continue
    (name, title) = (access.critic(db, critic_id).name, access.show(db, next_id).details.title)
    lateness = "{name} would be late for {title} on {edinburgh.moment_text(next)}."
    fail calls.invalid("{lateness} Move one of their bookings or call it off first.")
  }
}

// Whether a critic could still get from this show to each booking to come that they could before.
spec fn is_in_time(
  db: State,
  critic_id: Str,
  id: Str,
  old_length: Duration,
  length: Duration,
  now: Moment,
) -> Bool {
  every next_id: Text {
    if (db.stage_of(critic_id, id), db.stage_of(critic_id, next_id))
        is (:booked(starts), :booked(next)) {
      next <= now or next < starts + old_length or starts + length <= next
    }
  }
}

// The critics' histories keep their lines about it.
export mutation delete(_: Staff, edit db: State, id: Text, seen_title: Seen<Text>) {
  seen_title.check_unchanged(access.show(db, id).details.title)
  check_nobody_is_to_be_told(db, id)
  run = db.performances.all().under(id).keys()
  for done, key in run {
    invariant every i in 0..done { db.performances.row(run[i]) is none }

    // No performance is canceled here, so no critic has to be put back on the call list.
    invariant every other: (Text, Moment) {
      if db.performances.row(other) is some(kept) { (old db).performances.row(other) == kept }
    }

    invariant if (old db).has_real_seats() { db.has_real_seats() }

    if db.seats_at(id, key.1) > 0 {
      fail calls.invalid("This show has bookings or reviews, so it can't be deleted.")
    }

    db.performances.remove(key)
  }

  for critic_id in db.critics.all().keys() {
    invariant invitations.books_nobody(old db, db)

    // No reminder is made or lost.
    invariant every key: (Text, Text) {
      if db.stage_of(key.0, key.1) is :bumped(_) or (old db).stage_of(key.0, key.1) is :bumped(_) {
        db.stages.row(key) == (old db).stages.row(key)
      }
    }

    db.stages.remove((critic_id, id))
  }

  db.shows.remove(id)
}

// Otherwise a critic could turn up to a run that was called off.
fn check_nobody_is_to_be_told(db: State, id: Str) {
  names = db.critics_to_tell(id).map(critic_id => Text(access.critic(db, critic_id).name))
  if not names.is_empty() {
    reminder = "Still to be told that their booking was canceled: {names.sorted().join(", ")}."
    fail calls.invalid("This show can't be deleted yet. {reminder}")
  }
}
