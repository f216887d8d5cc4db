// What there is to talk about with one critic, in all the shows, and the heading that this puts
// them under.
import time { Date }
import unicode
import ../share/edinburgh
import ./access
import ./reasons
import ./state { Stage, State }
import ./timing { Run }
import ./valuation { Forecast }
import ./worth

// These are in the order that a sheet shows them.
pub type Heading = to_tell | ring_back_now | to_invite | review_overdue | ask_for_dates | later

// A performance that they were booked for, and may not know is canceled.
pub data Cancellation { key show_id: Text, title: Text, starts: Moment }

// A show whose call list has them with a value above 0.
pub data Invitation {
  key show_id: Text,
  title: Text,
  stage: Stage,
  value: Int,
  chase_until: Moment,
}

// A review that's late. `left` is what it would have to sell if it came out today.
pub data Overdue { key show_id: Text, title: Text, starts: Moment, review_day: Date, left: Int }

// Each list has its most pressing item first.
pub data Agenda {
  ring_back: Moment?,
  cancellations: List<Cancellation>,
  invitations: List<Invitation>,
  overdue: List<Overdue>,
  needs_dates: Bool,
}

pub data Production { show_id: Text, title: Text, run: Run }

// Every show, gathered once for all the critics.
pub fn productions(db: State) -> List<Production> {
  claim succeeds and are_all_shows(result, db)

  db.shows.all().keys().map(show_id => Production {
    show_id,
    title: access.show(db, show_id).details.title,
    run: access.run(db, show_id),
  })
}

pub spec fn are_all_shows(shows: [Production], db: State) -> Bool {
  (every show in shows { access.is_run_of(show.run, db, show.show_id) }) and every show_id: Text {
    if db.shows.row(show_id) is not none { shows.any(show => show.show_id == show_id) }
  }
}

// Whether the saved rows are valid, and have this critic.
pub spec fn is_on_file(db: State, critic_id: Str) -> Bool {
  db.is_valid() and db.critics.row(critic_id) is not none
}

pub fn of_critic(db: State, shows: [Production], critic_id: Str, now: Moment) -> Agenda {
  proved require are_all_shows(shows, db)
  claim if is_on_file(db, critic_id) {
    succeeds
      and result.heading(now) == reasons.heading(db, critic_id, now)
      and are_invitations(result.invitations, db, critic_id, now)
  }

  claim if is_on_file(db, critic_id) and succeeds {
    every at: Moment {
      (result.last_chance() is some(last) and last <= at)
        != reasons.can_wait(db, critic_id, now, at)
    }
  }

  found = Agenda {
    ring_back: db.ring_back_of(critic_id),
    cancellations: cancellations(db, shows, critic_id),
    invitations: invitations(db, shows, critic_id, now),
    overdue: overdue(db, shows, critic_id, now),
    needs_dates: needs_dates(db, shows, critic_id, now),
  }

  proof if is_on_file(db, critic_id) { last_chance_is_right(found, db, critic_id, now) }

  found
}

proof fn last_chance_is_right(it: Agenda, db: State, critic_id: Str, now: Moment) {
  require are_invitations(it.invitations, db, critic_id, now)
  claim it.invitations.is_empty() != reasons.is_invited(db, critic_id, now)
  claim every at: Moment {
    (it.last_chance() is some(last) and last <= at) != reasons.can_wait(db, critic_id, now, at)
  }

  prove every one in it.invitations {
    reasons.is_chance(db, critic_id, one.show_id, one.chase_until, now)
  }

  prove every show_id: Text {
    every starts: Moment {
      if reasons.is_chance(db, critic_id, show_id, starts, now) {
        it.last_chance() is some(last) and starts <= last
      }
    }
  }
}

// The latest of their "chase until" times, for all the shows.
pub fn Agenda.last_chance(self) -> Moment? { @invitations.map(it => it.chase_until).max() }

// Whether their last chance would pass while they were put off.
pub fn Agenda.cannot_wait(self) -> Bool {
  (@last_chance(), @ring_back) is (some(last), some(at)) and last <= at
}

// The first heading that fits, if any does.
pub fn Agenda.heading(self, now: Moment) -> Heading? {
  if not @cancellations.is_empty() { return :to_tell }
  if @ring_back is some(at) {
    if at <= now { return :ring_back_now }
    if not @cannot_wait() { return :later }
  }

  if not @invitations.is_empty() { return :to_invite }
  if not @overdue.is_empty() { return :review_overdue }
  if @needs_dates { :ask_for_dates } else { none }
}

// The ids of the critics who are under Later, on any sheet.
pub fn under_later(db: State, now: Moment) -> List<Text> {
  claim if db.is_valid() {
    succeeds and every critic_id: Text {
      result.has(critic_id) == (reasons.heading(db, critic_id, now) == Heading.later)
    }
  }

  shows = productions(db)
  db.ring_backs.all()
    .keys()
    .filter(id => of_critic(db, shows, id, now).heading(now) == Heading.later)
}

fn cancellations(db: State, shows: [Production], critic_id: Str) -> List<Cancellation> {
  proved require are_all_shows(shows, db)
  claim result.is_empty() != reasons.is_to_tell(db, critic_id)

  found = shows.filter_map(show => {
    :bumped(starts) = db.stage_of(critic_id, show.show_id) else return none
    some(Cancellation { show_id: show.show_id, title: show.title, starts })
  })

  found.sorted_by(it => (it.starts, unicode.lower(it.title)))
}

// Every show whose call list has them with a value above 0 is listed, and no other is.
pub spec fn are_invitations(listed: [Invitation], db: State, critic_id: Str, now: Moment) -> Bool {
  (every it in listed { is_invitation(it, db, critic_id, now) }) and every show_id: Text {
    every starts: Moment {
      if reasons.is_chance(db, critic_id, show_id, starts, now) {
        listed.any(it => it.show_id == show_id)
      }
    }
  }
}

// Its value and its "chase until" time are those that the show's call list is proved to have.
spec fn is_invitation(it: Invitation, db: State, critic_id: Str, now: Moment) -> Bool {
  worth.is_to_be_booked(db, critic_id, it.show_id)
    and it.value > 0
    and worth.is_value(db, critic_id, it.show_id, now, it.value)
    and worth.is_chase_until(db, critic_id, it.show_id, now, it.chase_until)
}

fn invitations(db: State, shows: [Production], critic_id: Str, now: Moment) -> List<Invitation> {
  proved require are_all_shows(shows, db)
  claim if is_on_file(db, critic_id) { succeeds and are_invitations(result, db, critic_id, now) }

  found = shows.map(show => invitation(db, show, critic_id, now)).filter_map(it => it)
  found.sorted_by(it => (-it.value, it.chase_until, unicode.lower(it.title)))
}

fn invitation(db: State, show: Production, critic_id: Str, now: Moment) -> Invitation? {
  proved require access.is_run_of(show.run, db, show.show_id)
  claim if is_on_file(db, critic_id) {
    succeeds and match result {
      some(it) => it.show_id == show.show_id and is_invitation(it, db, critic_id, now)
      none => every starts: Moment {
        not reasons.is_chance(db, critic_id, show.show_id, starts, now)
      }
    }
  }

  Production { show_id, title, run } = show
  stage = db.stage_of(critic_id, show_id)
  if not stage.is_on_call_list() { return none }
  diary = access.diary(db, critic_id, show_id)
  proof if db.is_valid() {
    valuation.outlook_is_right(db, run, diary, critic_id, show_id, now)
  }

  :chase(value, chase_until) = valuation.outlook(run, diary, now) else return none
  Invitation { show_id, title, stage, value, chase_until }
}

fn overdue(db: State, shows: [Production], critic_id: Str, now: Moment) -> List<Overdue> {
  proved require are_all_shows(shows, db)
  claim if is_on_file(db, critic_id) {
    succeeds
      and result.is_empty() != any show_id: Text { reasons.is_overdue(db, critic_id, show_id, now) }
  }

  found = shows.filter_map(show => overdue_review(db, show, critic_id, now))
  prove if is_on_file(db, critic_id) {
    found.is_empty() != shows.any(show => reasons.is_overdue(db, critic_id, show.show_id, now))
  }

  found.sorted_by(it => (it.review_day, unicode.lower(it.title)))
}

fn overdue_review(db: State, show: Production, critic_id: Str, now: Moment) -> Overdue? {
  proved require access.is_run_of(show.run, db, show.show_id)
  claim if is_on_file(db, critic_id) {
    succeeds and (result is not none) == reasons.is_overdue(db, critic_id, show.show_id, now)
  }

  Production { show_id, title, run } = show
  :booked(starts) = db.stage_of(critic_id, show_id) else return none
  seen = access.performance(db, show_id, starts).day
  days_to_publish = access.critic(db, critic_id).days_to_publish
  Forecast { review_day, is_overdue, left } =
    valuation.forecast(run, seen, days_to_publish, edinburgh.day_of(now))
  if is_overdue and left > 0 { Overdue { show_id, title, starts, review_day, left } } else { none }
}

fn needs_dates(db: State, shows: [Production], critic_id: Str, now: Moment) -> Bool {
  proved require are_all_shows(shows, db)
  claim if is_on_file(db, critic_id) {
    succeeds and result == reasons.needs_dates(db, critic_id, now)
  }

  free_days = access.critic(db, critic_id).free_days
  shows.any(show => {
    show.run.awaits_dates(free_days, now) and db.stage_of(critic_id, show.show_id).is_on_call_list()
  })
}
