// What there is to talk about with one critic, in all the shows, and the heading that this puts
// them under.
import time { Date }
import unicode
import ../share/edinburgh
import ./access
import ./call_list
import ./state { Stage, State }
import ./timing { Run }

// These are in the order that a sheet shows them.
pub type Heading = to_tell | ring_back_now | to_invite | review_overdue | ask_for_dates | later

// A performance that they were booked for, and may not know is canceled.
pub data Cancellation { key show_id: Text, title: Text, starts: Moment }

// A show whose call list has them with a value above 0. `until` is their "chase until" time.
pub data Invite { key show_id: Text, title: Text, stage: Stage, value: Int, until: Moment }

// A review that's late. `left` is what it would have to sell if it came out today.
pub data Overdue { key show_id: Text, title: Text, starts: Moment, review_day: Date, left: Int }

// Each list has its most pressing item first.
pub data Agenda {
  ring_back: Moment?,
  cancellations: List<Cancellation>,
  invitations: List<Invite>,
  overdue: List<Overdue>,
  needs_dates: Bool,
}

pub data Production { show_id: Text, title: Text, run: Run }

// Every show, gathered once for all the critics.
pub fn productions(db: State) -> List<Production> {
  db.shows.all().keys().map(show_id => Production {
    show_id,
    title: access.show(db, show_id).details.title,
    run: access.run(db, show_id),
  })
}

pub fn of_critic(db: State, shows: [Production], critic_id: Str, now: Moment) -> Agenda {
  Agenda {
    ring_back: db.ring_back_of(critic_id),
    cancellations: cancellations(db, shows, critic_id),
    invitations: invitations(db, shows, critic_id, now),
    overdue: overdue(db, shows, critic_id, edinburgh.day_of(now)),
    needs_dates: needs_dates(db, shows, critic_id, now),
  }
}

pub fn Agenda.last_chance(self) -> Moment? { @invitations.map(it => it.until).max() }

// Whether their last chance would pass while they were put off.
pub fn Agenda.cannot_wait(self) -> Bool {
  (@last_chance(), @ring_back) is (some(last), some(at)) and last <= at
}

// The first heading that fits, if any does.
pub fn Agenda.heading(self, now: Moment) -> Heading? {
  if not @cancellations.is_empty() { return :to_tell }
  if @ring_back is some(at) {
    if at <= now { return :ring_back_now }
    if not @cannot_wait() { return :later }
  }

  if not @invitations.is_empty() { return :to_invite }
  if not @overdue.is_empty() { return :review_overdue }
  if @needs_dates { :ask_for_dates } else { none }
}

// The ids of the critics who are under Later, on any sheet.
pub fn under_later(db: State, now: Moment) -> List<Text> {
  shows = productions(db)
  db.ring_backs.all()
    .keys()
    .filter(id => of_critic(db, shows, id, now).heading(now) is some(:later))
}

fn cancellations(db: State, shows: [Production], critic_id: Str) -> List<Cancellation> {
  found = shows.filter_map(show => {
    :bumped(starts) = db.stage_of(critic_id, show.show_id) else return none
    some(Cancellation { show_id: show.show_id, title: show.title, starts })
  })

  found.sorted_by(it => (it.starts, unicode.lower(it.title)))
}

fn invitations(db: State, shows: [Production], critic_id: Str, now: Moment) -> List<Invite> {
  found = shows.filter_map(show => invitation(db, show, critic_id, now))
  found.sorted_by(it => (-it.value, it.until, unicode.lower(it.title)))
}

fn invitation(db: State, show: Production, critic_id: Str, now: Moment) -> Invite? {
  Production { show_id, title, run } = show
  stage = db.stage_of(critic_id, show_id)
  if not stage.is_on_call_list() { return none }
  outlook = call_list.outlook_of(db, run, critic_id, show_id, now, lists_chances: false)
  Invite { show_id, title, stage, value: outlook.value, until: try outlook.last_call }
}

fn overdue(db: State, shows: [Production], critic_id: Str, today: Date) -> List<Overdue> {
  found = shows.filter_map(show => overdue_review(db, show, critic_id, today))
  found.sorted_by(it => (it.review_day, unicode.lower(it.title)))
}

fn overdue_review(db: State, show: Production, critic_id: Str, today: Date) -> Overdue? {
  Production { show_id, title, run } = show
  :booked(starts) = db.stage_of(critic_id, show_id) else return none
  seen = access.performance(db, show_id, starts).day
  review_day = timing.review_day(seen, access.critic(db, critic_id).days_to_publish)
  left = run.left_after(today, 0)
  if review_day < today and left > 0 {
    Overdue { show_id, title, starts, review_day, left }
  } else {
    none
  }
}

fn needs_dates(db: State, shows: [Production], critic_id: Str, now: Moment) -> Bool {
  access.critic(db, critic_id).free_days.is_empty() and shows.any(show => {
    db.stage_of(critic_id, show.show_id).is_on_call_list()
      and show.run.performances.any(it => not it.is_canceled and it.starts > now)
  })
}
