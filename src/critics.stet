// The office's critics, whom all of its shows share.
import calls { Edit, Seen }
import time { Date }
import unicode
import server/backend { Now, Staff, Tx, User }
import server/private_rows { Private }
import ../share/edinburgh
import ./access
import ./access { Caller }
import ./account
import ./history
import ./invitations
import ./state { Contact, Critic, CriticName, DaysToPublish, FreeDays, Label, SavedContact, State }

pub data Holder { id: Text, name: Text }

// A critic as one person on the team may see them. `contact` is none if it's hidden from them.
pub data Card {
  key id: Text,
  name: CriticName,
  outlet: Label,
  days_to_publish: DaysToPublish,
  free_days: FreeDays,
  contact: Contact?,
  holder: Holder?,
  ring_back: Moment?,
  is_mine: Bool,
  may_chase: Bool,
}

// What the publicist enters.
pub data CriticDetails {
  name: CriticName,
  outlet: Label,
  days_to_publish: DaysToPublish = 2,
  free_days: FreeDays,
  contact: Contact,
}

// `show_days` are those from today on when any show has a performance.
pub data Season { today: Date, show_days: List<Date> }

pub fn card(db: State, caller: Caller, id: Str) -> Card {
  Critic { name, outlet, days_to_publish, free_days } = access.critic(db, id)
  holder_id = db.holder_of(id)
  Card {
    id,
    name,
    outlet,
    days_to_publish,
    free_days,
    contact: access.contact(db, caller, id),
    holder: holder_id.map(it => Holder { id: it, name: account.name_of(db, it) }),
    ring_back: db.ring_back_of(id),
    is_mine: holder_id == caller.id,
    may_chase: access.may_chase(db, caller, id),
  }
}

export query list(user: User, db: State) -> List<Card> {
  db.critics.all().keys().map(id => card(db, access.viewer(user), id))
}

export query one(user: User, db: State, id: Text) -> Card { card(db, access.viewer(user), id) }

export query season(db: State, now: Now) -> Season {
  today = edinburgh.day_of(now)
  coming = db.performances.all().values().filter(it => not it.is_canceled and it.day >= today)
  Season { today, show_days: in_order(coming.map(performance => performance.day)) }
}

export mutation add(_: Staff, edit db: State, edit tx: Tx, details: CriticDetails) -> Text {
  add_new(edit db, edit tx, details)
}

// Returns the new critic's id.
pub fn add_new(edit db: State, edit tx: Tx, details: CriticDetails) -> Text {
  id = tx.new_id()
  if db.critics.has(id) { panic("a new id isn't in use") }
  _ = save(edit db, id, details)
  id
}

export mutation update(
  _: Staff,
  edit db: State,
  edit tx: Tx,
  id: Text,
  change: Edit<CriticDetails>,
) -> CriticDetails {
  Critic { name, outlet, days_to_publish, free_days } = access.critic(db, id)
  contact = access.contact(db, access.actor(tx), id) else panic("a publicist sees every contact")
  saved = CriticDetails { name, outlet, days_to_publish, free_days, contact }
  details = change.over(saved)
  check_bookings_fit(db, id, details.free_days, tx.now)
  save(edit db, id, details)
}

// A critic's dates often change during a call, so their holder may do this.
export mutation set_dates(
  edit db: State,
  edit tx: Tx,
  id: Text,
  change: Edit<FreeDays>,
) -> FreeDays {
  critic = access.critic_to_chase(db, access.actor(tx), id)
  free_days = sorted_free_days(change.over(critic.free_days))
  check_bookings_fit(db, id, free_days, tx.now)
  db.critics.put(id, Critic { ..critic, free_days })
  history.write(edit db, edit tx, id, "Changed their dates")
  free_days
}

// Forgets all about a critic, including their contact details and history.
export mutation delete(_: Staff, edit db: State, id: Text, seen_name: Seen<Text>) {
  name = access.critic(db, id).name
  seen_name.check_unchanged(name)
  check_nothing_to_tell(db, id, name)
  db.critics.remove(id)
  db.contacts.remove(id)
  db.holds.remove(id)
  db.ring_backs.remove(id)
  invited = db.stages.all().under(id).keys()
  for done, key in invited {
    invariant invitations.books_nobody(old db, db)
    invariant every i in 0..done { db.stages.row(invited[i]) is none }

    if db.stage_of(key.0, key.1).seat() is not none {
      fail calls.invalid("{name} has a booking or a review, so they can't be deleted.")
    }

    db.stages.remove(key)
  }

  lines = db.history.all().under(id).keys()
  for done, key in lines {
    invariant every i in 0..done { db.history.row(lines[i]) is none }

    db.history.remove(key)
  }
}

// Otherwise they could turn up to a canceled performance, and nobody would have their number.
fn check_nothing_to_tell(db: State, id: Str, name: Str) {
  bumped = db.stages.all()
    .under(id)
    .keys()
    .filter(((_, show_id)) => { db.stage_of(id, show_id) is :bumped(_) })

  if not bumped.is_empty() {
    titles = bumped.map(((_, show_id)) => Text(access.show(db, show_id).details.title))
    reminder = "They're still to be told of a cancellation in: {titles.sorted().join(", ")}."
    fail calls.invalid("{name} can't be deleted yet. {reminder}")
  }
}

// Returns the details as they were saved.
fn save(edit db: State, id: Str, details: CriticDetails) -> CriticDetails {
  name = CriticName.of(unicode.trim(details.name))
    else fail calls.invalid("Enter their name.", field: "name")
  CriticDetails { outlet, days_to_publish, contact, .. } = details
  critic = Critic { name, outlet, days_to_publish, free_days: sorted_free_days(details.free_days) }

  is_renamed = db.critics.get(id) is not some(was) or was.name != name or was.outlet != outlet
  db.critics.put(id, critic)

  // If a critic could be entered twice, two assistants could each hold one of the entries.
  if is_renamed and db.critics.count_by(it => it.identity, critic.identity()) > 1 {
    fail calls.invalid("They're already on the list, with that outlet.", field: "name")
  }

  db.contacts.put(id, Private(id, SavedContact { details: contact }))
  CriticDetails { ..details, name, free_days: critic.free_days }
}

// Otherwise the office would go on expecting a critic on a day when they've said they can't come.
fn check_bookings_fit(db: State, id: Str, free_days: [Date], now: Moment) {
  claim if succeeds { db.has_booked_days(id, free_days, now) }

  for (show_id, starts) in db.bookings_of(id) {
    if starts > now and not free_days.has(access.performance(db, show_id, starts).day) {
      when = edinburgh.moment_text(starts)
      fail calls.invalid("They're booked for {when}. Move that booking or call it off first.")
    }
  }
}

fn sorted_free_days(days: FreeDays) -> FreeDays {
  claim every day: Date { result.has(day) == days.has(day) }

  FreeDays.of(in_order(days)) else panic("dropping repeats doesn't lengthen a list")
}

fn in_order(days: [Date]) -> List<Date> { Set.of(days).into_list().sorted() }
