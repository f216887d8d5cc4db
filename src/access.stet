// Who may see and do what. Queries and mutations get their rows from these functions, and don't
// test the user themselves. What only a publicist may do takes `Staff` instead.
import calls
import server/backend { Tx, User }
import server/private_rows
import ./roles
import ./state { Contact, Critic, Performance, Show, State }
import ./timing { Diary, Run, Span }

// Someone who is signed in. Only this module can make one, so nobody can ask as someone else.
pub check Caller { pub readonly id: Text, pub readonly is_publicist: Bool }

pub fn viewer(user: User) -> Caller {
  Caller { id: user.id, is_publicist: roles.is_publicist(user.role) }
}

// Whoever is making a change, as the rules will see them.
pub fn actor(tx: Tx) -> Caller {
  Caller { id: tx.user_id, is_publicist: roles.is_publicist(tx.role) }
}

// ## What everyone on the team may read

pub fn show(db: State, id: Str) -> Show {
  db.shows.get(id) else fail calls.not_found("That show has been deleted.")
}

// The earliest comes first.
pub fn performances(db: State, show_id: Str) -> List<Performance> {
  claim if succeeds { result == db.saved_run(show_id) }

  _ = show(db, show_id)
  rows = db.performances.all().under(show_id).to_list()

  // Two lists of the same rows, both in order of their starts, are the same list.
  spec saved = db.performances.entries().filter(((key, _)) => key.0 == show_id)
  prove every row in rows { row.0.0 == show_id and db.performances.row(row.0) == row.1 }
  prove every row in saved { row.0.0 == show_id and db.performances.row(row.0) == row.1 }
  prove every row in rows { saved.has(row) }
  prove every row in saved { rows.has(row) }
  prove rows.strictly_sorted((a, b) => a.0 < b.0)
  prove db.performances.entries().strictly_sorted((a, b) => a.0 < b.0)
  prove saved.strictly_sorted((a, b) => a.0 < b.0)
  proof same_members_sorted(rows, saved, (a, b) => a.0 < b.0)

  rows.map(((_, performance)) => performance)
}

pub fn performance(db: State, show_id: Str, starts: Moment) -> Performance {
  db.performances.get((show_id, starts))
    else fail calls.not_found("That performance has been deleted.")
}

pub fn critic(db: State, id: Str) -> Critic {
  db.critics.get(id) else fail calls.not_found("That critic is no longer on the list.")
}

pub fn run(db: State, show_id: Str) -> Run {
  Run { performances: performances(db, show_id), length: show(db, show_id).length() }
}

pub spec fn is_run_of(it: Run, db: State, show_id: Str) -> Bool {
  it.performances == db.saved_run(show_id) and db.shows.row(show_id)?.length() == it.length
}

// A critic's diary, as it matters to one show.
pub fn diary(db: State, critic_id: Str, show_id: Str) -> Diary {
  claim if db.is_valid() and db.critics.row(critic_id) is not none { succeeds }
  claim if succeeds { is_diary_of(result, db, critic_id, show_id) }

  Critic { free_days, days_to_publish, .. } = critic(db, critic_id)
  elsewhere = db.bookings_of(critic_id).filter(((other_id, _)) => other_id != show_id)
  busy = elsewhere.map(((other_id, starts)) => Span {
    starts,
    ends: starts + show(db, other_id).length(),
  })

  Diary { free_days, days_to_publish, busy }
}

pub spec fn is_diary_of(it: Diary, db: State, critic_id: Str, show_id: Str) -> Bool {
  db.critics.row(critic_id) is some(saved)
    and it.free_days == saved.free_days
    and it.days_to_publish == saved.days_to_publish
    and if db.shows.row(show_id) is some(playing) {
      every starts: Moment {
        it.is_busy(starts, playing.length()) != db.is_clear(critic_id, show_id, starts)
      }
    }
}

// ## What only some may

pub fn may_chase(db: State, caller: Caller, critic_id: Str) -> Bool {
  caller.is_publicist or db.holder_of(critic_id) == caller.id
}

// Returns the critic if the caller may record things about them.
pub fn critic_to_chase(db: State, caller: Caller, id: Str) -> Critic {
  found = critic(db, id)
  if may_chase(db, caller, id) { return found }

  holder_id = db.holder_of(id) else fail calls.forbidden("Take {found.name} first.")
  fail calls.forbidden("{db.names.get(holder_id) else "Someone else"} holds {found.name}.")
}

pub fn contact(db: State, caller: Caller, critic_id: Str) -> Contact? {
  claim if result is not none {
    caller.is_publicist or db.holds.row(critic_id)?.holder_id == caller.id
  }

  if not may_chase(db, caller, critic_id) { return none }
  stored = try db.contacts.get(critic_id)
  stored.read(private_rows.read_as(critic_id))?.details
}
