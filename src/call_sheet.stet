// The calls that one person has to make, for all the shows, with a row for each critic. A
// search gives the same rows.
import unicode
import server/backend { Now, User }
import ./access
import ./access { Caller }
import ./account
import ./agenda { Agenda, Heading, Production }
import ./critics { Card }
import ./history { Line }
import ./reasons
import ./matching { Search }
import ./state { database, State }

pub type Whose = mine | untaken | colleague(Text)

// `heading` is none if there's no reason to ring them. Only a search gives such a row.
pub data SheetRow {
  card: Card,
  heading: Heading?,
  cannot_wait: Bool,
  agenda: Agenda,
  latest_note: Line?,
}

pub data Colleague { key id: Text, name: Text }

// Everyone else who could hold a critic. They're in order of name, since the accounts' own order
// could give away something about their addresses.
export query colleagues(user: User) -> List<Colleague> {
  others = database.members().list().items.filter(it => not it.disabled and it.id != user.id)
  named = others.map(it => Colleague { id: it.id, name: account.name_of(database.state(), it.id) })
  named.sorted_by(it => (unicode.lower(it.name), copy it.id))
}

export query rows(user: User, db: State, now: Now, whose: Whose) -> List<SheetRow> {
  claim if db.is_valid() {
    succeeds and match whose {
      :mine => is_sheet(result, db, user.id, now)
      :untaken => is_sheet(result, db, none, now)
      :colleague(id) => is_sheet(result, db, id, now)
    }
  }

  claim if db.is_valid() {
    succeeds and every row in result { is_their_row(row, db, access.viewer(user), now) }
  }

  caller = access.viewer(user)
  holder_id: Text? = match whose {
    :mine => caller.id
    :untaken => none
    :colleague(id) => id
  }

  of_holder(db, caller, holder_id, now)
}

// Looks through the whole list. The rows are in order of name, and then of outlet.
export query find(user: User, db: State, now: Now, typed: Text) -> List<SheetRow> {
  claim if db.is_valid() {
    succeeds
      and result.all_distinct(row => row.card.id)
      and every row in result { is_right(row, db, now) }
  }

  claim if db.is_valid() {
    succeeds and every row in result { is_their_row(row, db, access.viewer(user), now) }
  }

  // So it has just the critics who match, whoever holds them and whether or not they fit a heading.
  claim if succeeds {
    identical(result.map(row => row.card), Search(typed).among(critics.list(user, db)))
  }

  found = Search(typed).among(critics.list(user, db))
  productions = agenda.productions(db)
  found.map(card => row_for(db, productions, card, now))
}

// Each of this holder's critics who fits a heading is listed once, and nobody else is. A critic has
// one holder or none, so they're on just one sheet.
spec fn is_sheet(listed: [SheetRow], db: State, holder_id: Text?, now: Moment) -> Bool {
  listed.all_distinct(row => row.card.id)
    and (every critic_id: Text {
      listed.any(row => row.card.id == critic_id)
        == (db.critics.row(critic_id) is not none
          and db.holds.row(critic_id)?.holder_id == holder_id
          and reasons.heading(db, critic_id, now) is not none)
    })
    and every row in listed { is_right(row, db, now) }
}

spec fn is_right(row: SheetRow, db: State, now: Moment) -> Bool {
  opaque

  claim if result { reasons.heading(db, row.card.id, now) == row.heading }

  reasons.heading(db, row.card.id, now) == row.heading
    and agenda.are_invitations(row.agenda.invitations, db, row.card.id, now)
}

// A critic has just one row for each reader, so it's the same in a search as on their sheet.
spec fn is_their_row(row: SheetRow, db: State, caller: Caller, now: Moment) -> Bool {
  card = critics.card(db, caller, row.card.id) catch _ { return false }
  productions = agenda.productions(db) catch _ { return false }
  theirs = row_for(db, productions, card, now) catch _ { return false }
  row == theirs
}

fn of_holder(db: State, caller: Caller, holder_id: Text?, now: Moment) -> List<SheetRow> {
  claim if db.is_valid() { succeeds and is_sheet(result, db, holder_id, now) }
  claim if db.is_valid() {
    succeeds and every row in result { is_their_row(row, db, caller, now) }
  }

  productions = agenda.productions(db)
  held = db.critics.all().keys().filter(critic_id => db.holder_of(critic_id) == holder_id)
  var found = List<SheetRow>()
  for done, critic_id in held {
    invariant if db.is_valid() {
      found.all_distinct(row => row.card.id)
        and (every row in found {
          is_right(row, db, now) and row.heading is not none and held[..done].has(row.card.id)
        })
        and every i in 0..done {
          if reasons.heading(db, held[i], now) is not none {
            found.any(row => row.card.id == held[i])
          }
        }
    }

    invariant if db.is_valid() {
      every row in found { is_their_row(row, db, caller, now) }
    }

    row = row_for(db, productions, critics.card(db, caller, critic_id), now)

    // They haven't been listed already.
    prove not held[..done].has(critic_id)
    prove if db.is_valid() {
      every it in found { it.card.id != row.card.id }
    }

    if row.heading is not none { found.push(row) }
  }

  sheet = ranked(found)

  // Sorting neither drops a row nor repeats one.
  proof permutation_distinct(sheet, found, row => row.card.id)
  prove (every row in sheet { found.has(row) }) and every row in found { sheet.has(row) }
  sheet
}

fn row_for(db: State, productions: [Production], card: Card, now: Moment) -> SheetRow {
  proved require agenda.are_all_shows(productions, db)
  claim if agenda.is_on_file(db, card.id) {
    succeeds and result.card == card and is_right(result, db, now)
  }

  found = agenda.of_critic(db, productions, card.id, now)
  SheetRow {
    card,
    heading: found.heading(now),
    cannot_wait: found.cannot_wait(),
    agenda: found,
    latest_note: history.latest_note(db, card.id),
  }
}

fn ranked(unranked: [SheetRow]) -> List<SheetRow> {
  claim is_permutation(result, unranked)

  unranked.sorted_by(row => (urgency(row), unicode.lower(row.card.name)))
}

// The row with the lower key comes first.
fn urgency(row: SheetRow) -> (Int, (Int, Moment)) {
  Agenda { ring_back, cancellations, invitations, overdue, .. } = row.agenda
  heading = row.heading else panic("everyone on a sheet has a heading")
  under_heading: (Int, Moment) = match heading {
    :to_tell => (0, cancellations[0].starts)
    :ring_back_now | :later => (0, ring_back else panic("they're here for their ring-back time"))
    :to_invite => (-invitations[0].value, invitations[0].chase_until)
    :review_overdue => (0, overdue[0].review_day.start_of_day())
    :ask_for_dates => (0, Moment.epoch())
  }

  (Int(heading), under_heading)
}
