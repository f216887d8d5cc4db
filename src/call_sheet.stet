// The calls that one person has to make, for all the shows, with a row for each critic.
import unicode
import server/backend { Now, User }
import ./access
import ./access { Caller }
import ./account
import ./agenda { Agenda, Heading, Production }
import ./critics { Card }
import ./history { Line }
import ./state { database, State }

pub type Whose = mine | untaken | colleague(Text)

pub data SheetRow {
  card: Card,
  heading: Heading,
  cannot_wait: Bool,
  agenda: Agenda,
  latest_note: Line?,
}

pub data Colleague { key id: Text, name: Text }

// Everyone else who could hold a critic. They're in order of name, since the accounts' own order
// could give away something about their addresses.
export query colleagues(user: User) -> List<Colleague> {
  others = database.members().list().items.filter(it => not it.disabled and it.id != user.id)
  named = others.map(it => Colleague { id: it.id, name: account.name_of(database.state(), it.id) })
  named.sorted_by(it => (unicode.lower(it.name), copy it.id))
}

export query rows(user: User, db: State, now: Now, whose: Whose) -> List<SheetRow> {
  caller = access.viewer(user)
  holder_id: Text? = match whose {
    :mine => caller.id
    :untaken => none
    :colleague(id) => id
  }

  productions = agenda.productions(db)
  held = db.critics.all().keys().filter(critic_id => db.holder_of(critic_id) == holder_id)
  ranked(held.filter_map(critic_id => row_for(db, caller, productions, critic_id, now)))
}

// Returns none if there's no reason to ring them.
fn row_for(
  db: State,
  caller: Caller,
  productions: [Production],
  critic_id: Str,
  now: Moment,
) -> SheetRow? {
  found = agenda.of_critic(db, productions, critic_id, now)
  heading = try found.heading(now)
  SheetRow {
    card: critics.card(db, caller, critic_id),
    heading,
    cannot_wait: found.cannot_wait(),
    agenda: found,
    latest_note: history.latest_note(db, critic_id),
  }
}

fn ranked(unranked: [SheetRow]) -> List<SheetRow> {
  unranked.sorted_by(row => (Int(row.heading), urgency(row), unicode.lower(row.card.name)))
}

// Under one heading, the row with the lower pair comes first.
fn urgency(row: SheetRow) -> (Int, Moment) {
  Agenda { ring_back, cancellations, invitations, overdue, .. } = row.agenda
  match row.heading {
    :to_tell => (0, cancellations[0].starts)
    :ring_back_now | :later => (0, ring_back else panic("they're here for their ring-back time"))
    :to_invite => (-invitations[0].value, invitations[0].until)
    :review_overdue => (0, overdue[0].review_day.start_of_day())
    :ask_for_dates => (0, Moment.epoch())
  }
}
