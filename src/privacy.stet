// Proves that a critic's phone number and email address make no difference to what an outsider is
// sent about the critics. Nothing calls this code. access.tests tries all the other exports.
import server/backend { Now, User }
import server/private_rows { Private }
import ./call_sheet
import ./critics
import ./roles { Role }
import ./state { Contact, SavedContact, State }

type Outcome<T, E> = replied(T) | refused(E)

fn outcome<T, E>(query: fn() -> T fails E) -> Outcome<T, E> {
  :replied(query() catch failure { return :refused(failure) })
}

// This doesn't call access.stet, or a mistake there would change the rule along with the code.
fn is_outsider(db: State, user: User, critic_id: Str) -> Bool {
  user.role == Role.assistant.rank() and db.holds.get(critic_id)?.holder_id != user.id
}

fn set_contact(edit db: State, critic_id: Str, details: Contact) {
  db.contacts.put(critic_id, Private(critic_id, SavedContact { details }))
}

pub fn hidden_in_card(
  edit db: State,
  user: User,
  asked_id: Text,
  critic_id: Str,
  other: Contact,
) -> ProofOnly<Bool> fails nothing {
  claim result

  if not is_outsider(db, user, critic_id) { return proof_only(true) }
  before = outcome(() => critics.one(user, db, asked_id))
  set_contact(edit db, critic_id, other)
  after = outcome(() => critics.one(user, db, asked_id))
  proof_only(identical(before, after))
}

pub fn hidden_in_critics(
  edit db: State,
  user: User,
  critic_id: Str,
  other: Contact,
) -> ProofOnly<Bool> fails nothing {
  claim result

  if not is_outsider(db, user, critic_id) { return proof_only(true) }
  before = outcome(() => critics.list(user, db))
  set_contact(edit db, critic_id, other)
  after = outcome(() => critics.list(user, db))
  proof_only(identical(before, after))
}

pub fn hidden_in_search(
  edit db: State,
  user: User,
  now: Now,
  typed: Text,
  critic_id: Str,
  other: Contact,
) -> ProofOnly<Bool> fails nothing {
  claim result

  if not is_outsider(db, user, critic_id) { return proof_only(true) }
  cards = outcome(() => critics.list(user, db))
  before = outcome(() => call_sheet.find(user, db, now, typed))
  set_contact(edit db, critic_id, other)

  // A search gets contact details only from these cards.
  cards_after = outcome(() => critics.list(user, db))
  prove identical(cards, cards_after)

  after = outcome(() => call_sheet.find(user, db, now, typed))
  proof_only(identical(before, after))
}
