// What has happened with each critic, so that whoever takes them next knows what's been said.
import server/backend { Tx }
import ./access
import ./account
import ./state { Entry, State }

pub type NoteText = Text
  where not it.is_blank() and it.char_count() <= 500, "Enter a note of up to 500 characters."

pub data Line { key id: Text, at: Moment, author: Text, text: Text, is_note: Bool }

// `next` is what to pass as `before` for the older lines, if there are any.
pub data HistoryPage { lines: List<Line>, next: Text? }

const page_size = 50

fn line(db: State, id: Str, entry: Entry) -> Line {
  Entry { at, author_id, text, is_note } = entry
  Line { id, at, author: account.name_of(db, author_id), text, is_note }
}

// The newest comes first.
export query of_critic(db: State, critic_id: Text, before: Text?) -> HistoryPage {
  _ = access.critic(db, critic_id)
  newest_first = db.history.all().under(critic_id).reversed()
  page = newest_first.page(before else "", page_size, ((_, id), entry) => line(db, id, entry))
  HistoryPage { lines: page.items, next: page.next }
}

pub fn latest_note(db: State, critic_id: Str) -> Line? {
  for row in db.history.all().under(critic_id).reversed() {
    if row.value().is_note { return line(db, row.key().1, row.value()) }
  }

  none
}

export mutation add_note(edit db: State, edit tx: Tx, critic_id: Text, text: NoteText) {
  _ = access.critic_to_chase(db, access.actor(tx), critic_id)
  write(edit db, edit tx, critic_id, text, is_note: true)
}

pub fn write(edit db: State, edit tx: Tx, critic_id: Str, text: Str, is_note: Bool = false) {
  entry = Entry { at: tx.now, author_id: tx.user_id, text, is_note }
  db.history.insert((critic_id, tx.new_id()), entry)
}
