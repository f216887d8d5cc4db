// The jobs that need a dialog. A button asks for an Errand, and a view above it keeps the one
// that's open. On a show's own screens that's the row, so a dialog goes with its row. On Calls it's
// the whole list, as sheet_dialogs.stet explains.
import calls { Seen }
import ../../src/critics { Card, Season }
import ../../src/invitations { Standing }
import ../../src/state { Stage }
import ../../src/valuation { Chance }
import ./book_dialog { BookDialog }
import ./critic_forms { DatesDialog }
import ./history_views { NoteDialog }
import ./review_forms { NewReviewDialog }
import ./ring_back_views { RingBackDialog }

pub type Errand = note | dates | ring_back | all_shows | book(Topic) | review(Topic)

// One show, and where a critic has got to with it. Only Calls, which has several shows, gives the
// `title`. Buttons and dialogs name the show just when it's given.
pub data Topic { standing: Standing, title: Text? = none }

pub fn Topic.titled(card: Card, show_id: Str, title: Str, stage: Stage) -> Topic {
  Topic { standing: Standing { critic_id: card.id, show_id, stage }, title: Text(title) }
}

// Such as " for Lear", or "" if the show isn't to be named.
pub fn Topic.title_after(self, word: Str) -> Text { @title.map(it => " {word} {it}") else "" }

// Draws the errand's dialog, if it's about the critic alone.
pub view CriticDialog(errand: Errand, card: Card, season: Season, on.close) {
  match errand {
    :note => <NoteDialog card={card} on.close={on.close()}/>
    :dates => <DatesDialog card={card} season={season} on.close={on.close()}/>
    :ring_back => <RingBackDialog key={card.id} card={card} on.close={on.close()}/>
    else => {}
  }
}

// Draws the errand's dialog, if it's about one show. `chances` are none while they're loading.
pub view ShowDialog(errand: Errand, name: Str, chances: [Chance]?, seen: Seen<Standing>, on.close) {
  match errand {
    :book(topic) if chances is some(known) => {
      <BookDialog name={name} topic={topic} chances={known} seen={seen} on.close={on.close()}/>
    }
    :review(topic) => {
      <NewReviewDialog name={name} topic={topic} seen={seen} on.close={on.close()}/>
    }
    else => {}
  }
}
