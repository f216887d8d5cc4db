// The buttons and menu items that a call list, Bookings and Calls share. Each screen chooses which
// of them it has. src/differences.tests has the ways in which the screens are meant to differ.
import calls { Seen }
import icons { Icon }
import widgets/dialog
import widgets/menus
import ../../share/edinburgh
import ../../src/invitations { Standing }
import ./errands { Errand, Topic }

pub view MoreMenu(about: Str, children: view()) {
  <menus.Menu aria-label="More for {about}" class="ghost icon small">
    view label() { <Icon name={icons.ellipsis}/> }
    children()
  </menus.Menu>
}

pub view NoteAndDatesItems(on.ask: Errand) {
  <menus.MenuItem on.click={on.ask(:note)}>"Add a note"</menus.MenuItem>
  <menus.MenuItem on.click={on.ask(:dates)}>"Change dates"</menus.MenuItem>
}

pub view SaidNoItem(seen: Seen<Standing>) {
  <menus.MenuItem on.click={await Server.invitations.decline(seen)}>"They said no"</menus.MenuItem>
}

pub view ReviewedItem(topic: Topic, on.ask: Errand) {
  <menus.MenuItem on.click={on.ask(:review(topic))}>"They've reviewed it"</menus.MenuItem>
}

pub view BookButton(name: Str, topic: Topic, on.ask: Errand, is_primary: Bool = false) {
  <button
    class="small"
    class.primary={is_primary}
    aria-label="Book {name}{topic.title_after("for")}"
    on.click={on.ask(:book(topic))}
  >
    "Book"
  </button>
}

// For a booking whose performance has started.
pub view AwaitedButtons(name: Str, topic: Topic, starts: Moment, on.ask: Errand) {
  live decision = calls.deciding_on(topic.standing)

  when = edinburgh.moment_text(starts)
  (missed, question, detail) = match topic.title {
    none => ("Missed by {name}", "Did {name} miss {when}?", "They'll go back on the call list.")
    some(title) => (
      "{title} missed by {name}",
      "Did {name} miss {title} on {when}?",
      "They'll go back on its call list.",
    )
  }

  <button
    class="small"
    aria-label="Review{topic.title_after("of")} is out from {name}"
    on.click={on.ask(:review(topic))}
  >
    "Review is out"
  </button>
  <button
    class="small"
    aria-label={missed}
    on.click={
      if await dialog.confirm(question, detail, accept: "They missed it") {
        await Server.invitations.record_miss(@decision.seen)
      }
    }
  >
    "Missed"
  </button>
}
