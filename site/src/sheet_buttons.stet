// The buttons on a sheet of calls. Those that need a dialog ask the sheet to open it.
import calls
import icons { Icon }
import widgets/dialog
import widgets/menus
import widgets/toasts
import ../../share/edinburgh
import ../../src/critics { Card }
import ../../src/holds
import ../../src/invitations
import ./errands { Errand, Topic }

pub view CriticButtons(card: Card, needs_call: Bool, on.ask: Errand) {
  if card.holder is none {
    <button
      class="small"
      aria-label="Take {card.name}"
      on.click={
        await Server.holds.take_on(card.id)
        outcome = if needs_call { "on your sheet" } else { "yours" }
        toasts.show("{card.name} is {outcome} now.", kind: :success)
      }
    >
      "Take"
    </button>
  }
  if card.may_chase {
    <button
      class="ghost small"
      aria-label="Ring-back time for {card.name}"
      on.click={on.ask(:ring_back)}
    >
      <Icon name={icons.alarm_clock}/>
      "Ring back…"
    </button>
    <menus.Menu aria-label="More for {card.name}" class="ghost icon small">
      view label() { <Icon name={icons.ellipsis}/> }
      <menus.MenuItem on.click={on.ask(:note)}>"Add a note"</menus.MenuItem>
      <menus.MenuItem on.click={on.ask(:dates)}>"Change dates"</menus.MenuItem>
      <menus.MenuItem on.click={on.ask(:all_shows)}>"All their shows"</menus.MenuItem>
    </menus.Menu>
  }
}

// For a show whose call list has them.
pub view InviteButtons(name: Str, title: Str, topic: Topic, can_attend: Bool, on.ask: Errand) {
  live decision = calls.deciding_on(topic.standing)

  if can_attend {
    <button class="small" aria-label="Book {name} for {title}" on.click={on.ask(:book(topic))}>
      "Book"
    </button>
  }
  <menus.Menu aria-label="More for {name} and {title}" class="ghost icon small">
    view label() { <Icon name={icons.ellipsis}/> }
    <menus.MenuItem on.click={await Server.invitations.decline(@decision.seen)}>
      "They said no"
    </menus.MenuItem>
    <menus.MenuItem on.click={on.ask(:review(topic))}>"They've reviewed it"</menus.MenuItem>
  </menus.Menu>
}

// This asks first, since a reminder can't be brought back and the rows move as colleagues work.
pub view TheyKnowButton(name: Str, title: Str, topic: Topic, starts: Moment) {
  live decision = calls.deciding_on(topic.standing)

  <button
    class="small"
    aria-label="{name} knows about {title}"
    on.click={
      question = "Does {name} know that {title} was canceled?"
      detail = "They were booked for {edinburgh.moment_text(starts)}."
      if await dialog.confirm(question, detail, accept: "Yes, they know") {
        await Server.invitations.reopen(@decision.seen)
      }
    }
  >
    "They know"
  </button>
}

// For a booking whose performance has started.
pub view AwaitedButtons(name: Str, title: Str, topic: Topic, starts: Moment, on.ask: Errand) {
  live decision = calls.deciding_on(topic.standing)

  <button
    class="small"
    aria-label="Review of {title} is out from {name}"
    on.click={on.ask(:review(topic))}
  >
    "Review is out"
  </button>
  <button
    class="small"
    aria-label="{title} missed by {name}"
    on.click={
      question = "Did {name} miss {title} on {edinburgh.moment_text(starts)}?"
      if await dialog.confirm(
        question,
        "They'll go back on its call list.",
        accept: "They missed it",
      ) {
        await Server.invitations.record_miss(@decision.seen)
      }
    }
  >
    "Missed"
  </button>
}
