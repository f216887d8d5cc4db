// The buttons on Calls, for a sheet's rows and for the dialog of all a critic's shows.
import calls
import icons { Icon }
import widgets/dialog
import widgets/menus
import ../../share/edinburgh
import ../../src/agenda { Cancellation }
import ../../src/critics { Card }
import ../../src/invitations { Standing }
import ./buttons { BookButton, MoreMenu, NoteAndDatesItems, ReviewedItem, SaidNoItem }
import ./errands { Errand, Topic }
import ./holder { TakeButton }

pub view CriticButtons(card: Card, needs_call: Bool, on.ask: Errand) {
  if card.holder is none {
    // Their row may leave the list, so this says where they've gone.
    outcome = if needs_call { "on your sheet" } else { "yours" }
    <TakeButton card={card} notice="{card.name} is {outcome} now."/>
  }
  if card.may_chase {
    <button
      class="ghost small"
      aria-label="Ring-back time for {card.name}"
      on.click={on.ask(:ring_back)}
    >
      <Icon name={icons.alarm_clock}/>
      "Ring back…"
    </button>
    <MoreMenu about={card.name}>
      <NoteAndDatesItems on.ask={on.ask(value)}/>
      <menus.MenuItem on.click={on.ask(:all_shows)}>"All their shows"</menus.MenuItem>
    </MoreMenu>
  }
}

// For a show whose call list has them.
pub view InviteButtons(name: Str, topic: Topic, can_attend: Bool, on.ask: Errand) {
  live decision = calls.deciding_on(topic.standing)

  if can_attend {
    <BookButton name={name} topic={topic} on.ask={on.ask(value)}/>
  }
  <MoreMenu about="{name}{topic.title_after("and")}">
    <SaidNoItem seen={@decision.seen}/>
    <ReviewedItem topic={topic} on.ask={on.ask(value)}/>
  </MoreMenu>
}

// Unlike a call list's menu item, this asks first. It takes just one press, a reminder can't be
// brought back, and the rows move as colleagues work.
pub view TheyKnowButton(card: Card, cancellation: Cancellation) {
  live decision = calls.deciding_on(Standing {
    critic_id: card.id,
    show_id: cancellation.show_id,
    stage: :bumped(cancellation.starts),
  })

  <button
    class="small"
    aria-label="{card.name} knows about {cancellation.title}"
    on.click={
      question = "Does {card.name} know that {cancellation.title} was canceled?"
      detail = "They were booked for {edinburgh.moment_text(cancellation.starts)}."
      if await dialog.confirm(question, detail, accept: "Yes, they know") {
        await Server.invitations.reopen(@decision.seen)
      }
    }
  >
    "They know"
  </button>
}
