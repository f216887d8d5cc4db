// Who holds a critic, and the buttons that change that.
import avatar { Avatar }
import calls
import widgets/menus
import widgets/toasts
import ../../src/critics { Card }
import ../../src/holds { Holding }
import ../../src/people

pub view HolderName(card: Card) {
  if card.holder is some(holder) {
    <span class="holder">
      <Avatar name={holder.name}/>
      <span>
        if card.is_mine { "You" } else { {holder.name} }
      </span>
    </span>
  } else {
    <span class="muted">"Nobody"</span>
  }
}

pub view HolderOrTake(card: Card) {
  if card.holder is none { <TakeButton card={card}/> } else { <HolderName card={card}/> }
}

pub view TakeButton(card: Card, notice: Str? = none) {
  <button
    class="small"
    aria-label="Take {card.name}"
    on.click={
      await Server.holds.take_on(card.id)
      if notice is some(text) { toasts.show(text, kind: :success) }
    }
  >
    "Take"
  </button>
}

pub view LetGoButton(card: Card) {
  <button class="small" on.click={await Server.holds.let_go(card.id)}>"Let go"</button>
}

// For a publicist.
pub view HandOverMenu(card: Card) {
  live team = Server.people.list()
  live decision = calls.deciding_on(Holding { critic_id: card.id, holder_id: card.holder?.id })

  <menus.Menu class="small">
    view label() { "Hand to…" }
    for person in @team else [] if not person.is_disabled and card.holder?.id != person.id {
      <menus.MenuItem on.click={await Server.holds.hand_over(@decision.seen, person.id)}>
        {person.name}
      </menus.MenuItem>
    }
    if card.holder is not none {
      <menus.MenuItem on.click={await Server.holds.hand_over(@decision.seen, none)}>
        "Nobody"
      </menus.MenuItem>
    }
  </menus.Menu>
}
