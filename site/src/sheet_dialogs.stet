// The dialog that's open over a sheet of calls. It asks the server for what it shows, so it stays
// open even if the clock or a colleague takes its critic off the sheet.
import calls
import widgets/dialog
import ../../src/agenda { Cancellation }
import ../../src/critics { Card, Season }
import ../../src/invitations { Standing }
import ../../src/prospects { Prospect }
import ./buttons { AwaitedButtons }
import ./critic_shows
import ./errands { CriticDialog, Errand, ShowDialog, Topic }
import ./sheet_buttons { InviteButtons, TheyKnowButton }

// `open` has the critic as their row had them.
pub view SheetDialog(edit open: (Card, Errand)?, season: Season) {
  if @open is some((card, errand)) {
    <OpenDialog
      shown={card}
      errand={errand}
      season={season}
      on.ask={@open = (card, value)}
      on.close={@open = none}
    />
  }
}

view OpenDialog(shown: Card, errand: Errand, season: Season, on.ask: Errand, on.close) {
  live latest = Server.critics.one(shown.id)
  live card = @latest else shown

  match errand {
    :note | :dates | :ring_back => {
      <CriticDialog errand={errand} card={@card} season={season} on.close={on.close()}/>
    }
    :all_shows => <AllShowsDialog card={@card} on.ask={on.ask(value)} on.close={on.close()}/>
    :book(topic) | :review(topic) => {
      <LatestShowDialog
        errand={errand}
        name={@card.name}
        shown={topic.standing}
        on.close={on.close()}
      />
    }
  }
}

// The decision starts from what the sheet showed, so it notices any change since then.
view LatestShowDialog(errand: Errand, name: Str, shown: Standing, on.close) {
  live all = Server.prospects.for_critic(shown.critic_id)
  live latest = (@all else []).first_where(it => it.show_id == shown.show_id)
  live decision = calls.deciding_on(Standing { ..shown, stage: @latest?.stage else shown.stage })

  <ShowDialog
    errand={errand}
    name={name}
    chances={@latest?.chances}
    seen={@decision.seen}
    on.close={on.close()}
  />
}

// A call can turn to a show that isn't in their row, as when they came to it unannounced.
view AllShowsDialog(card: Card, on.ask: Errand, on.close) {
  live all = Server.prospects.for_critic(card.id)

  <dialog.Dialog aria-label="All their shows" class="roomy" on.close={on.close()}>
    <h2>"{card.name}'s shows"</h2>
    <ul class="list prospects">
      for prospect in @all else [] {
        <li>
          <div>{prospect.title}<small>{critic_shows.summary(prospect)}</small></div>
          <ProspectButtons card={card} prospect={prospect} on.ask={on.ask(value)}/>
        </li>
      }
    </ul>
    <footer><button on.click={on.close()}>"Close"</button></footer>
  </dialog.Dialog>
}

view ProspectButtons(card: Card, prospect: Prospect, on.ask: Errand) {
  live topic = Topic.titled(card, prospect.show_id, prospect.title, prospect.stage)

  match prospect.stage {
    :bumped(starts) => {
      cancellation = Cancellation { show_id: prospect.show_id, title: prospect.title, starts }
      <TheyKnowButton card={card} cancellation={cancellation}/>
    }
    :booked(starts) if prospect.has_started => {
      <AwaitedButtons name={card.name} topic={@topic} starts={starts} on.ask={on.ask(value)}/>
    }
    else => {}
  }
  if prospect.stage is :open | :bumped(_) | :missed(_) {
    <InviteButtons
      name={card.name}
      topic={@topic}
      can_attend={not prospect.chances.is_empty()}
      on.ask={on.ask(value)}
    />
  }
}
