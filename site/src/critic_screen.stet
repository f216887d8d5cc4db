// All that the office knows about one critic.
import ../../share/edinburgh
import ../../src/account
import ../../src/critics { Card, Season }
import ../../src/history
import ../../src/prospects
import ./contact { ContactLinks }
import ./critic_forms { EditCriticDialog }
import ./critic_shows { CriticShows }
import ./errands { CriticDialog, Errand }
import ./history_views { History }
import ./holder { HandOverMenu, HolderName, LetGoButton, TakeButton }
import ./layout { EditButton, Shell }
import ./wording

view CriticScreen(id: Text, before: Text? = none) at "/critics/{id}" in Shell {
  live me = await Server.account.me()
  live card = await Server.critics.one(id)
  live season = await Server.critics.season()
  live history_page = await Server.history.of_critic(id, before)
  live prospects = await Server.prospects.for_critic(id)
  var is_editing = false

  <title>{@card.name}</title>
  <header>
    <hgroup>
      <h1>{@card.name}</h1>
      <p>{wording.byline(@card)}</p>
    </hgroup>
    if @me.is_publicist {
      <EditButton label="Edit critic" on.click={@is_editing = true}/>
    }
  </header>
  <Facts card={@card} season={@season} is_publicist={@me.is_publicist}/>
  <div class="columns" style.--column-width="22rem">
    <section class="wide">
      <History card={@card} page={@history_page} is_newest={before is none}/>
    </section>
    <section><CriticShows prospects={@prospects}/></section>
  </div>
  if @is_editing {
    <EditCriticDialog card={@card} season={@season} on.close={@is_editing = false}/>
  }
}

view Facts(card: Card, season: Season, is_publicist: Bool) {
  var errand: Errand? = none

  <dl class="facts">
    <div>
      <dt>"Held by"</dt>
      <dd><HolderName card={card}/></dd>
      <dd class="row">
        if card.holder is none { <TakeButton card={card}/> }
        if card.is_mine { <LetGoButton card={card}/> }
        if is_publicist { <HandOverMenu card={card}/> }
      </dd>
    </div>
    <div>
      <dt>"Contact"</dt>
      <dd>
        if card.contact is some(contact) {
          <ContactLinks contact={contact}/>
        } else {
          <span class="muted">"Only their holder and the publicist can see this."</span>
        }
      </dd>
    </div>
    <div>
      <dt>"Can attend"</dt>
      <dd>{wording.coming_dates(card.free_days, season.today)}</dd>
      if card.may_chase {
        <dd><button class="small" on.click={@errand = :dates}>"Change dates"</button></dd>
      }
    </div>
    <div>
      <dt>"Ring back"</dt>
      <dd>{card.ring_back.map(at => edinburgh.moment_text(at)) else "No time is set"}</dd>
      if card.may_chase {
        <dd>
          <button class="small" on.click={@errand = :ring_back}>
            if card.ring_back is none { "Set a time" } else { "Change the time" }
          </button>
        </dd>
      }
    </div>
  </dl>
  if @errand is some(errand) {
    <CriticDialog errand={errand} card={card} season={season} on.close={@errand = none}/>
  }
}
