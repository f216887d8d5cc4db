// All that the office knows about one critic.
import icons { Icon }
import ../../src/account
import ../../src/critics
import ./contact { ContactLinks }
import ./critic_forms { EditCriticDialog }
import ./layout { Shell }
import ./wording

view CriticScreen(id: Text) at "/critics/{id}" in Shell {
  live me = await Server.account.me()
  live card = await Server.critics.one(id)
  live season = await Server.critics.season()
  var is_editing = false

  <title>{@card.name}</title>
  <header>
    <hgroup>
      <h1>{@card.name}</h1>
      <p>{wording.joined([@card.outlet, wording.speed(@card.days_to_publish)])}</p>
    </hgroup>
    if @me.is_publicist {
      <button class="ghost" on.click={@is_editing = true}>
        <Icon name={icons.pencil}/>
        "Edit critic"
      </button>
    }
  </header>
  <dl class="facts">
    <div>
      <dt>"Contact"</dt>
      <dd>
        if @card.contact is some(contact) {
          <ContactLinks contact={contact}/>
        } else {
          <span class="muted">"Only their holder and the publicist can see this."</span>
        }
      </dd>
    </div>
    <div>
      <dt>"Can attend"</dt>
      <dd>{wording.coming_dates(@card.free_days, @season.today)}</dd>
    </div>
  </dl>
  if @is_editing {
    <EditCriticDialog card={@card} season={@season} on.close={@is_editing = false}/>
  }
}
