// One critic on a sheet of calls.
import time { Date }
import ../../share/edinburgh
import ../../src/agenda { Cancellation, Heading, Invitation, Overdue }
import ../../src/call_sheet { SheetRow }
import ../../src/critics { Card }
import ./buttons { AwaitedButtons }
import ./contact { ContactLinks }
import ./errands { Errand, Topic }
import ./history_views { LatestNote }
import ./ring_back_views { RingBackBadge }
import ./sheet_buttons { CriticButtons, InviteButtons, TheyKnowButton }
import ./wording

const invitations_at_first = 3

pub table title_of(heading: Heading?) -> Str {
  :to_tell        => "To tell"
  :ring_back_now  => "Ring back now"
  :to_invite      => "To invite"
  :review_overdue => "Review overdue"
  :ask_for_dates  => "Ask for dates"
  :later          => "Later"
  none            => "No call needed"
}

// `children` go under the critic's name.
pub view CriticRow(row: SheetRow, today: Date, on.ask: Errand, children: view()) {
  live card = row.card
  live invitations = row.agenda.invitations
  live extra = @invitations.size - invitations_at_first
  var is_expanded = false

  <div class="critic">
    <div class="who">
      <div class="name">
        <h3><a href="/critics/{@card.id}">{@card.name}</a></h3>
        <CriticButtons card={@card} needs_call={row.heading is not none} on.ask={on.ask(value)}/>
      </div>
      <small class="muted">{wording.byline(@card)}</small>
      children()
      <RingBackBadge card={@card} is_due={row.heading is some(:ring_back_now)}/>
      if row.cannot_wait {
        <span class="badge danger">"Can't wait until then"</span>
      }
      if @card.contact is some(contact) { <ContactLinks contact={contact}/> }
      if row.latest_note is some(note) { <LatestNote line={note}/> }
    </div>
    <div class="topics">
      for it in row.agenda.cancellations { <CancellationLine card={@card} cancellation={it}/> }
      for i, it in @invitations if @is_expanded or i < invitations_at_first {
        <InvitationLine card={@card} invitation={it} today={today} on.ask={on.ask(value)}/>
      }
      if @extra > 0 {
        <button
          class="link"
          aria-expanded={@is_expanded}
          on.click={@is_expanded = not @is_expanded}
        >
          if @is_expanded {
            "Fewer"
          } else {
            {@extra.with_noun("more invitation", "more invitations")}
          }
        </button>
      }
      for it in row.agenda.overdue {
        <OverdueLine card={@card} overdue={it} on.ask={on.ask(value)}/>
      }
      if row.agenda.needs_dates {
        <div class="topic">
          <p class="muted">"No dates have been entered."</p>
          if @card.may_chase {
            <button
              class="small"
              aria-label="Enter dates for {@card.name}"
              on.click={on.ask(:dates)}
            >
              "Enter dates"
            </button>
          }
        </div>
      }
    </div>
  </div>
}

// Which heading and sheet a row is from.
pub view Place(row: SheetRow) {
  <p class="place">
    <span class="badge" class.primary={row.heading is not none}>{title_of(row.heading)}</span>
    <span>{wording.held_by(row.card.holder?.name)}</span>
  </p>
}

view CancellationLine(card: Card, cancellation: Cancellation) {
  Cancellation { show_id, title, starts } = cancellation

  <div class="topic cancellation">
    <p>
      <a href="/shows/{show_id}">{title}</a>
      <small class="danger">"Their booking on {edinburgh.moment_text(starts)} was canceled"</small>
    </p>
    if card.may_chase {
      <TheyKnowButton card={card} cancellation={cancellation}/>
    }
  </div>
}

view InvitationLine(card: Card, invitation: Invitation, today: Date, on.ask: Errand) {
  Invitation { show_id, title, stage, chase_until, .. } = invitation

  <div class="topic invitation">
    <p>
      <a href="/shows/{show_id}">{title}</a>
      <small>
        <strong>"{invitation.value} left to sell"</strong>
        " · "
        <span class.danger={edinburgh.day_of(chase_until) == today}>
          "chase until {edinburgh.moment_text(chase_until)}"
        </span>
      </small>
    </p>
    if card.may_chase {
      topic = Topic.titled(card, show_id, title, stage)
      <InviteButtons name={card.name} topic={topic} can_attend={true} on.ask={on.ask(value)}/>
    }
  </div>
}

view OverdueLine(card: Card, overdue: Overdue, on.ask: Errand) {
  Overdue { show_id, title, starts, review_day, left } = overdue

  <div class="topic overdue">
    <p>
      <a href="/shows/{show_id}/bookings">{title}</a>
      <small>
        <span class="danger">"Review was due {edinburgh.day_text(review_day)}"</span>
        " · {left} left to sell if it's out today"
      </small>
    </p>
    if card.may_chase {
      topic = Topic.titled(card, show_id, title, :booked(starts))
      <AwaitedButtons name={card.name} topic={topic} starts={starts} on.ask={on.ask(value)}/>
    }
  </div>
}
