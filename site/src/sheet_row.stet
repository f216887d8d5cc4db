// One critic on a sheet of calls.
import time { Date }
import ../../share/edinburgh
import ../../src/agenda { Cancellation, Invite, Overdue }
import ../../src/call_sheet { SheetRow }
import ./contact { ContactLinks }
import ./history_views { LatestNote }
import ./wording

const invitations_at_first = 3

pub view CriticRow(row: SheetRow, today: Date) {
  live card = row.card
  live invitations = row.agenda.invitations
  live extra = @invitations.size - invitations_at_first
  var is_expanded = false

  <li class="critic" tabindex="-1">
    <div class="who">
      <h3><a href="/critics/{@card.id}">{@card.name}</a></h3>
      <small class="muted">{wording.byline(@card)}</small>
      if @card.contact is some(contact) { <ContactLinks contact={contact}/> }
      if row.latest_note is some(note) { <LatestNote line={note}/> }
    </div>
    <div class="topics">
      for it in row.agenda.cancellations { <CancellationLine cancellation={it}/> }
      for i, it in @invitations if @is_expanded or i < invitations_at_first {
        <InvitationLine invitation={it} today={today}/>
      }
      if @extra > 0 {
        <button class="link" aria-expanded={@is_expanded} on.click={@is_expanded = not @is_expanded}>
          if @is_expanded { "Fewer" } else { {@extra.with_noun("more invitation", "more invitations")} }
        </button>
      }
      for it in row.agenda.overdue { <OverdueLine overdue={it}/> }
      if row.agenda.needs_dates { <p class="muted">"No dates have been entered."</p> }
    </div>
  </li>
}

view CancellationLine(cancellation: Cancellation) {
  <div class="topic cancellation">
    <p>
      <a href="/shows/{cancellation.show_id}">{cancellation.title}</a>
      <small class="danger">
        "Their booking on {edinburgh.moment_text(cancellation.starts)} was canceled"
      </small>
    </p>
  </div>
}

view InvitationLine(invitation: Invite, today: Date) {
  <div class="topic invitation">
    <p>
      <a href="/shows/{invitation.show_id}">{invitation.title}</a>
      <small>
        <strong>"{invitation.value} left to sell"</strong>
        " · "
        <span class.danger={edinburgh.day_of(invitation.until) == today}>
          "chase until {edinburgh.moment_text(invitation.until)}"
        </span>
      </small>
    </p>
  </div>
}

view OverdueLine(overdue: Overdue) {
  <div class="topic overdue">
    <p>
      <a href="/shows/{overdue.show_id}/bookings">{overdue.title}</a>
      <small>
        <span class="danger">"Review was due {edinburgh.day_text(overdue.review_day)}"</span>
        " · {overdue.left} left to sell if it's out today"
      </small>
    </p>
  </div>
}
