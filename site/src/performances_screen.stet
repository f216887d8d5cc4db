// A show's calendar, where the publicist adds and cancels performances.
import calls
import icons { Icon }
import locale
import time { Date }
import widgets/dialog
import widgets/menus
import ../../share/edinburgh
import ../../src/account
import ../../src/performances { Listing }
import ./layout { Empty }
import ./performance_form { NewPerformancesDialog }
import ./show_layout { ShowLayout }
import ./weeks { Weeks }
import ./wording

view PerformancesScreen(show_id: Text) at "/shows/{show_id}/performances" in ShowLayout {
  live me = await Server.account.me()
  live calendar = await Server.performances.calendar(show_id)
  var is_adding = false

  <div class="row">
    <p class="muted">"Canceling a performance puts its critics back on the call list."</p>
    if @me.is_publicist {
      <button class="primary end" on.click={@is_adding = true}>
        <Icon name={icons.plus}/>
        "Add performances"
      </button>
    }
  </div>
  if @calendar.listings.is_empty() {
    <Empty title="No performances yet">
      <p>"Critics are ranked once the run has its dates."</p>
    </Empty>
  } else {
    <Weeks class="calendar" days={@calendar.listings.map(listing => listing.day)}>
      view cell(day) {
        listings = @calendar.listings.filter(listing => listing.day == day)
        <Day day={day} today={@calendar.today} listings={listings} may_change={@me.is_publicist}/>
      }
    </Weeks>
  }
  if @is_adding {
    <NewPerformancesDialog show_id={show_id} on.close={@is_adding = false}/>
  }
}

view Day(day: Date, today: Date, listings: [Listing], may_change: Bool) {
  <div
    class="day"
    class.past={day < today}
    class.today={day == today}
    class.day-off={listings.is_empty()}
  >
    <small class="date">
      <span class="wide-only">{wording.short_date(day)}</span>
      <span class="narrow-only">{edinburgh.day_text(day)}</span>
      if day == today { " · today" }
    </small>
    for listing in listings { <Ticket listing={listing} may_change={may_change}/> }
  </div>
}

view Ticket(listing: Listing, may_change: Bool) {
  <div class="ticket" class.canceled={listing.is_canceled}>
    <div class="row">
      <strong>{edinburgh.time_text(listing.starts)}</strong>
      if may_change and not listing.guests.any(guest => guest.has_reviewed) {
        <TicketMenu listing={listing}/>
      }
    </div>
    if listing.is_canceled { <small>"Canceled"</small> }
    for guest in listing.guests {
      <a class="guest" href="/critics/{guest.critic_id}">
        if guest.has_reviewed {
          <span class="stars" role="img" aria-label="Reviewed by">"★ "</span>
        } {guest.name}
      </a>
    }
  </div>
}

view TicketMenu(listing: Listing) {
  live decision = calls.deciding_on(listing)
  live when = edinburgh.moment_text(listing.starts)

  action cancel() {
    skip if running

    names = listing.guests.map(guest => guest.name)
    detail = if names.is_empty() {
      "No critics are booked for it."
    } else {
      "{locale.list(names)} will go back on the call list."
    }

    if await dialog.confirm(
      "Cancel {@when}?",
      detail,
      accept: "Cancel it",
      decline: "Keep it",
      is_destructive: true,
    ) {
      await Server.performances.cancel(@decision.seen)
    }
  }

  action delete() {
    skip if running

    detail = "This is for one that was entered by mistake."
    if await dialog.confirm("Delete {@when}?", detail, accept: "Delete it", is_destructive: true) {
      await Server.performances.delete(@decision.seen)
    }
  }

  <menus.Menu aria-label="Change {@when}" class="ghost icon small end">
    view label() { <Icon name={icons.ellipsis}/> }
    if listing.is_canceled {
      <menus.MenuItem on.click={await Server.performances.reinstate(@decision.seen)}>
        "Reinstate"
      </menus.MenuItem>
    } else {
      <menus.MenuItem on.click={cancel()}>"Cancel performance"</menus.MenuItem>
    }
    if listing.guests.is_empty() {
      <menus.MenuItem on.click={delete()}>"Delete"</menus.MenuItem>
    }
  </menus.Menu>
}
