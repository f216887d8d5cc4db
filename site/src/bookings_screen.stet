// The critics who are coming to a show, and those whose reviews are awaited.
import calls
import widgets/dialog
import widgets/menus
import ../../share/edinburgh
import ../../src/bookings { Booking }
import ../../src/invitations
import ./buttons { AwaitedButtons, MoreMenu, ReviewedItem }
import ./errands { Errand, ShowDialog, Topic }
import ./holder { HolderOrTake }
import ./layout { Empty }
import ./show_layout { ShowLayout }
import ./wording

view BookingsScreen(show_id: Text) at "/shows/{show_id}/bookings" in ShowLayout {
  live all = await Server.bookings.for_show(show_id)

  if @all.is_empty() {
    <Empty title="Nobody is booked">
      <p>"Take a critic from the call list, and ring them."</p>
    </Empty>
  }
  <Bookings title="Waiting for a review" bookings={@all.filter(booking => booking.has_started)}/>
  <Bookings title="Coming" bookings={@all.filter(booking => not booking.has_started)}/>
}

view Bookings(title: Str, bookings: [Booking]) {
  if not bookings.is_empty() {
    <div class="stack">
      <h2>{title}</h2>
      <ul class="bookings">
        for booking in bookings key booking.card.id { <BookingRow booking={booking}/> }
      </ul>
    </div>
  }
}

view BookingRow(booking: Booking) {
  live card = booking.card
  live review_day = edinburgh.day_text(booking.forecast.review_day)

  <li class="booking" tabindex="-1">
    <strong class="seat">{edinburgh.moment_text(booking.starts)}</strong>
    <div>
      <h3><a href="/critics/{@card.id}">{@card.name}</a></h3>
      <small class="muted">{wording.byline(@card)}</small>
    </div>
    <div class="expected">
      if booking.forecast.is_overdue {
        <span class="danger">"Review was due {@review_day}"</span>
        <small class="muted">"{booking.forecast.left} left to sell if it's out today"</small>
      } else {
        <span>"Review expected {@review_day}"</span>
        <small class="muted">"{booking.forecast.left} left to sell"</small>
      }
    </div>
    <div class="row actions">
      <HolderOrTake card={@card}/>
      if @card.may_chase { <BookingButtons booking={booking}/> }
    </div>
  </li>
}

view BookingButtons(booking: Booking) {
  live name = booking.card.name
  live decision = calls.deciding_on(booking.standing)
  live topic = Topic { standing: booking.standing }
  var errand: Errand? = none

  action call_off() {
    skip if running

    question = "Call off {@name}'s booking?"
    detail = "They'll go back on the call list."
    if await dialog.confirm(question, detail, accept: "Call it off", decline: "Keep it") {
      await Server.invitations.reopen(@decision.seen)
    }
  }

  if booking.has_started {
    <AwaitedButtons name={@name} topic={@topic} starts={booking.starts} on.ask={@errand = value}/>
  }
  <MoreMenu about={@name}>
    if not booking.has_started {
      <menus.MenuItem on.click={@errand = :book(@topic)}>
        "Move to another performance"
      </menus.MenuItem>
      <ReviewedItem topic={@topic} on.ask={@errand = value}/>
    }
    <menus.MenuItem on.click={call_off()}>"Call off the booking"</menus.MenuItem>
  </MoreMenu>
  if @errand is some(errand) {
    <ShowDialog
      errand={errand}
      name={@name}
      chances={booking.chances}
      seen={@decision.seen}
      on.close={@errand = none}
    />
  }
}
