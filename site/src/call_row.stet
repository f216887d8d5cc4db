// One critic on a call list.
import calls
import time { Date }
import widgets/menus
import ../../share/edinburgh
import ../../src/call_list { Call, Coming }
import ../../src/critics { Season }
import ../../src/holds
import ../../src/invitations
import ../../src/state { Stage }
import ./buttons { BookButton, MoreMenu, NoteAndDatesItems, ReviewedItem, SaidNoItem }
import ./contact { ContactLinks }
import ./errands { CriticDialog, Errand, ShowDialog, Topic }
import ./history_views { LatestNote }
import ./holder { HolderOrTake }
import ./ring_back_views { RingBackBadge }
import ./run_strip { RunStrip }
import ./wording

pub view CallRow(call: Call, coming: [Coming], season: Season) {
  live card = call.card

  <li class="call" class.spent={call.outlook.value() == 0} tabindex="-1">
    <p class="value"><strong>"{call.outlook.value()}"</strong><small>"left to sell"</small></p>
    <div class="who">
      <h3><a href="/critics/{@card.id}">{@card.name}</a></h3>
      <small class="muted">{wording.byline(@card)}</small>
    </div>
    <div class="when">
      if call.outlook is :ask_for_dates {
        <p class="timing"><span>"No dates entered yet"</span></p>
      } else {
        <RunStrip coming={coming} call={call}/>
        <Timing call={call} today={season.today}/>
      }
    </div>
    <div class="actions">
      <HolderOrTake card={@card}/>
      if @card.may_chase { <CallButtons call={call} season={season}/> }
    </div>
    <div class="more">
      <WhyBack stage={call.standing.stage}/>
      <RingBackBadge card={@card}/>
      if @card.is_mine and @card.contact is some(contact) { <ContactLinks contact={contact}/> }
      if call.latest_note is some(note) { <LatestNote line={note}/> }
    </div>
  </li>
}

view WhyBack(stage: Stage) {
  match stage {
    :bumped(starts) => <span class="badge danger">
      "Their booking on {edinburgh.moment_text(starts)} was canceled"
    </span>
    :missed(starts) => <span class="badge warning">"Missed {edinburgh.moment_text(starts)}"</span>
    else => {}
  }
}

view Timing(call: Call, today: Date) {
  <p class="timing">
    if call.chances.first() is some(first) {
      <span>
        "Earliest {edinburgh.moment_text(first.starts)} · review {edinburgh.day_text(first.review_day)}"
      </span>
      match call.outlook.chase_until() {
        some(last) if edinburgh.day_of(last) == today => {
          <strong class="danger">"Chase until {edinburgh.time_text(last)} today"</strong>
        }
        some(last) => <strong>"Chase until {edinburgh.moment_text(last)}"</strong>
        none => <strong>"Too late for this run"</strong>
      }
    } else {
      <span>"Can't attend any performance that's left"</span>
    }
  </p>
}

view CallButtons(call: Call, season: Season) {
  live card = call.card
  live decision = calls.deciding_on(call.standing)
  live topic = Topic { standing: call.standing }
  var errand: Errand? = none

  if not call.chances.is_empty() {
    <BookButton
      name={@card.name}
      topic={@topic}
      is_primary={@card.is_mine}
      on.ask={@errand = value}
    />
  }
  <MoreMenu about={@card.name}>
    <NoteAndDatesItems on.ask={@errand = value}/>
    if call.standing.stage is :bumped(_) {
      <menus.MenuItem on.click={await Server.invitations.reopen(@decision.seen)}>
        "They know it's canceled"
      </menus.MenuItem>
    }
    <SaidNoItem seen={@decision.seen}/>
    <ReviewedItem topic={@topic} on.ask={@errand = value}/>
    if @card.is_mine {
      <menus.MenuItem on.click={await Server.holds.let_go(@card.id)}>"Let go"</menus.MenuItem>
    }
  </MoreMenu>
  if @errand is some(errand) {
    <CriticDialog errand={errand} card={@card} season={season} on.close={@errand = none}/>
    <ShowDialog
      errand={errand}
      name={@card.name}
      chances={call.chances}
      seen={@decision.seen}
      on.close={@errand = none}
    />
  }
}
