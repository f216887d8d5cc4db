// A show's call list, with the critic who is worth most at the top.
import calls
import locale
import text_search
import ../../share/outlooks { Outlook }
import ../../src/call_list { Call, Coming }
import ../../src/critics { Card, Season }
import ../../src/invitations
import ./call_row { CallRow }
import ./holder { HolderOrTake }
import ./layout { Empty }
import ./run_strip { StripKey }
import ./show_layout { ShowLayout }

table HolderFilter | label: Str {
  everyone         | "Everyone"
  mine             | "Mine"
  untaken          | "Not taken"
}

table includes(whose: HolderFilter, is_mine: Bool, is_held: Bool) -> Bool {
  :everyone | _    | _     => true
  :mine     | true | _     => true
  :untaken  | _    | false => true
  _         | _    | _     => false
}

fn matches(card: Card, whose: HolderFilter, search: Str) -> Bool {
  includes(whose, card.is_mine, card.holder is not none)
    and text_search.contains("{card.name} {card.outlet}", search)
}

view CallListScreen(
  show_id: Text,
  edit whose: HolderFilter = :everyone,
  edit search: Text = "",
) at "/shows/{show_id}" in ShowLayout {
  live list = await Server.call_list.for_show(show_id)
  live season = await Server.critics.season()
  live shown = @list.calls.filter(call => matches(call.card, @whose, @search))

  if @list.coming.all(performance => performance.is_canceled) {
    <p class="alert">
      "This show has no performances to come, so there's nothing for a review to sell."
    </p>
  }
  <ToBeTold bumped={@list.calls.filter(call => call.standing.stage is :bumped(_))}/>
  if @list.calls.is_empty() {
    <Empty title="Nobody to call">
      <p>"Critics are listed here until they're booked."</p>
      <a href="/critics">"Go to the critics"</a>
    </Empty>
  } else {
    <div class="row">
      <div class="segmented" role="group" aria-label="Whose critics">
        for choice in HolderFilter.all key choice {
          <button aria-pressed={choice == @whose} on.click={@whose = choice}>{choice.label}</button>
        }
      </div>
      <input
        type="search"
        class="search"
        aria-label="Search"
        placeholder="Name or outlet"
        value={edit @search}
      />
      <div class="end"><StripKey/></div>
    </div>
    if @shown.is_empty() { <Empty title="No critics match"/> }
    <CallRows ranked={@shown} coming={@list.coming} season={@season}/>
  }
  if not @list.declined.is_empty() {
    <h2>"Said no"</h2>
    <ul class="list declined">
      for call in @list.declined key call.card.id { <DeclinedRow call={call}/> }
    </ul>
  }
}

// A critic whose performance is canceled needs a call, even if they're now worth nothing.
view ToBeTold(bumped: [Call]) {
  if not bumped.is_empty() {
    names = locale.list(bumped.map(call => Text(call.card.name)))
    <p class="alert danger">"Still to be told that their booking was canceled: {names}."</p>
  }
}

table heading(outlook: Outlook) -> Str? {
  :chase(_, _)   => none
  :ask_for_dates => "Ask for dates"
  :give_up       => "No longer worth chasing for this run"
}

// The rows are in one list, so that a critic whose value drops to nothing keeps their open dialog.
view CallRows(ranked: [Call], coming: [Coming], season: Season) {
  <ol class="calls" aria-label="Call list">
    for i, call in ranked key call.card.id {
      is_first = i == 0 or heading(ranked[i - 1].outlook) != heading(call.outlook)
      if is_first and heading(call.outlook) is some(title) {
        <li class="divider"><h2>{title}</h2></li>
      }
      <CallRow call={call} coming={coming} season={season}/>
    }
  </ol>
}

view DeclinedRow(call: Call) {
  live card = call.card
  live decision = calls.deciding_on(call.standing)

  <li tabindex="-1">
    <div><a href="/critics/{@card.id}">{@card.name}</a><small>{@card.outlet}</small></div>
    <HolderOrTake card={@card}/>
    if @card.may_chase {
      <button
        class="small"
        aria-label="Ask {@card.name} again"
        on.click={await Server.invitations.reopen(@decision.seen)}
      >
        "Ask again"
      </button>
    }
  </li>
}
