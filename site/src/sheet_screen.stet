// The sheet of calls, which has one person's critics for all the shows.
import icons { Icon }
import router
import widgets/menus
import ../../src/agenda { Heading }
import ../../src/call_sheet { SheetRow }
import ../../src/critics { Card, Season }
import ./layout { Empty, Shell }
import ./sheet_buttons { Errand }
import ./sheet_dialogs { SheetDialog }
import ./sheet_row { CriticRow }

view SheetLayout(children: view()) in Shell {
  live colleagues = await Server.call_sheet.colleagues()
  live whose = Text(router.segments().get(1) else "")
  live colleague = @colleagues.first_where(it => it.id == @whose)?.name

  <title>"Calls"</title>
  <header>
    <h1>"Calls"</h1>
    <nav class="row sheets" aria-label="Whose calls">
      <a class="button" href="/calls" aria-current={if @whose == "" { "page" }}>
        "Mine"
      </a>
      <a class="button" href="/calls/not-taken" aria-current={if @whose == "not-taken" { "page" }}>
        "Not taken"
      </a>
      if not @colleagues.is_empty() {
        <menus.Menu aria-current={if @colleague is not none { "page" }}>
          view label() {
            <span class="colleague">{@colleague else "A colleague's"}</span>
            <Icon name={icons.chevron_down}/>
          }
          for it in @colleagues {
            <menus.MenuLink href="/calls/{it.id}">{it.name}</menus.MenuLink>
          }
        </menus.Menu>
      }
    </nav>
  </header>
  children()
}

view MySheet() at "/calls" in SheetLayout {
  live rows = await Server.call_sheet.rows(:mine)
  live season = await Server.critics.season()

  <Sheet
    rows={@rows}
    season={@season}
    if_empty="Critics whom you take are listed here when they need a call."
  />
}

view UntakenSheet() at "/calls/not-taken" in SheetLayout {
  live rows = await Server.call_sheet.rows(:untaken)
  live season = await Server.critics.season()

  <Sheet rows={@rows} season={@season} if_empty="Everyone who needs a call has been taken."/>
}

view ColleagueSheet(id: Text) at "/calls/{id}" in SheetLayout {
  live rows = await Server.call_sheet.rows(:colleague(id))
  live season = await Server.critics.season()

  <Sheet rows={@rows} season={@season} if_empty="They hold nobody who needs a call."/>
}

table title_of(heading: Heading?) -> Str {
  :to_tell        => "To tell"
  :ring_back_now  => "Ring back now"
  :to_invite      => "To invite"
  :review_overdue => "Review overdue"
  :ask_for_dates  => "Ask for dates"
  :later          => "Later"
  none            => "No call needed"
}

// The rows are in one list, so that a critic who moves to another heading keeps the focus. Only
// those near the window are drawn, since 400 would take a second.
view Sheet(rows: [SheetRow], season: Season, if_empty: Str) {
  var asking: (Card, Errand)? = none

  if rows.is_empty() { <Empty title="Nobody to call"><p>{if_empty}</p></Empty> }
  <ol class="sheet" aria-label="Calls">
    for i, row in rows key row.card.id row_height 200 {
      <li tabindex="-1">
        if i == 0 or rows[i - 1].heading != row.heading {
          <h2 class="divider" class.first={i == 0}>{title_of(row.heading)}</h2>
        }
        <CriticRow row={row} today={season.today} on.ask={@asking = (row.card, value)}/>
      </li>
    }
  </ol>
  if @asking is some((card, errand)) {
    <SheetDialog
      shown={card}
      errand={errand}
      season={season}
      on.ask={@asking = (card, value)}
      on.close={@asking = none}
    />
  }
}
