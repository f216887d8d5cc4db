// The screen called "Calls". It's a sheet of one person's critics for all the shows, or else the
// search that takes its place.
import calls
import icons { Icon }
import router
import unicode
import widgets/menus
import ../../src/account
import ../../src/call_sheet { SheetRow }
import ../../src/critics { Card, Season }
import ./errands { Errand }
import ./layout { Empty, Shell }
import ./sheet_dialogs { SheetDialog }
import ./sheet_row { CriticRow, Place, title_of }

view SheetLayout(children: view()) in Shell {
  live colleagues = await Server.call_sheet.colleagues()
  live me = await Server.account.me()
  live season = await Server.critics.season()
  live whose = Text(router.segments().get(1) else "")
  live colleague = @colleagues.first_where(it => it.id == @whose)?.name

  // This may be someone's number, so it's kept out of the address and off the device.
  var typed = ""
  live wanted = Text(unicode.trim(@typed))

  <title>"Calls"</title>
  <header>
    <h1>"Calls"</h1>
    <nav class="row sheets" aria-label="Whose calls">
      <a class="button" href="/calls" aria-current={if @whose == "" { "page" }}>
        "Mine"
      </a>
      <a class="button" href="/calls/not-taken" aria-current={if @whose == "not-taken" { "page" }}>
        "Not taken"
      </a>
      if not @colleagues.is_empty() {
        <menus.Menu aria-current={if @colleague is not none { "page" }}>
          view label() {
            <span class="colleague">{@colleague else "A colleague's"}</span>
            <Icon name={icons.chevron_down}/>
          }
          for it in @colleagues {
            <menus.MenuLink href="/calls/{it.id}">{it.name}</menus.MenuLink>
          }
        </menus.Menu>
      }
    </nav>
  </header>

  // The key lets Back bring the text back.
  <form role="search" key={1} on.submit={}>
    <label class="find">
      "Find a critic"
      <input
        type="search"
        placeholder="Name, outlet, phone or email"
        autocomplete="off"
        spellcheck="false"
        data-never-store=""
        value={edit @typed}
      />
    </label>
  </form>
  if @wanted.is_empty() {
    children()
  } else {
    <Found typed={@wanted} season={@season} is_publicist={@me.is_publicist}/>
  }
}

view MySheet() at "/calls" in SheetLayout {
  live rows = await Server.call_sheet.rows(:mine)
  live season = await Server.critics.season()

  <Sheet
    rows={@rows}
    season={@season}
    if_empty="Critics whom you take are listed here when they need a call."
  />
}

view UntakenSheet() at "/calls/not-taken" in SheetLayout {
  live rows = await Server.call_sheet.rows(:untaken)
  live season = await Server.critics.season()

  <Sheet rows={@rows} season={@season} if_empty="Everyone who needs a call has been taken."/>
}

view ColleagueSheet(id: Text) at "/calls/{id}" in SheetLayout {
  live rows = await Server.call_sheet.rows(:colleague(id))
  live season = await Server.critics.season()

  <Sheet rows={@rows} season={@season} if_empty="They hold nobody who needs a call."/>
}

// The rows are in one list, so that a critic who moves to another heading keeps the focus. Only
// those near the window are drawn, since 400 would take a second.
view Sheet(rows: [SheetRow], season: Season, if_empty: Str) {
  var open: (Card, Errand)? = none

  if rows.is_empty() { <Empty title="Nobody to call"><p>{if_empty}</p></Empty> }
  <ol class="sheet" aria-label="Calls">
    for i, row in rows key row.card.id row_height 200 {
      <li tabindex="-1">
        if i == 0 or rows[i - 1].heading != row.heading {
          <h2 class="divider" class.first={i == 0}>{title_of(row.heading)}</h2>
        }
        <CriticRow row={row} today={season.today} on.ask={@open = (row.card, value)}/>
      </li>
    }
  </ol>
  <SheetDialog open={edit @open} season={season}/>
}

// The last text's results stay, dimmed, until this one's come.
view Found(typed: Text, season: Season, is_publicist: Bool) {
  live latest = Server.call_sheet.find(typed)
  live shown = calls.keep_previous(@latest)
  live rows = if @latest is none and @latest.failure is not none { none } else { @shown.value }

  <div class="found" class.stale={@shown.is_stale and @rows is not none}>
    <div role="status">
      match (@rows, @latest.failure) {
        (some([]), _) => <Empty title="No critics found"/>
        (some(found), _) => <h2 class="divider first">
          "{found.size.with_noun("critic", "critics")} found"
        </h2>
        (none, some(error)) => <p class="alert danger">{error.message}</p>
        (none, none) => <p class="muted">"Searching…"</p>
      }
    </div>
    <FoundRows rows={@rows else []} season={season}/>
    if not is_publicist {
      <small class="muted">
        "A number or an address finds only the critics whom you hold. Look for anyone else by name or outlet."
      </small>
    }
  </div>
}

// These aren't under headings, so each says where it's from.
view FoundRows(rows: [SheetRow], season: Season) {
  var open: (Card, Errand)? = none

  <ol class="sheet" aria-label="Critics found">
    for row in rows key row.card.id row_height 200 {
      <li tabindex="-1">
        <CriticRow row={row} today={season.today} on.ask={@open = (row.card, value)}>
          <Place row={row}/>
        </CriticRow>
      </li>
    }
  </ol>
  <SheetDialog open={edit @open} season={season}/>
}
