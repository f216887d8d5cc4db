// Every critic that the office knows, in a table.
import fields
import icons { Icon }
import time { Date }
import extra/data_table { DataTable }
import ../../src/account
import ../../src/critics { Card }
import ./critic_forms { NewCriticDialog }
import ./layout { Empty, Shell }
import ./wording

data Row { id: Text, name: Text, outlet: Text, days_to_publish: Int, dates: Text, holder: Text }

Row is fields.Fields

fn Row.new(card: Card, today: Date) -> Row {
  Card { id, name, outlet, days_to_publish, .. } = card
  dates = wording.coming_dates(card.free_days, today)
  Row { id, name, outlet, days_to_publish, dates, holder: card.holder?.name else "Nobody" }
}

view CriticsScreen() at "/critics" in Shell {
  live me = await Server.account.me()
  live cards = await Server.critics.list()
  live season = await Server.critics.season()
  var is_adding = false

  <title>"Critics"</title>
  <header>
    <h1>"Critics"</h1>
    if @me.is_publicist {
      <button class="primary" on.click={@is_adding = true}>
        <Icon name={icons.plus}/>
        "Add a critic"
      </button>
    }
  </header>
  if @cards.is_empty() {
    <Empty title="No critics yet">
      <p>"Each critic that the publicist adds goes on every show's call list."</p>
    </Empty>
  } else {
    <CriticTable rows={@cards.map(card => Row(card, @season.today))}/>
  }
  if @is_adding {
    <NewCriticDialog season={@season} on.close={@is_adding = false}/>
  }
}

view CriticTable(rows: List<Row>) {
  live columns = [
    data_table.column("name", "Name", cell_class: "card-top"),
    data_table.column("outlet", "Outlet", filter: true),
    data_table.column("days_to_publish", "Days to publish"),
    data_table.column("dates", "Can attend", sortable: false, cell_class: "wrap"),
    data_table.column("holder", "Held by", filter: true),
  ]
  live table = data_table.table(rows, row => row.id, @columns, default_sort: "name")

  <DataTable table={@table} label="Critics">
    view cell(row, field) {
      match field {
        "name" => <a class="row-link" href="/critics/{row.id}">{row.name}</a>
        else => "{@table.cell_text(row, field)}"
      }
    }
  </DataTable>
}
