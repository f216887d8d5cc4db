// A critic's ring-back time, and the dialog that sets it.
import calls
import fields
import time { Date, TimeOfDay }
import extra/data_table
import widgets/dialog
import widgets/toasts
import ../../share/edinburgh
import ../../src/critics { Card }
import ../../src/ring_backs { Cost }
import ./layout { Field, FormButtons }

pub view RingBackBadge(card: Card, is_due: Bool = false) {
  if card.ring_back is some(at) {
    <span class="badge ring-back" class.warning={is_due}>
      "Ring back {edinburgh.moment_text(at)}"
    </span>
  }
}

pub view RingBackDialog(card: Card, on.close) {
  // These are two fields, since one for both would be read in the device's time zone.
  var day: Date? = card.ring_back.map(at => edinburgh.day_of(at))
  var of_day: TimeOfDay? = card.ring_back.map(at => edinburgh.time_of(at))
  live chosen = moment_at(@day, @of_day)
  live costs = Server.ring_backs.costs(card.id, @chosen)
  live shown = calls.keep_previous(@costs)
  live decision = calls.deciding_on(card.ring_back)

  <dialog.Dialog aria-label="Ring back" class="roomy" on.close={on.close()}>
    <h2>"When should {card.name} be rung back?"</h2>
    <form
      on.submit={
        at = @chosen else return
        await Server.ring_backs.set(card.id, @decision.seen, at)
        toasts.show("Ring {card.name} back on {edinburgh.moment_text(at)}.", kind: :success)
        await on.close()
      }
    >
      if card.ring_back is some(at) {
        <p class="muted">"It's set for {edinburgh.moment_text(at)}."</p>
      }
      <div class="fields">
        <Field label="Day" type="date" value={edit @day} required autofocus/>
        <Field label="Time" type="time" value={edit @of_day} required/>
      </div>
      if @shown.value is some(known) { <Costs costs={known} is_current={@costs is not none}/> }
      <FormButtons submit="Save" on.cancel={on.close()}>
        if card.ring_back is not none {
          <button
            type="button"
            class="ghost delete"
            on.click={
              await Server.ring_backs.clear(card.id, @decision.seen)
              await on.close()
            }
          >
            "Clear"
          </button>
        }
      </FormButtons>
    </form>
  </dialog.Dialog>
}

fn moment_at(day: Date?, of_day: TimeOfDay?) -> Moment? { edinburgh.moment_at(try day, try of_day) }

data CostRow { id: Text, title: Text, chase_until: Moment, now: Int, then: Int? }

CostRow is fields.Fields

// While another time is being worked out, the table stays, but without the last one's values.
view Costs(costs: [Cost], is_current: Bool) {
  live rows = costs.map(it => CostRow {
    id: it.show_id,
    title: it.title,
    chase_until: it.chase_until,
    now: it.value,
    then: if is_current { it.value_then } else { none },
  })

  live columns = [
    data_table.column("title", "Left to sell", sortable: false, cell_class: "wrap"),
    data_table.column("now", "Now", sortable: false, width: 64, numeric: true),
    data_table.column("then", "Then", sortable: false, width: 64, numeric: true),
  ]
  live table = data_table.table(@rows, row => row.id, @columns, is_paged: false)

  if costs.is_empty() {
    <p class="muted">"They have no invitations that would lose by waiting."</p>
  } else {
    <data_table.Table
      table={@table}
      label="What waiting costs"
      cards={false}
      class="costs"
      style.max-height="45dvh"
    >
      view cell(row, field) {
        match (field, row.then) {
          ("title", _) => {
            <strong>{row.title}</strong>
            <small class="muted until">
              "Chase until {edinburgh.moment_text(row.chase_until)}"
            </small>
          }
          ("now", _) => <span class="figure">"{row.now}"</span>
          (_, some(then)) => <span class="figure" class.danger={then < row.now}>"{then}"</span>
          (_, none) => <span class="figure">"–"</span>
        }
      }
    </data_table.Table>
  }
}
