// The dialog that adds a run of performances at once.
import time { Date }
import widgets/dialog
import widgets/toasts
import ../../share/edinburgh
import ../../src/performances
import ./layout { Field, FormButtons }
import ./weeks { Weeks }
import ./wording

const longest_run_in_days = 100

pub view NewPerformancesDialog(show_id: Str, on.close) {
  var first: Date? = none
  var last: Date? = none
  live days = days_of_run(@first, @last)

  // A day's box comes and goes as the dates are typed, so it can't be what remembers this.
  var days_off = Set<Date>()
  live days_on = @days.filter(day => not @days_off.has(day))

  <dialog.Dialog aria-label="New performances" class="roomy" on.close={on.close()}>
    <h2>"New performances"</h2>
    // allow(unchecked-edit): This form only adds performances.
    <form
      on.submit={
        added = await Server.performances.add(show_id, @days_on, form)
        toasts.show("Added {wording.performances(added)}.", kind: :success)
        await on.close()
      }
    >
      <div class="fields">
        <Field label="First day" type="date" value={edit @first} required autofocus/>
        <Field label="Last day" type="date" value={edit @last}/>
        <Field label="Starts at" name="start_time" type="time" required/>
      </div>
      if not @days.is_empty() {
        <DaysOn days={@days} days_off={edit @days_off}/>
      } else if @first is not none {
        <p class="alert warning">
          "The last day has to be on or after the first, and within {longest_run_in_days} days of it."
        </p>
      }
      <FormButtons submit="Add to the run" on.cancel={on.close()}/>
    </form>
  </dialog.Dialog>
}

view DaysOn(days: [Date], edit days_off: Set<Date>) {
  <fieldset>
    <legend>"Untick any days off"</legend>
    <Weeks days={days}>
      view cell(day) {
        if days.has(day) {
          <label class="day-box">
            <input
              type="checkbox"
              checked={not @days_off.has(day)}
              on.change={_ = if checked { @days_off.swap_remove(day) } else { @days_off.add(day) }}
              aria-label={edinburgh.day_text(day)}
            />
            {wording.short_date(day)}
          </label>
        } else {
          <span></span>
        }
      }
    </Weeks>
  </fieldset>
}

fn days_of_run(first: Date?, last: Date?) -> List<Date> {
  start = first else return []
  end = last else start
  if time.days_between(start, end) > longest_run_in_days { [] } else { start.through(end) }
}
