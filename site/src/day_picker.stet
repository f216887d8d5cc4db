// Ticks the days that a critic can attend, in the weeks that have performances.
import editing { Draft }
import time { Date }
import ../../share/edinburgh
import ../../src/critics { Season }
import ../../src/state { FreeDays }
import ./weeks { Weeks }
import ./wording

// `saved` are the days that the form began with, whose weeks are drawn too.
pub view DayPicker(edit days: Draft<FreeDays>, season: Season, saved: [Date] = []) {
  live offered = days_to_offer(season) + saved.filter(day => day >= season.today)

  // Days that have passed aren't drawn, so they're left as they are.
  fn choose(chosen: [Date]) {
    past = saved.filter(day => day < season.today)
    @days.set(FreeDays.of(past + chosen) else return)
  }

  <fieldset name="free_days" class="stack" style.--gap="0.5rem">
    <legend>"Dates they can attend"</legend>
    <Weeks days={@offered}>
      view cell(day) {
        if day < season.today {
          <span></span>
        } else {
          <label class="day-box" class.muted={not season.show_days.has(day)}>
            <input
              type="checkbox"
              value={day}
              checked={edit @days}
              aria-label={edinburgh.day_text(day)}
            />
            {wording.short_date(day)}
          </label>
        }
      }
    </Weeks>
    <div class="row">
      <button type="button" class="link" on.click={choose(every_day(@offered, season.today))}>
        "Every day"
      </button>
      <button type="button" class="link" on.click={choose([])}>"None"</button>
      if season.show_days.is_empty() {
        <small class="muted">"Later weeks appear once they have performances."</small>
      } else {
        <small class="muted end">"Dashed days have no performances."</small>
      }
    </div>
  </fieldset>
}

fn days_to_offer(season: Season) -> List<Date> {
  if not season.show_days.is_empty() { return season.show_days }
  season.today.through(season.today.plus_days(27) else season.today)
}

// All that are drawn, including days off, since a performance may be added on one.
fn every_day(offered: [Date], today: Date) -> List<Date> {
  weeks.whole_weeks(offered).filter(day => day >= today)
}
