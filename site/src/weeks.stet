// A calendar's grid, with a row for each week.
import time { Date }

const weekdays: List<Text> = ["Mon", "Tue", "Wed", "Thu", "Fri", "Sat", "Sun"]

// Draws each week that has one of `days` in it. `cell` draws what's in a day's square.
pub view Weeks(days: [Date], cell: view(Date), ...div) {
  <div class="weeks" ...>
    for weekday in weekdays {
      <small class="weekday" aria-hidden="true">{weekday}</small>
    }
    for day in whole_weeks(days) key day { cell(day) }
  </div>
}

// Monday to Sunday of each week that has one of `days` in it.
pub fn whole_weeks(days: [Date]) -> List<Date> {
  mondays = Set.of(days.map(day => day.monday())).into_list().sorted()
  mondays.flat_map(monday => monday.through(monday.plus_days(6) else monday))
}
