// A calendar's grid, with a row for each week.
import time { Date }

const weekdays: List<Text> = ["Mon", "Tue", "Wed", "Thu", "Fri", "Sat", "Sun"]

// Draws each week that has one of `days` in it. `cell` draws what's in a day's square.
pub view Weeks(days: [Date], cell: view(Date), ...div) {
  live mondays = Set.of(days.map(day => day.monday())).into_list().sorted()

  <div class="weeks" ...>
    for weekday in weekdays {
      <small class="weekday" aria-hidden="true">{weekday}</small>
    }
    for monday in @mondays key monday {
      for day in monday.through(monday.plus_days(6) else monday) key day { cell(day) }
    }
  </div>
}
