// Every date and time in the app is Edinburgh's, wherever the server or the reader is.
import time { Date, TimeOfDay }
import tzdata
import zone

const local: zone.Zone = tzdata.load("Europe/London") else panic("tzdata has this zone")

pub fn day_of(moment: Moment) -> Date { local.to_local(moment).date }

// A time that the clocks skip is moved on an hour, and one that they repeat is taken at its first.
pub fn moment_at(day: Date, of_day: TimeOfDay) -> Moment {
  match local.to_moment(zone.LocalTime { date: day, time: of_day }) {
    :unique(moment) | :ambiguous(moment, _) | :skipped(_, moment) => moment
  }
}

// Such as "Mon 9 Aug".
pub fn day_text(day: Date) -> Text { zone.format("%a %-d %b", day.start_of_day()) }

// Such as "19:30".
pub fn time_text(moment: Moment) -> Text { local.format("%H:%M", moment) }

// Such as "Mon 9 Aug, 19:30".
pub fn moment_text(moment: Moment) -> Text { local.format("%a %-d %b, %H:%M", moment) }

test "half past midnight in August is on Edinburgh's day, and not on UTC's" {
  moment = time.parse("2027-08-09T23:30:00Z") else never
  day = Date.of(2027, 8, 10) else never
  expect day_of(moment) == day and moment_text(moment) == "Tue 10 Aug, 00:30"
  expect moment_at(day, TimeOfDay.of(0, 30, 0) else never) == moment
}
