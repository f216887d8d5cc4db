// Every date and time in the app is Edinburgh's, wherever the server or the reader is.
import time { Date, TimeOfDay }
import tzdata
import zone

const local: zone.Zone = tzdata.load("Europe/London") else panic("tzdata has this zone")

pub fn day_of(moment: Moment) -> Date { local.to_local(moment).date }

pub fn time_of(moment: Moment) -> TimeOfDay { local.to_local(moment).time }

// A time that the clocks skip is moved on an hour, and one that they repeat is taken at its first.
pub fn moment_at(day: Date, of_day: TimeOfDay) -> Moment {
  match local.to_moment(zone.LocalTime { date: day, time: of_day }) {
    :unique(moment) | :ambiguous(moment, _) | :skipped(_, moment) => moment
  }
}

// When the clock next reads the same, that many days later.
pub fn days_after(moment: Moment, days: Int) -> Moment {
  day = day_of(moment).plus_days(days) else panic("that's long before the year 9999")
  moment_at(day, time_of(moment))
}

// Such as "Mon 9 Aug".
pub fn day_text(day: Date) -> Text { zone.format("%a %-d %b", day.start_of_day()) }

// Such as "19:30".
pub fn time_text(moment: Moment) -> Text { local.format("%H:%M", moment) }

// Such as "Mon 9 Aug, 19:30".
pub fn moment_text(moment: Moment) -> Text { local.format("%a %-d %b, %H:%M", moment) }

test "half past midnight in August is on Edinburgh's day, and not on UTC's" {
  moment = time.parse("2027-08-09T23:30:00Z") else never
  day = Date.of(2027, 8, 10) else never
  expect day_of(moment) == day and moment_text(moment) == "Tue 10 Aug, 00:30"
  expect moment_at(day, TimeOfDay.of(0, 30, 0) else never) == moment
}

test "30 days are an hour longer if the clocks go back in them" {
  (day, length) = each(("2027-08-10", 720h), ("2027-10-10", 721h))
  noon = time.parse("{day}T11:00:00Z") else never
  expect days_after(noon, 30) == noon + length
}
