// Phrases that several screens use.
import time { Date }
import zone
import ../../src/critics { Card }
import ../../src/shows { Overview }

pub fn billing(show: Overview) -> Text {
  run = show.dates.map(((first, last)) => "{short_date(first)} to {short_date(last)} {last.year}")
    else ""
  joined([show.details.venue, run, show.details.minutes.with_noun("minute", "minutes")])
}

pub fn performances(count: Int) -> Text { count.with_noun("performance", "performances") }

pub fn byline(card: Card) -> Text { joined([card.outlet, speed(card.days_to_publish)]) }

pub fn held_by(holder: Text?) -> Text { holder.map(name => "Held by {name}") else "Not taken" }

fn speed(days_to_publish: Int) -> Text {
  match days_to_publish {
    0 => "publishes the same day"
    1 => "publishes the next day"
    else => "publishes in {days_to_publish} days"
  }
}

pub fn coming_dates(days: [Date], today: Date) -> Text {
  coming = days.filter(day => day >= today)
  if coming.is_empty() { "No dates to come" } else { dates(coming) }
}

// Writes days that are in order as "9–11 Aug, 14 Aug".
fn dates(days: [Date]) -> Text {
  var spans = List<(Date, Date)>()
  for day in days {
    if spans.last() is some((_, end)) and end.month == day.month and end.plus_days(1) == day {
      spans[spans.size - 1].1 = day
    } else {
      spans.push((day, day))
    }
  }

  texts = spans.map(((start, end)) => {
    if start == end { short_date(end) } else { "{start.day}–{short_date(end)}" }
  })

  texts.join(", ")
}

// Such as "9 Aug".
pub fn short_date(day: Date) -> Text { zone.format("%-d %b", day.start_of_day()) }

// Puts a dot between the parts that aren't blank.
pub fn joined(parts: [Text]) -> Text { parts.filter(part => not part.is_blank()).join(" · ") }

test "a span of dates ends at a gap, and at the end of a month" {
  days = ["2027-07-31", "2027-08-01", "2027-08-02", "2027-08-04"].filter_map(it => Date.parse(it))
  expect dates(days) == "31 Jul, 1–2 Aug, 4 Aug"
}
