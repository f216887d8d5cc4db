// Phrases that several screens use.
import ../../src/state { ShowDetails }

pub fn billing(show: ShowDetails) -> Text {
  joined([show.venue, show.minutes.with_noun("minute", "minutes")])
}

pub fn performances(count: Int) -> Text { count.with_noun("performance", "performances") }

// Puts a dot between the parts that aren't blank.
pub fn joined(parts: [Text]) -> Text { parts.filter(part => not part.is_blank()).join(" · ") }
