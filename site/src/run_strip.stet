// Draws the rest of a run as a square for each performance, colored by what a review would do for
// it.
import ../../share/edinburgh
import ../../src/call_list { Call, Coming }
import ../../src/valuation { Chance }

table Mark | meaning: Str {
  before   | "Too soon for them"
  visit    | "Their earliest visit"
  waiting  | "Review not out yet"
  to_sell  | "Left to sell"
  canceled | "Canceled"
}

fn mark_for(performance: Coming, chances: [Chance]) -> Mark {
  if performance.is_canceled { return :canceled }
  first = chances.first() else return :before
  if performance.starts < first.starts { return :before }
  if performance.starts == first.starts { return :visit }
  if performance.day > first.review_day { :to_sell } else { :waiting }
}

// The words beside it say the same, so a screen reader skips it.
pub view RunStrip(coming: [Coming], call: Call) {
  <div class="strip" aria-hidden="true">
    for performance in coming {
      mark = mark_for(performance, call.chances)
      <span
        class="square mark-{mark.name}"
        class.free={call.chances.any(it => it.starts == performance.starts)}
        class.last-call={call.outlook.chase_until() == performance.starts}
        data-tip="{edinburgh.moment_text(performance.starts)}: {mark.meaning}"
      >
        "{performance.day.day}"
      </span>
    }
  </div>
}

pub view StripKey() {
  <div class="key" aria-hidden="true">
    for mark in Mark.all if mark != :before key mark {
      <span><i class="square mark-{mark.name}"></i>{mark.meaning}</span>
    }
    <span><i class="dot"></i>"Can attend"</span>
    <span><i class="flag"></i>"Last call"</span>
  </div>
}
