// Where one critic has got to with each show.
import ../../share/edinburgh
import ../../share/outlooks { Outlook }
import ../../src/prospects { Prospect }

pub view CriticShows(prospects: [Prospect]) {
  <h2>"Shows"</h2>
  if prospects.is_empty() { <p class="muted">"There are no shows yet."</p> }
  <ul class="list prospects">
    for prospect in prospects {
      <li>
        <div>
          <a href={address(prospect)}>{prospect.title}</a><small>{summary(prospect)}</small>
        </div>
      </li>
    }
  </ul>
}

// The screen on which something can be done about it.
fn address(prospect: Prospect) -> Href {
  match prospect.stage {
    :booked(_) => "/shows/{prospect.show_id}/bookings"
    :reviewed(_, _) => "/shows/{prospect.show_id}/reviews"
    else => "/shows/{prospect.show_id}"
  }
}

pub fn summary(prospect: Prospect) -> Text {
  match prospect.stage {
    :booked(starts) => "Booked for {edinburgh.moment_text(starts)}"
    :reviewed(_, review) => "Reviewed on {edinburgh.day_text(review.published)}"
    :declined => "Said no"
    :bumped(starts) => "Still to be told that {edinburgh.moment_text(starts)} was canceled · {worth(prospect.outlook)}"
    :open | :missed(_) => worth(prospect.outlook)
  }
}

fn worth(outlook: Outlook) -> Text {
  match outlook {
    :chase(value, chase_until) => {
      "{value} left to sell · chase until {edinburgh.moment_text(chase_until)}"
    }
    :ask_for_dates => "Ask for dates"
    :give_up => "No longer worth chasing"
  }
}
