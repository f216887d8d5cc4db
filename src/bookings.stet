// The critics who are booked for a show, and haven't reviewed it yet.
import time { Date }
import server/backend { Now, User }
import ../share/edinburgh
import ./access
import ./critics { Card }
import ./invitations { Standing }
import ./state { State }
import ./timing
import ./valuation { Chance }

// `left` is what the review will have to sell, if it's as quick as usual. One that's overdue is
// counted as if it came out today. `chances` are where the booking could be moved to.
pub data Booking {
  card: Card,
  standing: Standing,
  starts: Moment,
  has_started: Bool,
  review_day: Date,
  is_overdue: Bool,
  left: Int,
  chances: List<Chance>,
}

// The earliest comes first.
export query for_show(user: User, db: State, now: Now, show_id: Text) -> List<Booking> {
  (run, today) = (access.run(db, show_id), edinburgh.day_of(now))
  var bookings = List<Booking>()
  for critic_id in db.critics.all().keys() {
    standing = invitations.standing(db, critic_id, show_id)
    :booked(starts) = standing.stage else continue
    diary = access.diary(db, critic_id, show_id)
    review_day =
      timing.review_day(access.performance(db, show_id, starts).day, diary.days_to_publish)
    bookings.push(Booking {
      card: critics.card(db, access.viewer(user), critic_id),
      standing,
      starts,
      has_started: starts <= now,
      review_day,
      is_overdue: review_day < today,
      left: run.left_after(max(review_day, today), 0),
      chances: valuation.chances(run, diary, now).filter(chance => chance.starts != starts),
    })
  }

  bookings.sorted_by(booking => booking.starts)
}
