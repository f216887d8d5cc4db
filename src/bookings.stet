// The critics who are booked for a show, and haven't reviewed it yet.
import server/backend { Now, User }
import ../share/edinburgh
import ./access
import ./critics { Card }
import ./invitations { Standing }
import ./state { State }
import ./valuation { Chance, Forecast }

// `chances` are where the booking could be moved to.
pub data Booking {
  card: Card,
  standing: Standing,
  starts: Moment,
  has_started: Bool,
  forecast: Forecast,
  chances: List<Chance>,
}

// The earliest comes first.
export query for_show(user: User, db: State, now: Now, show_id: Text) -> List<Booking> {
  (run, today) = (access.run(db, show_id), edinburgh.day_of(now))
  var bookings = List<Booking>()
  for critic_id in db.critics.all().keys() {
    standing = invitations.standing(db, critic_id, show_id)
    :booked(starts) = standing.stage else continue
    diary = access.diary(db, critic_id, show_id)
    seen = access.performance(db, show_id, starts).day
    bookings.push(Booking {
      card: critics.card(db, access.viewer(user), critic_id),
      standing,
      starts,
      has_started: starts <= now,
      forecast: valuation.forecast(run, seen, diary.days_to_publish, today),
      chances: valuation.chances(run, diary, now).filter(chance => chance.starts != starts),
    })
  }

  bookings.sorted_by(booking => booking.starts)
}
