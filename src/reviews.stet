// A show's published reviews.
import calls { Edit, Seen }
import time { Date }
import server/backend { Now, Tx, User }
import ../share/edinburgh
import ./access
import ./critics { Card }
import ./invitations { Standing }
import ./roles
import ./state { Performance, Review, Stage, State }

// `left` is how many performances there are after the day that it was published.
// `returns_to_booking` says whether removing it would give the critic their booking back.
pub data Cutting {
  card: Card,
  standing: Standing,
  starts: Moment,
  review: Review,
  left: Int,
  returns_to_booking: Bool,
}

// What a review can be of: the performances that have started and weren't canceled.
pub data Played { today: Date, starts: List<Moment> }

// What has to be done before a critic's review of this performance can be recorded.
pub data FirstStep { starts: Moment, text: Text }

// The newest comes first.
export query for_show(user: User, db: State, show_id: Text) -> List<Cutting> {
  run = access.run(db, show_id)
  cuttings = db.critics.all().keys().filter_map(critic_id => {
    standing = invitations.standing(db, critic_id, show_id)
    :reviewed(starts, review) = standing.stage else return none
    some(Cutting {
      card: critics.card(db, access.viewer(user), critic_id),
      standing,
      starts,
      review,
      left: run.left_after(review.published, 0),
      returns_to_booking: returns_to_booking(db, critic_id, show_id),
    })
  })

  cuttings.sorted_by(cutting => -cutting.review.published.day_number())
}

export query played(db: State, now: Now, show_id: Text) -> Played {
  past = access.performances(db, show_id).filter(it => it.starts <= now and not it.is_canceled)
  Played { today: edinburgh.day_of(now), starts: past.map(performance => performance.starts) }
}

// Has each played performance whose review would be refused, so the page can say so at once.
export query first_steps(db: State, now: Now, critic_id: Text, show_id: Text) -> List<FirstStep> {
  (name, stage) = (access.critic(db, critic_id).name, db.stage_of(critic_id, show_id))
  played(db, now, show_id).starts.filter_map(starts => {
    first_step(name, stage, starts, now).map(text => FirstStep { starts, text })
  })
}

// This needs no booking, since some critics come unannounced.
export mutation record(
  edit db: State,
  edit tx: Tx,
  seen: Seen<Standing>,
  starts: Moment,
  review: Review,
) {
  // A review goes through just when it should, so a server that refused them all would break this.
  claim if (old db).is_valid() {
    succeeds == may_record(old db, old tx, seen.value, starts, review)
  }

  claim if succeeds {
    db.stage_of(seen.value.critic_id, seen.value.show_id) == Stage.reviewed(starts, review)
  }

  // Nobody loses a booking by it, in this show or any other.
  claim every key: (Text, Text) {
    db.stages.row(key)?.booked_for() == (old db).stages.row(key)?.booked_for()
  }

  critic = invitations.critic_as_seen(db, tx, seen)
  invitations.check_not_reviewed(critic, seen.value.stage)
  check_dates(access.performance(db, seen.value.show_id, starts), review, tx.now)
  if first_step(critic.name, seen.value.stage, starts, tx.now) is some(step) {
    fail calls.invalid(step)
  }

  invitations.move_to(edit db, edit tx, seen.value, :reviewed(starts, review))
}

spec fn may_record(db: State, tx: Tx, seen: Standing, starts: Moment, review: Review) -> Bool {
  Standing { critic_id, show_id, stage } = seen
  loses_nothing = match stage {
    :open | :declined | :missed(_) => true
    :booked(seat) => seat == starts
    :bumped(_) | :reviewed(_, _) => false
  }

  db.critics.row(critic_id) is not none
    and (roles.is_publicist(tx.role) or db.holder_of(critic_id) == tx.user_id)
    and stage == db.stage_of(critic_id, show_id)
    and loses_nothing
    and db.performances.row((show_id, starts))?.is_canceled == false
    and starts <= tx.now
    and edinburgh.day_of(starts) <= review.published <= edinburgh.day_of(tx.now)
}

// A review takes the place of its critic's stage. If that would lose something that the office
// still needs, this says what has to be done first.
fn first_step(name: Str, stage: Stage, starts: Moment, now: Moment) -> Text? {
  match stage {
    :booked(seat) if seat != starts => {
      when = edinburgh.moment_text(seat)
      if seat > now {
        "{name} has a booking for {when}. To record a review of another performance, call it off first."
      } else {
        "{name} was booked for {when}. If they saw another performance instead, record the missed visit first."
      }
    }
    :bumped(canceled) => {
      when = edinburgh.moment_text(canceled)
      "{name} is still to be told that {when} was canceled. Record first that they know."
    }
    :open | :declined | :booked(_) | :missed(_) | :reviewed(_, _) => none
  }
}

export mutation update(
  edit db: State,
  edit tx: Tx,
  critic_id: Text,
  show_id: Text,
  change: Edit<Review>,
) -> Review {
  _ = access.critic_to_chase(db, access.actor(tx), critic_id)
  standing = invitations.standing(db, critic_id, show_id)
  :reviewed(starts, saved) = standing.stage else fail calls.not_found(no_review)
  review = change.over(saved)
  check_dates(access.performance(db, show_id, starts), review, tx.now)
  invitations.move_to(edit db, edit tx, standing, :reviewed(starts, review))
  review
}

// For one that was recorded by mistake. The critic goes back to their booking, if they had one.
export mutation remove(edit db: State, edit tx: Tx, seen: Seen<Standing>) {
  _ = invitations.critic_as_seen(db, tx, seen)
  Standing { critic_id, show_id, stage } = seen.value
  :reviewed(starts, _) = stage else fail calls.not_found(no_review)
  next: Stage = if returns_to_booking(db, critic_id, show_id) { :booked(starts) } else { :open }
  invitations.move_to(edit db, edit tx, seen.value, next)
}

// A review frees its critic's time, so they may have been booked for another show since.
fn returns_to_booking(db: State, critic_id: Str, show_id: Str) -> Bool {
  starts = db.stages.get((critic_id, show_id))?.booked_for() else return false
  not access.diary(db, critic_id, show_id).is_busy(starts, access.show(db, show_id).length())
}

const no_review = "That review has been removed."

fn check_dates(performance: Performance, review: Review, now: Moment) {
  if performance.is_canceled { fail calls.invalid("That performance was canceled.") }
  if performance.starts > now { fail calls.invalid("That performance hasn't started yet.") }
  if review.published < performance.day {
    fail calls.invalid("That's before the performance that they saw.", field: "published")
  }

  if review.published > edinburgh.day_of(now) {
    fail calls.invalid("That's in the future. Record it once it's out.", field: "published")
  }
}
