// Where one critic has got to with each show.
import server/backend { Now }
import ../share/outlooks { Outlook }
import ./access
import ./state { Stage, State }
import ./valuation { Chance }

// `has_started` is about the performance that they have a seat for.
pub data Prospect {
  key show_id: Text,
  title: Text,
  stage: Stage,
  has_started: Bool,
  outlook: Outlook,
  chances: List<Chance>,
}

// The newest show comes first.
export query for_critic(db: State, now: Now, critic_id: Text) -> List<Prospect> {
  claim if succeeds and db.is_valid() {
    every it in result {
      valuation.is_right(it.outlook, db, critic_id, it.show_id, now)
    }
  }

  db.shows.all().reversed().keys().map(show_id => prospect(db, critic_id, show_id, now))
}

fn prospect(db: State, critic_id: Str, show_id: Str, now: Moment) -> Prospect {
  claim if succeeds and db.is_valid() {
    result.show_id == show_id and valuation.is_right(result.outlook, db, critic_id, show_id, now)
  }

  (run, diary) = (access.run(db, show_id), access.diary(db, critic_id, show_id))
  proof if db.is_valid() {
    valuation.outlook_is_right(db, run, diary, critic_id, show_id, now)
  }

  stage = db.stage_of(critic_id, show_id)
  Prospect {
    show_id,
    title: access.show(db, show_id).details.title,
    stage,
    has_started: stage.seat() is some(starts) and starts <= now,
    outlook: valuation.outlook(run, diary, now),
    chances: valuation.chances(run, diary, now),
  }
}
