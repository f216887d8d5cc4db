// A show's call list, which ranks the critics who are still to be booked.
import time { Date }
import unicode
import server/backend { Now, User }
import ./access
import ./access { Caller }
import ./critics { Card }
import ./history { Line }
import ./invitations { Standing }
import ./state { Stage, State }
import ./timing { Diary, Run }

// A performance that a critic can attend, and what would be left to sell once their review was out.
pub data Chance { key starts: Moment, review_day: Date, left: Int }

// What a critic is worth to a show. `chances` are in order, and the value is that of the first.
pub data Outlook { value: Int, last_call: Moment?, chances: List<Chance> }

pub data Call { card: Card, standing: Standing, outlook: Outlook, latest_note: Line? }

// A performance that hasn't started.
pub data Coming { key starts: Moment, day: Date, is_canceled: Bool }

pub data CallList { coming: List<Coming>, calls: List<Call>, declined: List<Call> }

// Where a critic has got to with one show, and what they'd be worth to it.
pub data Prospect { key show_id: Text, title: Text, stage: Stage, outlook: Outlook }

// The newest show comes first.
export query for_critic(db: State, now: Now, critic_id: Text) -> List<Prospect> {
  db.shows.all().reversed().keys().map(show_id => Prospect {
    show_id,
    title: access.show(db, show_id).details.title,
    stage: db.stage_of(critic_id, show_id),
    outlook: outlook(access.run(db, show_id), access.diary(db, critic_id, show_id), now),
  })
}

export query for_show(user: User, db: State, now: Now, show_id: Text) -> CallList {
  of_show(db, access.viewer(user), now, show_id)
}

pub fn of_show(db: State, caller: Caller, now: Moment, show_id: Str) -> CallList {
  run = access.run(db, show_id)
  everyone = db.critics.all().keys().map(critic_id => Call {
    card: critics.card(db, caller, critic_id),
    standing: invitations.standing(db, critic_id, show_id),
    outlook: outlook(run, access.diary(db, critic_id, show_id), now),
    latest_note: history.latest_note(db, critic_id),
  })

  CallList {
    coming: coming(run, now),
    calls: ranked(everyone.filter(call => call.standing.stage.is_on_call_list())),
    declined: everyone.filter(call => call.standing.stage is :declined),
  }
}

pub fn outlook(run: Run, diary: Diary, now: Moment) -> Outlook {
  open = run.performances.filter(performance => run.can_attend(diary, performance, now))
  chances = open.map(performance => Chance {
    starts: performance.starts,
    review_day: timing.review_day(performance.day, diary.days_to_publish),
    left: run.left_after(performance.day, diary.days_to_publish),
  })

  Outlook { value: run.value(diary, now), last_call: run.last_call(diary, now), chances }
}

fn coming(run: Run, now: Moment) -> List<Coming> {
  run.performances
    .filter(it => it.starts > now)
    .map(it => Coming { starts: it.starts, day: it.day, is_canceled: it.is_canceled })
}

// Of two critics who are worth the same, the one who runs out of time sooner comes first.
fn ranked(calls: [Call]) -> List<Call> {
  claim is_permutation(result, calls)
  claim every i in 1..result.size { result[i - 1].outlook.value >= result[i].outlook.value }

  calls.sorted_by(call => {
    (-call.outlook.value, call.outlook.last_call else Moment.epoch(), unicode.lower(call.card.name))
  })
}
