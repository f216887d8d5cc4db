import calls { Edit }
import tasks
import server/scenarios { kill, start }
import ./critics
import ./helpers {
  Office, TestShow, august, august_at, clock, critic_details, evening, in_office, set_clock,
}
import ./performances
import ./shows
import ./state { RunningTime, ShowDetails }

with scenarios

test "canceling a performance puts just its critics back on the list, at what they're now worth" {
  in_office(office => {
    (lyn, abe) = (office.anns_critic("Lyn", [10, 13]), office.add_critic("Abe", [10]))
    cal = office.add_critic("Cal", [11])
    for (id, day) in [(copy lyn, 10), (abe, 10), (cal, 11)] { office.hamlet.book(id, day) }
    expect office.hamlet.call_list().is_empty()

    office.hamlet.cancel(10)
    expect office.hamlet.call_list() == ["Lyn 2", "Abe 0"]
      and office.card(lyn).holder?.name == "Ann"
    office.pat.send(Server.performances.reinstate(Seen.of(office.hamlet.listing(10))))
    expect office.hamlet.call_list() == ["Abe 5", "Lyn 5"]
      and office.hamlet.listing(10).guests.is_empty()
  })
}

test "a performance that's only recorded as canceled the next morning still frees its critics" {
  in_office(office => {
    office.hamlet.book(office.add_critic("Lyn", [9, 12]), 9)
    set_clock(august_at(10, 10))
    office.hamlet.cancel(9)
    expect office.hamlet.call_list() == ["Lyn 3"]
  })
}

test "a booking that can't be kept is refused, with the reason" {
  in_office(office => {
    lyn = office.anns_critic("Lyn", [8, 11, 16])
    office.hamlet.cancel(11)
    (day, message) = each(
      (8, "The performance on Sun 8 Aug, 19:30 has already started."),
      (11, "The performance on Wed 11 Aug, 19:30 has been canceled."),
      (12, "Thu 12 Aug, 19:30 isn't on one of Lyn's dates."),
      (16, "That performance has been deleted."),
    )
    expect office.hamlet.book(lyn, day) fails e and e.message == message
  })
}

test "an assistant can't record anything about a critic whom they don't hold" {
  in_office(office => {
    (lyn, abe) = (office.anns_critic("Lyn", [10]), office.add_critic("Abe", [10]))
    (seen, message) = each(
      (office.hamlet.seen(lyn), "Ann holds Lyn."),
      (office.hamlet.seen(abe), "Take Abe first."),
    )
    call = each(
      Server.invitations.book(seen, evening(10)),
      Server.invitations.decline(seen),
      Server.invitations.reopen(seen),
    )
    expect office.bo.send(call) fails e and e.kind is :forbidden and e.message == message
  })
}

test "a critic who is booked for one show can't attend another at the same time" {
  in_office(office => {
    lyn = office.add_critic("Lyn", [10, 11])
    office.add_show("Lear", [10], clock(18, 0), minutes: 120).book(lyn, 10)

    expect office.hamlet.call_list() == ["Lyn 4"]
    expect office.hamlet.book(lyn, 10) fails e and e.message.contains("booked for another show")
  })
}

// Lyn is booked for Lear at 18:00 on the 10th, which lasts an hour, and for Hamlet at 19:30.
fn book_twice(office: Office) -> (Text, TestShow) {
  (lyn, lear) = (office.add_critic("Lyn", [10]), office.add_show("Lear", [10], clock(18, 0)))
  lear.book(lyn, 10)
  office.hamlet.book(lyn, 10)
  (lyn, lear)
}

fn set_minutes(show: TestShow, minutes: RunningTime) {
  details = show.publicist.send(Server.shows.one(show.id)).details
  change = Edit.of(details, ShowDetails { ..details, minutes })
  saved = show.publicist.send(Server.shows.update(show.id, change))
  expect saved.minutes == minutes
}

test "a show isn't lengthened into a critic's next booking, until that has been moved" {
  in_office(office => {
    (lyn, lear) = book_twice(office)
    set_minutes(office.hamlet, 600)
    set_minutes(lear, 90)
    expect set_minutes(lear, 91) fails e
      and e.message.starts_with("Lyn would be late for Hamlet on Tue 10 Aug, 19:30.")
    expect office.stages(lyn) == [Stage.booked(lear.starts(10)), Stage.booked(evening(10))]

    office.pat.send(Server.invitations.reopen(office.hamlet.seen(lyn, :booked(evening(10)))))
    set_minutes(lear, 91)
  })
}

test "a show can be lengthened into a booking that has already started" {
  in_office(office => {
    (lyn, lear) = book_twice(office)
    set_clock(august_at(11, 10))
    set_minutes(lear, 120)
    expect office.stages(lyn) == [Stage.booked(lear.starts(10)), Stage.booked(evening(10))]
  })
}

test "a screen that's behind can't undo a booking, or cancel on a critic it didn't show" {
  in_office(office => {
    (lyn, as_it_was) = (office.anns_critic("Lyn", [10, 11]), office.hamlet.listing(10))
    office.hamlet.book(lyn, 10)
    call = each(
      Server.invitations.decline(office.hamlet.seen(lyn)),
      Server.invitations.book(office.hamlet.seen(lyn), evening(11)),
      Server.performances.cancel(Seen.of(as_it_was)),
    )
    expect office.pat.send(call) fails e and e.code == "changed_elsewhere"
  })
}

test "a booking keeps its performance from being deleted, and its date from being dropped" {
  in_office(office => {
    lyn = office.anns_critic("Lyn", [10])
    office.hamlet.book(lyn, 10)
    expect office.pat.send(Server.performances.delete(Seen.of(office.hamlet.listing(10)))) fails e
      and e.message.contains("Critics have seats")
    expect office.ann.send(Server.critics.set_dates(lyn, Edit.of([august(10)], []))) fails e
      and e.message.contains("They're booked for Tue 10 Aug, 19:30.")
    change = Edit.of(critic_details("Lyn", [10]), critic_details("Lyn", [11]))
    expect office.pat.send(Server.critics.update(lyn, change)) fails e
      and e.message.contains("They're booked")
  })
}

test "when a booking and a cancellation race, just one goes through" {
  in_office(office => {
    lyn = office.anns_critic("Lyn", [10])
    booking = office.ann.new_call(Server.invitations.book(office.hamlet.seen(lyn), evening(10)))
    canceling = office.pat.new_call(Server.performances.cancel(Seen.of(office.hamlet.listing(10))))
    simulate(only: [], () => {
      racers = [copy booking, copy canceling]
      replies = tasks.map_index(2, i => racers[i].send())
      expect replies.count(reply => reply.status() == 200) == 1
      expect office.hamlet.listing(10).is_canceled == office.hamlet.listing(10).guests.is_empty()
    })
  })
}

test "a crash saves all of a cancellation or none of it, and a restart keeps it" {
  in_office(office => {
    for name in ["Abe", "Lyn"] { office.hamlet.book(office.add_critic(name, [10, 13]), 10) }
    canceling = Server.performances.cancel(Seen.of(office.hamlet.listing(10)))
    same_call = office.pat.with_header("idempotency-key", "cancel")
    _ = simulate(() => same_call.post_call(canceling))
    expect office.hamlet.call_list().size
      == if office.hamlet.listing(10).is_canceled { 2 } else { 0 }

    same_call.send(canceling)
    kill()
    start([])
    expect office.hamlet.call_list() == ["Abe 2", "Lyn 2"]
  })
}

test "a date can be dropped once the booking on it has been played" {
  in_office(office => {
    lyn = office.anns_critic("Lyn", [9])
    office.hamlet.book(lyn, 9)
    set_clock(august_at(10, 10))
    expect office.ann.send(Server.critics.set_dates(lyn, Edit.of([august(9)], []))).is_empty()
  })
}
