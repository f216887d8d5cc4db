// A critic whose performance is canceled is still to be told, until someone has rung them.
import calls { Seen }
import tasks
import test_tabs { css }
import server/scenarios { becomes_true, wait }
import ./account { signed_in }
import ./critics
import ./helpers {
  Office, august, august_at, click_all, evening, in_office, in_week, set_clock, summaries,
}
import ./invitations
import ./performances
import ./reviews
import ./shows
import ./state { Review, Stage }

with scenarios, test_tabs

const to_be_told = Stage.bumped(evening(12))

fn delete_hamlet(office: Office) {
  office.pat.send(Server.shows.delete(office.hamlet.id, Seen.of("Hamlet")))
}

fn show_refusal(names: Str) -> Text {
  "This show can't be deleted yet. Still to be told that their booking was canceled: {names}."
}

fn critic_refusal(titles: Str) -> Text {
  "Lyn can't be deleted yet. They're still to be told of a cancellation in: {titles}."
}

test "a show isn't deleted until its critic knows of a cancellation" {
  in_week(office => {
    lyn = office.add_lyn(booked: 12)
    office.hamlet.cancel(12)
    history = office.history(lyn)
    expect delete_hamlet(office) fails e and e.message == show_refusal("Lyn")
    expect office.pat.send(Server.performances.calendar(office.hamlet.id)).listings.size == 5
    expect office.stages(lyn) == [to_be_told] and office.history(lyn) == history

    office.ann.send(Server.invitations.reopen(office.hamlet.seen(lyn, to_be_told)))
    delete_hamlet(office)
    expect office.pat.send(Server.shows.list()).is_empty()
  })
}

test "a critic isn't deleted until they've been rung about a cancellation" {
  in_week(office => {
    lyn = office.add_lyn(booked: 12)
    office.hamlet.cancel(12)
    (card, history) = (office.card(lyn), office.history(lyn))
    deleting = Server.critics.delete(lyn, Seen.of("Lyn"))
    expect office.pat.send(deleting) fails e and e.message == critic_refusal("Hamlet")
    expect office.card(lyn) == card and office.history(lyn) == history
    expect office.stages(lyn) == [to_be_told]

    office.ann.send(Server.invitations.decline(office.hamlet.seen(lyn, to_be_told)))
    office.pat.send(deleting)
    expect office.pat.send(Server.critics.list()).is_empty()
  })
}

type Fate = stays_canceled | reinstated | deleted

test "a reminder outlasts its performance, and still stops both deletions" {
  in_week(office => {
    lyn = office.add_lyn(booked: 12)
    office.hamlet.cancel(12)
    canceled = Seen.of(office.hamlet.listing(12))
    match each(Fate.stays_canceled, Fate.reinstated, Fate.deleted) {
      :stays_canceled => {}
      :reinstated => office.pat.send(Server.performances.reinstate(canceled))
      :deleted => office.pat.send(Server.performances.delete(canceled))
    }

    expect office.stages(lyn) == [to_be_told]
    set_clock(august_at(20, 12))
    publicist = signed_in("admin")
    expect publicist.send(Server.shows.delete(office.hamlet.id, Seen.of("Hamlet"))) fails e
      and e.message == show_refusal("Lyn")
    expect publicist.send(Server.critics.delete(lyn, Seen.of("Lyn"))) fails e
      and e.message == critic_refusal("Hamlet")
  })
}

test "the page names everyone who is to be told in a show, even if others are booked" {
  in_week(office => {
    _ = office.add_lyn(booked: 12)
    for (name, day) in [("Abe", 14), ("Bea", 13), ("Cal", 12)] {
      office.hamlet.book(office.add_critic(name, [day]), day)
    }

    office.add_canceled_show("Lear", office.add_critic("Dot", [12]), 12)
    for day in [12, 14] { office.hamlet.cancel(day) }
    tab = office.pat.open_tab("/shows/{office.hamlet.id}")
    click_all(tab, ["Edit show", "Delete", "Delete for good"])
    expect tab.is_visible(show_refusal("Abe, Cal, Lyn"))
  })
}

test "the page names each show that a critic is to be told about, even if they're booked" {
  in_week(office => {
    lyn = office.add_lyn(booked: 12)
    for title in ["Lear", "Faust"] { office.add_canceled_show(title, lyn, 13) }
    tab = office.pat.open_tab("/critics/{lyn}")
    click_all(tab, ["Edit critic", "Delete", "Delete for good"])
    expect tab.is_visible(critic_refusal("Faust, Lear"))
  })
}

const tell_first =
  "Lyn is still to be told that Thu 12 Aug, 19:30 was canceled. Record first that they know."

test "a review isn't recorded until its critic knows of a cancellation" {
  in_week(office => {
    lyn = office.add_lyn(booked: 12)
    office.hamlet.cancel(12)
    (review, history) = (Review { published: august(11) }, office.history(lyn))
    too_soon = Server.reviews.record(office.hamlet.seen(lyn, to_be_told), evening(10), review)
    expect office.ann.send(too_soon) fails e and e.message == tell_first
    expect office.stages(lyn) == [to_be_told] and office.history(lyn) == history

    office.ann.send(Server.invitations.reopen(office.hamlet.seen(lyn, to_be_told)))
    office.ann.send(Server.reviews.record(office.hamlet.seen(lyn), evening(10), review))
    expect office.ann.send(Server.reviews.for_show(office.hamlet.id)).map(it => it.left) == [2]
  })
}

test "the page has no review form for a critic who is still to be told, and says why" {
  in_week(office => {
    _ = office.add_lyn(booked: 12)
    office.hamlet.cancel(12)
    tab = office.ann.open_tab("/shows/{office.hamlet.id}")
    click_all(tab, ["More for Lyn", "They've reviewed it"])
    expect tab.is_visible(tell_first) and tab.count(css("dialog form")) == 0

    click_all(tab, ["Cancel", "More for Lyn", "They know it's canceled"])
    click_all(tab, ["More for Lyn", "They've reviewed it", "Record review"])
    expect tab.is_visible("The review has been recorded.")
  })
}

test "a cancellation that races two deletions and a review always leaves its reminder" {
  in_week(office => {
    lyn = office.add_lyn(booked: 12)
    review = Review { published: august(11) }
    racers = [
      office.pat.new_call(Server.performances.cancel(Seen.of(office.hamlet.listing(12)))),
      office.pat.new_call(Server.shows.delete(office.hamlet.id, Seen.of("Hamlet"))),
      office.pat.new_call(Server.critics.delete(lyn, Seen.of("Lyn"))),
      office.ann.new_call(
        Server.reviews.record(office.hamlet.seen(lyn, :booked(evening(12))), evening(10), review)
      ),
    ]
    simulate(only: [], () => {
      replies = tasks.map_index(4, i => racers[i].send())
      expect replies[0].status() == 200 and replies[1..].all(reply => 400 <= reply.status() < 500)
      expect office.stages(lyn) == [to_be_told]
    })
  })
}

// ## Where a reminder is shown

test "an assistant hears of a cancellation on their call list, until they've passed it on" {
  in_office(office => {
    office.hamlet.book(office.anns_critic("Lyn", [10]), 10)
    anns_tab = office.ann.open_tab("/shows/{office.hamlet.id}")
    pats_tab = office.pat.open_tab("/shows/{office.hamlet.id}/performances")
    expect pats_tab.texts(css(".guest")) == ["Lyn"]
    pats_tab.click("Change Tue 10 Aug, 19:30")
    pats_tab.click("Cancel performance")
    expect pats_tab.is_visible("Lyn will go back on the call list.")
    pats_tab.click("Cancel it")

    reminder = "Still to be told that their booking was canceled: Lyn."
    expect becomes_true(5s, () => anns_tab.is_visible(reminder))
    expect anns_tab.is_visible("Their booking on Tue 10 Aug, 19:30 was canceled")
    wait(1s)
    anns_tab.click("More for Lyn")
    anns_tab.click("They know it's canceled")
    expect not anns_tab.is_visible(reminder) and anns_tab.texts(css(".call h3")) == ["Lyn"]
  })
}

test "a critic's own screen doesn't say to give up on one who is still to be told" {
  in_office(office => {
    lyn = office.anns_critic("Lyn", [10])
    office.hamlet.book(lyn, 10)
    office.hamlet.cancel(10)
    expect summaries(office.ann.open_tab("/critics/{lyn}"))
      == ["Still to be told that Tue 10 Aug, 19:30 was canceled · No longer worth chasing"]
  })
}

test "each screen that says whom to ring has the reminder, just until a critic has been told" {
  in_office(office => {
    // She can't return, can, or is too late.
    lyn = office.anns_critic("Lyn", [10, each(10, 11, 18)])
    office.hamlet.book(lyn, 10)
    office.hamlet.cancel(10)
    is_told = each(false, true)
    if is_told {
      office.ann.send(Server.invitations.reopen(office.hamlet.seen(lyn, :bumped(evening(10)))))
    }

    for address in ["/", "/shows/{office.hamlet.id}", "/critics/{lyn}"] {
      screen = office.ann.open_tab(address).screen()
      expect (screen.contains("to tell of") or screen.contains("Still to be told")) != is_told
    }
  })
}
