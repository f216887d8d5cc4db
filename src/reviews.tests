import tasks
import test_tabs { css }
import server/scenarios { wait }
import ./helpers {
  Office, august, august_at, click_all, clock, evening, in_office, in_week, set_clock,
}
import ./performances
import ./shows
import ./state { Link }

with scenarios, test_tabs

fn out_on(day: Int) -> Review { Review { published: august(day) } }

fn add_review(office: Office, critic_id: Str, seen: Int, published: Int) {
  office.pat.send(
    Server.reviews.record(office.hamlet.seen(critic_id), evening(seen), out_on(published))
  )
}

test "an assistant records a booked critic's review, corrects it and removes it" {
  in_office(office => {
    office.hamlet.book(office.anns_critic("Lyn", [9]), 9)
    set_clock(august_at(11, 10))
    tab = office.ann.open_tab("/shows/{office.hamlet.id}/bookings")
    tab.click("Review is out from Lyn")
    expect tab.value("Published on") == "2027-08-11"
    tab.type("Stars", "4")
    tab.type("Best quote", "Sweet prince")
    tab.type("Link", "https://example.com/hamlet")
    tab.click("Record review")
    expect tab.is_visible("Nobody is booked") and office.hamlet.listing(9).guests.size == 1

    tab.click("Reviews")
    expect tab.texts(css(".cutting :is(.stars, blockquote, h3, small)")) == [
      "★★★★",
      "“Sweet prince”",
      "Lyn · The Stage",
      "Out Wed 11 Aug, with 6 performances left to sell",
    ]
    expect tab.attribute("Read the review", "href") == "https://example.com/hamlet"

    tab.click("More for Lyn")
    tab.click("Edit")
    tab.type("Published on", "2027-08-08")
    tab.click("Save")
    expect tab.is_visible("That's before the performance that they saw.")
    tab.type("Published on", "2027-08-10")
    tab.click("Save")
    expect tab.is_visible("Out Tue 10 Aug, with 7 performances left to sell")

    tab.click("More for Lyn")
    tab.click("Remove")
    expect tab.is_visible("They'll go back to the bookings, as a review that's awaited.")
    tab.click("Remove it")
    expect tab.is_visible("No reviews yet")
    tab.click("Bookings")
    expect tab.texts(css(".seat")) == ["Mon 9 Aug, 19:30"]
  })
}

test "a critic who came unannounced is recorded from the call list, and the newest is first" {
  in_office(office => {
    add_review(office, office.add_critic("Abe", []), 8, 8)
    _ = office.anns_critic("Lyn", [])
    set_clock(august_at(10, 10))
    tab = office.ann.open_tab("/shows/{office.hamlet.id}")
    tab.click("More for Lyn")
    tab.click("They've reviewed it")
    tab.type("Performance they saw", "Sun 8 Aug, 19:30")
    tab.click("Record review")
    expect office.hamlet.call_list().is_empty() and office.hamlet.listing(8).guests.size == 2
    tab.click("Reviews")
    expect tab.texts(css(".cutting h3")) == ["Lyn · The Stage", "Abe · The Stage"]
    expect not tab.is_visible("More for Abe")
  })
}

test "a missed visit puts the critic back on the list, at what they're now worth" {
  in_office(office => {
    lyn = office.anns_critic("Lyn", [9, 12])
    office.hamlet.book(lyn, 9)
    booked = office.hamlet.seen(lyn, :booked(evening(9)))
    expect office.ann.send(Server.invitations.record_miss(booked)) fails e
      and e.message.contains("hasn't started")

    set_clock(august_at(10, 10))
    expect office.ann.send(Server.invitations.book(booked, evening(12))) fails e
      and e.message.contains("Their performance has started.")
    tab = office.ann.open_tab("/shows/{office.hamlet.id}/bookings")
    tab.click("Missed by Lyn")
    tab.click("They missed it")
    tab.click("Call list")
    expect tab.is_visible("Missed Mon 9 Aug, 19:30") and office.hamlet.call_list() == ["Lyn 3"]
  })
}

test "a review whose dates can't be right is refused" {
  in_office(office => {
    lyn = office.add_critic("Lyn", [])
    expect add_review(office, lyn, 9, 9) fails e
      and e.message == "That performance hasn't started yet."
    expect add_review(office, lyn, 8, 10) fails e and e.message.contains("in the future")
    office.hamlet.cancel(8)
    expect add_review(office, lyn, 8, 9) fails e and e.message == "That performance was canceled."
  })
}

test "nothing else that's done to a critic or a performance wipes out a review" {
  in_office(office => {
    lyn = office.anns_critic("Lyn", [10])
    add_review(office, lyn, 8, 9)
    review = Review { published: august(9) }
    reviewed = office.hamlet.seen(lyn, :reviewed(evening(8), review))
    call = each(
      Server.invitations.book(reviewed, evening(10)),
      Server.invitations.decline(reviewed),
      Server.invitations.reopen(reviewed),
      Server.invitations.record_miss(reviewed),
      Server.reviews.record(reviewed, evening(8), review),
      Server.performances.cancel(Seen.of(office.hamlet.listing(8))),
    )
    expect office.pat.send(call) fails e and e.kind is :invalid

    expect office.bo.send(Server.reviews.remove(reviewed)) fails e and e.kind is :forbidden
    expect office.bo.send(
      Server.reviews.update(lyn, office.hamlet.id, Edit.of(review, review))
    ) fails e and e.kind is :forbidden
    expect office.bo.send(Server.reviews.for_show(office.hamlet.id)).size == 1
    calendar = office.pat.open_tab("/shows/{office.hamlet.id}/performances")
    expect not calendar.is_visible("Change Sun 8 Aug, 19:30")
  })
}

expect Link.of("javascript:alert(1)") is none

test "only performances that have been played are offered for a review" {
  in_office(office => {
    _ = office.anns_critic("Lyn", [])
    office.hamlet.cancel(8)
    tab = office.ann.open_tab("/shows/{office.hamlet.id}")
    tab.click("More for Lyn")
    tab.click("They've reviewed it")
    expect tab.is_visible("There hasn't been a performance to review yet.")
  })
}

test "removing a review doesn't book a critic who had no booking for that performance" {
  in_office(office => {
    lyn = office.add_critic("Lyn", [10])
    if each(false, true) {
      office.hamlet.book(lyn, 10)
      office.pat.send(Server.invitations.reopen(office.hamlet.seen(lyn, :booked(evening(10)))))
    }

    add_review(office, lyn, 8, 9)

    tab = office.pat.open_tab("/shows/{office.hamlet.id}/reviews")
    tab.click("More for Lyn")
    tab.click("Remove")
    expect tab.is_visible("They'll go back on the call list.")
    tab.click("Remove it")
    expect office.hamlet.call_list() == ["Lyn 5"] and office.hamlet.listing(8).guests.is_empty()
  })
}

test "removing reviews of two shows that played at once books the critic for neither" {
  in_office(office => {
    lyn = office.add_critic("Lyn", [])
    for show in [copy office.hamlet, office.add_show("Lear", [8], clock(19, 30))] {
      office.pat.send(Server.reviews.record(show.seen(lyn), evening(8), out_on(9)))
      office.pat.send(Server.reviews.remove(show.seen(lyn, :reviewed(evening(8), out_on(9)))))
    }

    expect office.stages(lyn) == [Stage.open, Stage.open]
  })
}

test "removing a review doesn't give back a booking that now overlaps another" {
  in_office(office => {
    (minute, stage) = each((29, Stage.open), (30, Stage.booked(evening(9))))
    (lyn, lear) = (office.add_critic("Lyn", [9]), office.add_show("Lear", [9], clock(20, minute)))
    office.hamlet.book(lyn, 9)
    set_clock(august_at(9, 19, 40))  // Hamlet is ten minutes into its hour.
    booked = office.hamlet.seen(lyn, :booked(evening(9)))
    office.pat.send(Server.reviews.record(booked, evening(9), out_on(9)))
    lear.book(lyn, 9)

    office.pat.send(
      Server.reviews.remove(office.hamlet.seen(lyn, :reviewed(evening(9), out_on(9))))
    )
    expect office.stages(lyn) == [Stage.booked(lear.starts(9)), stage]
  })
}

const call_off_first = "Lyn has a booking for Fri 13 Aug, 19:30. To record a review of another performance, call it off first."

const record_miss_first = "Lyn was booked for Tue 10 Aug, 19:30. If they saw another performance instead, record the missed visit first."

// What each of Hamlet's reviews has left to sell.
fn left_to_sell(office: Office) -> List<Int> {
  office.ann.send(Server.reviews.for_show(office.hamlet.id)).map(cutting => cutting.left)
}

test "a review of another performance is refused until a booking to come is called off" {
  in_week(office => {
    lyn = office.add_lyn(booked: 13)
    (booked, history) = (office.hamlet.seen(lyn, :booked(evening(13))), office.history(lyn))
    expect office.ann.send(Server.reviews.record(booked, evening(10), out_on(11))) fails e
      and e.message == call_off_first
    expect office.stages(lyn) == [Stage.booked(evening(13))] and office.history(lyn) == history

    office.ann.send(Server.invitations.reopen(booked))
    add_review(office, lyn, 10, 11)
    expect left_to_sell(office) == [3]
  })
}

test "a critic whose booking has started can review only that performance" {
  in_week(office => {
    lyn = office.add_lyn(booked: 10)
    set_clock(august_at(12, 12))
    booked = office.hamlet.seen(lyn, :booked(evening(10)))
    expect office.ann.send(Server.reviews.record(booked, evening(11), out_on(12))) fails e
      and e.message == record_miss_first

    office.ann.send(Server.reviews.record(booked, evening(10), out_on(12)))
    expect left_to_sell(office) == [2]
    office.ann.send(
      Server.reviews.remove(office.hamlet.seen(lyn, :reviewed(evening(10), out_on(12))))
    )
    expect office.stages(lyn) == [Stage.booked(evening(10))]
  })
}

test "a booking or a reminder in another show is untouched by a review, and by a deletion" {
  in_week(office => {
    lyn = office.add_lyn(booked: none)
    office.add_show("Lear", [13], clock(19, 30)).book(lyn, 13)
    office.add_canceled_show("Faust", lyn, 12)
    elsewhere: List<Stage> = [:bumped(august_at(12, 12)), :booked(evening(13))]

    add_review(office, lyn, 10, 11)
    reviewed = Stage.reviewed(evening(10), out_on(11))
    expect office.stages(lyn) == elsewhere + [reviewed]
    office.ann.send(Server.reviews.remove(office.hamlet.seen(lyn, reviewed)))
    office.pat.send(Server.shows.delete(office.hamlet.id, Seen.of("Hamlet")))
    expect office.stages(lyn) == elsewhere
  })
}

test "the page has no review form for a critic whose booking is to come, and says why" {
  in_week(office => {
    _ = office.add_lyn(booked: 13)
    tab = office.ann.open_tab("/shows/{office.hamlet.id}/bookings")
    click_all(tab, ["More for Lyn", "They've reviewed it"])
    expect tab.is_visible(call_off_first) and tab.count(css("dialog form")) == 0

    // Calling it off would be no use if there were nothing to review.
    tab.click("Cancel")
    office.hamlet.cancel(10)
    wait(1s)
    click_all(tab, ["More for Lyn", "They've reviewed it"])
    expect tab.texts(css("dialog p")) == ["There hasn't been a performance to review yet."]
  })
}

test "the form says at once that another night needs the missed visit, and keeps what's typed" {
  in_week(office => {
    lyn = office.add_lyn(booked: 10)
    set_clock(august_at(12, 12))
    tab = office.ann.open_tab("/shows/{office.hamlet.id}/bookings")
    tab.click("Review is out from Lyn")
    expect not tab.is_visible(record_miss_first)
    tab.type("Best quote", "Sweet prince")
    tab.type("Performance they saw", "Wed 11 Aug, 19:30")
    expect tab.is_visible(record_miss_first)
    expect not tab.is_visible("Best quote") and not tab.is_visible("Record review")

    tab.type("Performance they saw", "Tue 10 Aug, 19:30")
    tab.click("Record review")
    review = Review { ..out_on(12), quote: "Sweet prince" }
    expect office.stages(lyn) == [Stage.reviewed(evening(10), review)]
  })
}

test "a review of another night is recorded once the missed visit is" {
  in_week(office => {
    lyn = office.add_lyn(booked: 10)
    set_clock(august_at(12, 12))
    tab = office.ann.open_tab("/shows/{office.hamlet.id}/bookings")
    click_all(tab, [
      "Missed by Lyn",
      "They missed it",
      "Call list",
      "More for Lyn",
      "They've reviewed it",
    ])
    tab.type("Performance they saw", "Wed 11 Aug, 19:30")
    tab.click("Record review")
    expect office.stages(lyn) == [Stage.reviewed(evening(11), out_on(12))]
  })
}

test "when a booking and a review of another night race, just one goes through" {
  in_week(office => {
    lyn = office.add_lyn(booked: none)
    racers = [
      office.pat.new_call(Server.invitations.book(office.hamlet.seen(lyn), evening(13))),
      office.ann.new_call(Server.reviews.record(office.hamlet.seen(lyn), evening(10), out_on(11))),
    ]
    simulate(only: [], () => {
      replies = tasks.map_index(2, i => racers[i].send())
      expect replies.count(reply => reply.status() == 200) == 1
      expect office.stages(lyn).has(:booked(evening(13))) == (replies[0].status() == 200)
    })
  })
}
