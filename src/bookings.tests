import test_tabs { css }
import server/scenarios { becomes_true, wait }
import ./helpers { august_at, in_office, set_clock }

with scenarios, test_tabs

test "an assistant books a critic, moves the booking and calls it off" {
  in_office(office => {
    _ = office.anns_critic("Lyn", [10, 14, 17])
    tab = office.ann.open_tab("/shows/{office.hamlet.id}")
    tab.click("Book Lyn")
    expect tab.texts(css(".chances small"))
      == ["Thu 12 Aug", "Mon 16 Aug", "Thu 19 Aug"].map(day => "Review expected {day}")
    expect tab.texts(css(".chances .badge"))
      == ["5 left to sell", "2 left to sell", "Too late to sell any"]
    tab.click("Book Tue 10 Aug, 19:30")
    expect tab.is_visible("Lyn is booked for Tue 10 Aug, 19:30.")
      and tab.is_visible("Nobody to call")

    tab.click("Bookings")
    expect tab.texts(css(".expected > *")) == ["Review expected Thu 12 Aug", "5 left to sell"]
    tab.click("More for Lyn")
    tab.click("Move to another performance")
    expect not tab.is_visible("Book Tue 10 Aug, 19:30")
    tab.click("Book Sat 14 Aug, 19:30")
    expect tab.texts(css(".seat")) == ["Sat 14 Aug, 19:30"]
      and office.hamlet.listing(10).guests.is_empty()

    tab.click("More for Lyn")
    tab.click("Call off the booking")
    tab.click("Call it off")
    expect tab.is_visible("Nobody is booked") and office.hamlet.call_list() == ["Lyn 5"]
  })
}

test "bookings are in order, and an overdue review is counted from today" {
  in_office(office => {
    office.hamlet.book(office.add_critic("Abe", [14], 0), 14)
    office.hamlet.book(office.add_critic("Bea", [11], 2), 11)
    office.hamlet.book(office.add_critic("Cal", [9], 1), 9)
    set_clock(august_at(13, 10))
    tab = office.bo.open_tab("/shows/{office.hamlet.id}/bookings")
    expect tab.texts(css("main :is(h2, h3)"))
      == ["Waiting for a review", "Cal", "Bea", "Coming", "Abe"]
    expect tab.texts(css(".expected > *")) == [
      "Review was due Tue 10 Aug",
      "4 left to sell if it's out today",
      "Review expected Fri 13 Aug",
      "4 left to sell",
      "Review expected Sat 14 Aug",
      "3 left to sell",
    ]
    expect not tab.is_visible("More for Abe")
  })
}

test "a booking that arrives just after its performance is canceled is explained" {
  in_office(office => {
    _ = office.anns_critic("Lyn", [10, 11])
    tab = office.ann.open_tab("/shows/{office.hamlet.id}")
    tab.click("Book Lyn")
    tab.set_network(:late_request(2s))
    tab.click("Book Tue 10 Aug, 19:30")
    office.hamlet.cancel(10)
    refusal = "The performance on Tue 10 Aug, 19:30 has been canceled."
    expect becomes_true(10s, () => tab.is_visible(refusal))
    expect office.hamlet.call_list() == ["Lyn 4"] and not tab.screen().contains("is booked")
  })
}

test "a booking is saved once, whatever the network does" {
  in_office(office => {
    _ = office.anns_critic("Lyn", [10])
    tab = office.ann.open_tab("/shows/{office.hamlet.id}")
    tab.click("Book Lyn")
    tab.set_network(each(:lost_request(1), :lost_reply(1), :repeat(5s)))
    tab.click("Book Tue 10 Aug, 19:30")
    expect becomes_true(45s, () => tab.is_visible("Lyn is booked for Tue 10 Aug, 19:30."))
    wait(10s)
    expect office.hamlet.listing(10).guests.size == 1 and not tab.screen().contains("changed since")
  })
}

test "a critic who says no leaves the list, and can be asked again" {
  in_office(office => {
    _ = office.anns_critic("Lyn", [10])
    tab = office.ann.open_tab("/shows/{office.hamlet.id}")
    tab.click("More for Lyn")
    tab.click("They said no")
    expect office.hamlet.call_list().is_empty() and tab.texts(css(".declined a")) == ["Lyn"]
    tab.click("Ask Lyn again")
    expect office.hamlet.call_list() == ["Lyn 5"] and not tab.is_visible("Said no")
  })
}
