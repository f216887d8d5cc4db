// Several screens do the same jobs. These are the ways in which they're meant to differ or agree.
import test_tabs { BrowserTab, css }
import server/scenarios { becomes_true, wait }
import ./helpers {
  Office, TestShow, august, august_at, click_all, clock, evening, in_week, invitations_on, outline,
  question, set_clock, summaries,
}
import ./holds
import ./invitations
import ./reviews
import ./state { Contact, Review, Stage }

with scenarios, test_tabs

// `alpha` and `bravo` are critics' ids.
data Critics { lear: TestShow, alpha: Text, bravo: Text }

// Adds Lear and two critics. Ann holds Alpha, and nobody holds Bravo.
fn add_critics(office: Office) -> Critics {
  alpha = office.add_critic("Alpha", [10, 11, 12, 13, 14], 1, "Daily Note")
  office.ann.send(Server.holds.take_on(alpha))
  bravo = office.add_critic("Bravo", [11], 0, "Weekly Note", Contact { phone: "07700 900456" })
  Critics { lear: office.add_lear(), alpha, bravo }
}

fn menu_of(tab: BrowserTab, name: Str) -> List<Text> {
  tab.click("More for {name}")
  tab.texts(css("[role=menuitem]"))
}

test "a call list's search reads a name with its outlet and is kept, and Find a critic a number" {
  in_week(office => {
    _ = add_critics(office)
    tab = office.ann.open_tab("/shows/{office.hamlet.id}")
    tab.click("Mine")
    tab.type("Search", "alpha daily")
    expect outline(tab) == ["Alpha"]
    wait(1s)
    expect tab.address() == "/shows/{office.hamlet.id}?whose=mine&search=alpha+daily"
    tab.reload()
    expect outline(tab) == ["Alpha"] and tab.value("Search") == "alpha daily"
    expect tab.texts(css("[aria-pressed=true]")) == ["Mine"]
    tab.type("Search", "07700 900123")
    expect outline(tab) == [] and tab.is_visible("No critics match")

    tab.click("Calls")
    tab.type("Find a critic", "alpha daily")
    expect outline(tab) == [] and tab.is_visible("No critics found")
    tab.type("Find a critic", "07700 900123")
    expect outline(tab) == ["Alpha"]
  })
}

test "Missed names the show only on Calls, and declining it changes nothing" {
  in_week(office => {
    alpha = add_critics(office).alpha
    office.hamlet.book(alpha, 10)
    set_clock(august_at(12, 12))
    history = office.history(alpha)

    tab = office.ann.open_tab("/shows/{office.hamlet.id}/bookings")
    tab.click("Missed by Alpha")
    expect question(tab)
      == ["Did Alpha miss Tue 10 Aug, 19:30?", "They'll go back on the call list."]
    click_all(tab, ["Cancel", "Calls", "Hamlet missed by Alpha"])
    expect question(tab)
      == ["Did Alpha miss Hamlet on Tue 10 Aug, 19:30?", "They'll go back on its call list."]
    tab.click("Cancel")
    expect office.stages(alpha) == [Stage.open, :booked(evening(10))]
    expect office.history(alpha) == history
  })
}

test "a late review has one value on Bookings and Calls, but Calls drops it once that's 0" {
  in_week(office => {
    office.hamlet.book(add_critics(office).alpha, 10)
    set_clock(august_at(13, 12))
    bookings = office.ann.open_tab("/shows/{office.hamlet.id}/bookings")
    sheet = office.ann.open_tab("/calls")
    late: List<Text> = ["Review was due Wed 11 Aug", "1 left to sell if it's out today"]
    expect bookings.texts(css(".expected > *")) == late
    expect sheet.texts(css(".overdue small")) == [late.join(" · ")]

    set_clock(august_at(14, 12))
    bookings.reload()
    sheet.reload()
    expect bookings.is_visible("0 left to sell if it's out today")
    expect sheet.count(css(".overdue")) == 0
    expect outline(sheet) == ["To invite", "Alpha"] and invitations_on(sheet) == ["Lear 1"]
  })
}

test "Take gives no notice on a call list, whose menu and numbers aren't those of Calls" {
  in_week(office => {
    _ = add_critics(office)
    anns = office.ann.open_tab("/shows/{office.hamlet.id}")
    anns.click("Take Bravo")
    expect anns.texts(css(".holder > span:last-child")) == ["You", "You"]
    expect not anns.screen().contains("Bravo is")
    pats = office.pat.open_tab("/shows/{office.hamlet.id}")
    expect not pats.screen().contains("07700 900456")

    items: List<Text> = ["Add a note", "Change dates", "They said no", "They've reviewed it"]
    expect menu_of(anns, "Bravo") == items + ["Let go"] and menu_of(pats, "Bravo") == items
    anns.visit("/calls")
    expect menu_of(anns, "Bravo") == ["Add a note", "Change dates", "All their shows"]
    pats.visit("/calls/{office.ann_id}")
    expect pats.is_visible("07700 900456")
  })
}

test "a call list doesn't ask before it records that a critic knows of a cancellation" {
  in_week(office => {
    alpha = add_critics(office).alpha
    office.hamlet.book(alpha, 11)
    office.hamlet.cancel(11)
    tab = office.ann.open_tab("/shows/{office.hamlet.id}")
    expect menu_of(tab, "Alpha")[2] == "They know it's canceled"
    tab.click("They know it's canceled")
    expect question(tab) == []
    expect office.history(alpha)[0] == "Hamlet: told them of the cancellation"
  })
}

test "a critic's screen links to where each show has them, and an empty sheet says whose it is" {
  in_week(office => {
    Critics { lear, alpha, .. } = add_critics(office)
    lear.decline(alpha)
    office.hamlet.book(alpha, 10)
    set_clock(august_at(11, 12))
    booked = office.hamlet.seen(alpha, :booked(evening(10)))
    office.ann.send(Server.reviews.record(booked, evening(10), Review { published: august(11) }))

    tab = office.ann.open_tab("/critics/{alpha}")
    expect summaries(tab) == ["Said no", "Reviewed on Wed 11 Aug"]
    expect tab.attribute("Lear", "href") == "/shows/{lear.id}"
    expect tab.attribute("Hamlet", "href") == "/shows/{office.hamlet.id}/reviews"
    tab.visit("/calls")
    expect tab.texts(css(".empty > *"))
      == ["Nobody to call", "Critics whom you take are listed here when they need a call."]
    tab.visit("/calls/{office.bo_id}")
    expect tab.is_visible("They hold nobody who needs a call.")
  })
}

test "a show with no performances gives up on everyone, even a critic with no dates" {
  in_week(office => {
    _ = add_critics(office)
    faust = office.add_show("Faust", [], clock(12, 0))
    _ = office.add_critic("Echo", [])
    tab = office.ann.open_tab("/shows/{faust.id}")
    expect tab.texts(css("main .alert"))
      == ["This show has no performances to come, so there's nothing for a review to sell."]
    expect outline(tab) == ["No longer worth chasing for this run", "Alpha", "Bravo", "Echo"]
    expect not tab.screen().contains("Ask for dates")
  })
}

// call_sheet.tests has the dialogs on Calls, which name the show and outlast their rows.
test "a dialog on a show's own screen doesn't name the show, and goes with its row" {
  in_week(office => {
    alpha = add_critics(office).alpha
    tab = office.ann.open_tab("/shows/{office.hamlet.id}")
    click_all(tab, ["More for Alpha", "They've reviewed it"])
    expect question(tab)[0] == "Alpha's review"
    click_all(tab, ["Cancel", "Book Alpha"])
    expect question(tab) == ["When is Alpha coming?"]
    office.hamlet.book(alpha, 11)
    expect becomes_true(3s, () => question(tab) == [])
  })
}

test "a row on a show's own screen notices a colleague's change from before its dialog opened" {
  in_week(office => {
    alpha = add_critics(office).alpha
    office.hamlet.book(alpha, 11)
    tab = office.ann.open_tab("/shows/{office.hamlet.id}/bookings")
    booked = office.hamlet.seen(alpha, :booked(evening(11)))
    office.pat.send(Server.invitations.book(booked, evening(12)))
    expect becomes_true(3s, () => tab.texts(css(".seat")) == ["Thu 12 Aug, 19:30"])
    wait(1s)
    click_all(tab, ["More for Alpha", "Move to another performance", "Book Fri 13 Aug, 19:30"])
    expect office.stages(alpha)[1] == Stage.booked(evening(12))
    tab.click("Book Fri 13 Aug, 19:30")
    expect office.stages(alpha)[1] == Stage.booked(evening(13))
  })
}

test "so does a call list's menu" {
  in_week(office => {
    alpha = add_critics(office).alpha
    office.hamlet.book(alpha, 11)
    office.hamlet.cancel(11)
    tab = office.ann.open_tab("/shows/{office.hamlet.id}")
    office.pat.send(Server.invitations.reopen(office.hamlet.seen(alpha, :bumped(evening(11)))))
    expect becomes_true(3s, () => not tab.screen().contains("was canceled"))
    wait(1s)
    click_all(tab, ["More for Alpha", "They said no"])
    expect office.stages(alpha)[1] == Stage.open
    click_all(tab, ["More for Alpha", "They said no"])
    expect office.stages(alpha)[1] == Stage.declined
  })
}
