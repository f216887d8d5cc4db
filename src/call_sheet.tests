// The screen of calls. agenda.tests has the order of its rows.
import test_tabs { css }
import server/scenarios { becomes_true, wait }
import ./helpers {
  Cast, august_at, click_all, clock, evening, friday, in_week, invitations_on, outline, set_clock,
}
import ./history
import ./people
import ./state { Stage, Title }

with scenarios, test_tabs

test "Calls opens on my own critics, with their invitations, contact details and latest note" {
  in_week(office => {
    Cast { b, .. } = office.add_cast()
    for note in ["No answer", "Left a voicemail"] {
      office.ann.send(Server.history.add_note(b, note))
    }

    tab = office.ann.open_tab("/")
    tab.click("Calls")
    expect outline(tab) == ["To invite", "B", "A", "Ask for dates", "C"]
    expect tab.texts(css(".invitation p > *")) == [
      "Lear",
      "5 left to sell · chase until Wed 11 Aug, 14:00",
      "Hamlet",
      "3 left to sell · chase until Wed 11 Aug, 19:30",
      "Lear",
      "5 left to sell · chase until Sat 14 Aug, 14:00",
      "Hamlet",
      "3 left to sell · chase until Thu 12 Aug, 19:30",
    ]
    expect tab.count(css(".contact a", text: "07700 900123")) == 3
    expect tab.texts(css(".note")) == ["Left a voicemail"]
  })
}

test "anyone can switch to a colleague's sheet or to Not taken, without the contact details" {
  in_week(office => {
    _ = office.add_cast()
    tab = office.bo.open_tab("/calls")
    expect outline(tab) == [] and tab.is_visible("Nobody to call")
    tab.click("Not taken")
    expect outline(tab) == ["To invite", "D"] and tab.count(css(".contact")) == 0
    expect tab.texts(css(".invitation p > *"))
      == ["Lear", "2 left to sell · chase until Thu 12 Aug, 14:00"]

    tab.click("A colleague's")
    expect tab.texts(css("[role=menuitem]")) == ["Ann", "Publicist"]
    tab.click("Ann")
    expect outline(tab) == ["To invite", "B", "A", "Ask for dates", "C"]
    expect tab.texts(css(".sheets [aria-current]")) == ["Ann"] and tab.count(css(".contact")) == 0
  })
}

test "someone who has been disabled isn't offered as a colleague" {
  in_week(office => {
    _ = office.add_cast()
    office.pat.send(Server.people.set_disabled(office.bo_id, true))
    expect office.ann.send(Server.call_sheet.colleagues()).map(it => it.name) == ["Publicist"]
  })
}

test "a row shows three invitations, and the rest are a click away" {
  in_week(office => {
    _ = office.add_cast()
    for title in ["Medea", "Faust", "Equus"] {
      _ = office.add_show(Title.of(title) else never, [12, 15], clock(10, 0))
    }

    tab = office.bo.open_tab("/calls/not-taken")
    expect tab.texts(css(".invitation a")) == ["Lear", "Equus", "Faust"]
    tab.click("1 more invitation")
    expect tab.texts(css(".invitation a")) == ["Lear", "Equus", "Faust", "Medea"]
    tab.click("Fewer")
    expect tab.count(css(".invitation")) == 3
  })
}

test "a row has its cancellations and overdue reviews, whatever its heading" {
  in_week(office => {
    Cast { lear, b, .. } = office.add_cast()
    office.hamlet.book(b, 11)
    lear.decline(b)
    set_clock(august_at(12, 12))
    tab = office.ann.open_tab("/calls")
    expect outline(tab) == ["To invite", "A", "Review overdue", "B", "Ask for dates", "C"]
    late: List<Text> = ["Hamlet", "Review was due Wed 11 Aug · 2 left to sell if it's out today"]
    expect tab.texts(css(".overdue p > *")) == late

    office.set_dates(b, [11, 13])
    office.add_canceled_show("Faust", b, 13)
    expect becomes_true(3s, () => outline(tab)[..2] == ["To tell", "B"])
    expect tab.texts(css(".cancellation p > *"))
      == ["Faust", "Their booking on Fri 13 Aug, 12:00 was canceled"]
    expect tab.texts(css(".overdue p > *")) == late
  })
}

test "a date that's given on the sheet moves a critic up, and the clock moves them down again" {
  in_week(office => {
    _ = office.add_cast()
    tab = office.ann.open_tab("/calls")
    click_all(tab, ["Enter dates for C", "Tue 10 Aug", "Save dates"])
    expect outline(tab) == ["To invite", "C", "B", "A"]
    firsts = ".invitation:first-child"
    expect invitations_on(tab, among: firsts) == ["Lear 6", "Lear 5", "Lear 5"]

    set_clock(august_at(10, 14))
    expect becomes_true(3s, () => outline(tab) == ["To invite", "B", "C", "A"])
    expect invitations_on(tab, among: firsts) == ["Lear 5", "Hamlet 4", "Lear 4"]
  })
}

test "an assistant takes a critic, and only then has buttons for them" {
  in_week(office => {
    _ = office.add_cast()
    expect office.bo.open_tab("/calls/{office.ann_id}").count(css(".sheet button")) == 0
    (tab, anns_tab) =
      (office.bo.open_tab("/calls/not-taken"), office.ann.open_tab("/calls/not-taken"))
    expect tab.texts(css(".sheet button")) == ["Take"]
    tab.click("Take D")
    expect tab.is_visible("D is on your sheet now.") and outline(tab) == []
    expect becomes_true(3s, () => outline(anns_tab) == [])
    tab.click("Mine")
    expect outline(tab) == ["To invite", "D"] and tab.count(css(".contact")) == 1
  })
}

test "a note, a booking, a no and new dates are recorded without leaving the sheet" {
  in_week(office => {
    Cast { b, .. } = office.add_cast()
    tab = office.ann.open_tab("/calls")
    click_all(tab, ["More for B", "Add a note"])
    tab.type("Note", "Keen on Hamlet")
    tab.click("Add note")
    expect tab.texts(css(".note")) == ["Keen on Hamlet"]

    tab.click("Book B for Hamlet")
    expect tab.is_visible("When is B coming to Hamlet?")
    tab.click("Book Wed 11 Aug, 19:30")
    click_all(tab, ["More for B and Lear", "They said no"])
    expect office.stages(b) == [Stage.declined, :booked(evening(11))]
    expect outline(tab) == ["To invite", "A", "Ask for dates", "C"]

    click_all(tab, ["More for A", "Change dates", "None", "Save dates"])
    expect outline(tab) == ["Ask for dates", "A", "C"] and tab.address() == "/calls"
  })
}

test "an overdue review is recorded on the sheet, as out or as missed" {
  in_week(office => {
    Cast { lear, b, .. } = office.add_cast()
    office.hamlet.book(b, 11)
    lear.decline(b)
    set_clock(august_at(12, 12))
    tab = office.ann.open_tab("/calls")
    if each(false, true) {
      click_all(tab, ["Hamlet missed by B", "They missed it"])
      expect office.stages(b)[1] == Stage.missed(evening(11))
    } else {
      tab.click("Review of Hamlet is out from B")
      expect tab.is_visible("B's review of Hamlet")
      tab.click("Record review")
      expect office.stages(b)[1] is :reviewed(starts, _) and starts == evening(11)
    }

    expect outline(tab) == ["To invite", "A", "Ask for dates", "C"]
  })
}

test "a reminder goes once it's confirmed on the sheet that the critic knows" {
  in_week(office => {
    Cast { a, .. } = office.add_cast()
    office.hamlet.book(a, 11)
    office.hamlet.cancel(11)
    tab = office.ann.open_tab("/calls")
    click_all(tab, ["A knows about Hamlet", "Cancel"])
    expect outline(tab) == ["To tell", "A", "To invite", "B", "Ask for dates", "C"]
    click_all(tab, ["A knows about Hamlet", "Yes, they know"])
    expect outline(tab) == ["To invite", "B", "A", "Ask for dates", "C"]
  })
}

test "a show that isn't in a critic's row can still be dealt with from the sheet" {
  in_week(office => {
    Cast { a, c, .. } = office.add_cast()
    office.hamlet.book(a, 10)
    tab = office.ann.open_tab("/calls")
    click_all(tab, ["More for A", "All their shows"])
    expect not tab.is_visible("Hamlet missed by A")
    set_clock(evening(10))
    expect becomes_true(3s, () => tab.is_visible("Hamlet missed by A"))
    wait(1s)
    click_all(tab, ["Hamlet missed by A", "They missed it", "Close"])
    expect office.stages(a)[1] == Stage.missed(evening(10))

    click_all(tab, ["More for C", "All their shows", "More for C and Hamlet", "They said no"])
    expect not tab.is_visible("Book C for Lear")
    click_all(tab, ["More for C and Lear", "They've reviewed it", "Record review"])
    expect office.stages(c) is [:reviewed(_, _), :declined] and not outline(tab).has("C")
  })
}

test "a dialog outlasts its row, and doesn't move a colleague's booking without saying so" {
  in_week(office => {
    Cast { lear, a, .. } = office.add_cast()
    lear.decline(a)
    tab = office.ann.open_tab("/calls")
    tab.click("Book A for Hamlet")
    office.hamlet.book(a, 10)
    expect becomes_true(3s, () => not outline(tab).has("A"))
    wait(1s)
    tab.click("Book Wed 11 Aug, 19:30")
    expect office.stages(a)[1] == Stage.booked(evening(10))
    tab.click("Book Wed 11 Aug, 19:30")
    expect office.stages(a)[1] == Stage.booked(evening(11))
  })
}

// ## Ring-back times

test "a cancellation brings a critic to the top from Later, until they know" {
  in_week(office => {
    Cast { lear, a, .. } = office.add_cast()
    expect office.put_off(a, friday) is none
    office.hamlet.book(a, 11)
    tab = office.ann.open_tab("/calls")
    expect outline(tab) == ["To invite", "B", "Ask for dates", "C", "Later", "A"]

    office.hamlet.cancel(11)
    expect becomes_true(
      3s,
      () => outline(tab) == ["To tell", "A", "To invite", "B", "Ask for dates", "C"],
    )
    expect tab.texts(css(".badge")) == ["Ring back Fri 13 Aug, 10:00"]
    expect lear.ring_first() == ["B", "A", "D"]

    wait(1s)
    click_all(tab, ["A knows about Hamlet", "Yes, they know"])
    expect outline(tab) == ["To invite", "B", "Ask for dates", "C", "Later", "A"]
    set_clock(friday)
    expect becomes_true(3s, () => outline(tab) == ["Ring back now", "A", "Ask for dates", "C"])
  })
}

test "a critic who can't wait is marked" {
  in_week(office => {
    Cast { lear, a, .. } = office.add_cast()
    expect office.put_off(a, friday) is none
    for day in [16, 15] { lear.cancel(day) }
    tab = office.ann.open_tab("/calls")
    expect outline(tab) == ["To invite", "B", "A", "Ask for dates", "C"]
    expect tab.texts(css(".badge")) == ["Ring back Fri 13 Aug, 10:00", "Can't wait until then"]
  })
}

test "a show's call list has ring-back times, and Ring these first says who holds the rest" {
  in_week(office => {
    Cast { lear, a, .. } = office.add_cast()
    expect office.put_off(a, friday) is none
    tab = office.bo.open_tab("/")
    expect tab.texts(css(".show-card li small"))
      == ["The Stage · Held by Ann", "The Stage · Held by Ann", "The Stage · Not taken"]
    tab.visit("/shows/{lear.id}")
    expect tab.texts(css(".call :is(h3, .ring-back)"))
      == ["B", "A", "Ring back Fri 13 Aug, 10:00", "D", "C"]
  })
}
