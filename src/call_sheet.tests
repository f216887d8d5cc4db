// The screen of calls. agenda.tests has the order of its rows.
import test_tabs { BrowserTab, css }
import server/scenarios { becomes_true }
import ./helpers { Festival, august_at, clock, in_festival, move_to }
import ./history
import ./people
import ./state { Title }

with scenarios, test_tabs

// The headings, and the names under them.
fn outline(tab: BrowserTab) -> List<Text> { tab.texts(css(".sheet :is(h2, h3)")) }

test "Calls opens on my own critics, with their invitations, contact details and latest note" {
  in_festival(festival => {
    Festival { office, b, .. } = festival
    for note in ["No answer", "Left a voicemail"] {
      office.ann.send(Server.history.add_note(b, note))
    }

    tab = office.ann.open_tab("/")
    tab.click("Calls")
    expect outline(tab) == ["To invite", "B", "A", "Ask for dates", "C"]
    expect tab.texts(css(".invitation p > *")) == [
      "Lear",
      "5 left to sell · chase until Wed 11 Aug, 14:00",
      "Hamlet",
      "3 left to sell · chase until Wed 11 Aug, 19:30",
      "Lear",
      "5 left to sell · chase until Sat 14 Aug, 14:00",
      "Hamlet",
      "3 left to sell · chase until Thu 12 Aug, 19:30",
    ]
    expect tab.count(css(".contact a", text: "07700 900123")) == 3
    expect tab.texts(css(".note")) == ["Left a voicemail"]
  })
}

test "anyone can switch to a colleague's sheet or to Not taken, without the contact details" {
  in_festival(festival => {
    tab = festival.office.bo.open_tab("/calls")
    expect outline(tab) == [] and tab.is_visible("Nobody to call")
    tab.click("Not taken")
    expect outline(tab) == ["To invite", "D"] and tab.count(css(".contact")) == 0
    expect tab.texts(css(".invitation p > *"))
      == ["Lear", "2 left to sell · chase until Thu 12 Aug, 14:00"]

    tab.click("A colleague's")
    expect tab.texts(css("[role=menuitem]")) == ["Ann", "Publicist"]
    tab.click("Ann")
    expect outline(tab) == ["To invite", "B", "A", "Ask for dates", "C"]
    expect tab.texts(css(".sheets [aria-current]")) == ["Ann"] and tab.count(css(".contact")) == 0
  })
}

test "someone who has been disabled isn't offered as a colleague" {
  in_festival(festival => {
    office = festival.office
    office.pat.send(Server.people.set_disabled(office.bo_id, true))
    expect office.ann.send(Server.call_sheet.colleagues()).map(it => it.name) == ["Publicist"]
  })
}

test "a row shows three invitations, and the rest are a click away" {
  in_festival(festival => {
    office = festival.office
    for title in ["Medea", "Faust", "Equus"] {
      _ = office.add_show(Title.of(title) else never, [12, 15], clock(10, 0))
    }

    tab = office.bo.open_tab("/calls/not-taken")
    expect tab.texts(css(".invitation a")) == ["Lear", "Equus", "Faust"]
    tab.click("1 more invitation")
    expect tab.texts(css(".invitation a")) == ["Lear", "Equus", "Faust", "Medea"]
    tab.click("Fewer")
    expect tab.count(css(".invitation")) == 3
  })
}

test "a row has its cancellations and overdue reviews, whatever its heading" {
  in_festival(festival => {
    Festival { office, lear, b, .. } = festival
    office.book(b, 11)
    lear.decline(b)
    move_to(august_at(12, 12))
    tab = office.ann.open_tab("/calls")
    expect outline(tab) == ["To invite", "A", "Review overdue", "B", "Ask for dates", "C"]
    late: List<Text> = ["Hamlet", "Review was due Wed 11 Aug · 2 left to sell if it's out today"]
    expect tab.texts(css(".overdue p > *")) == late

    office.set_dates(b, [11, 13])
    _ = office.add_canceled_show("Faust", b, 13)
    expect becomes_true(3s, () => outline(tab)[..2] == ["To tell", "B"])
    expect tab.texts(css(".cancellation p > *"))
      == ["Faust", "Their booking on Fri 13 Aug, 12:00 was canceled"]
    expect tab.texts(css(".overdue p > *")) == late
  })
}
