import calls { Edit }
import test_tabs { css }
import server/scenarios
import ./helpers { in_office }

with scenarios, test_tabs

test "a critic's history says who did what, newest first" {
  in_office(office => {
    lyn = office.anns_critic("Lyn", [10])
    office.hamlet.book(lyn, 10)
    office.hamlet.cancel(10)
    tab = office.ann.open_tab("/critics/{lyn}")
    tab.type("Note", "She was very nice about it")
    tab.click("Add note")
    tab.click("Let go")
    expect tab.texts(css(".history p")) == [
      "Let them go",
      "She was very nice about it",
      "Hamlet: canceled Tue 10 Aug, 19:30, which they were booked for",
      "Hamlet: booked them for Tue 10 Aug, 19:30",
      "Took them on",
    ]
    expect tab.texts(css(".history small"))
      == ["Ann", "Ann", "Publicist", "Publicist", "Ann"].map(name => "{name} · Mon 9 Aug, 10:00")
    expect not tab.is_visible("Add note")
  })
}

test "the call list shows everyone the latest note, which only a holder can add" {
  in_office(office => {
    lyn = office.anns_critic("Lyn", [10])
    office.ann.send(Server.history.add_note(lyn, "No answer"))
    tab = office.ann.open_tab("/shows/{office.hamlet.id}")
    tab.click("More for Lyn")
    tab.click("Add a note")
    tab.type("Note", "Ring after two")
    tab.click("Add note")
    tab.click("More for Lyn")
    tab.click("Let go")

    expect office.bo.open_tab("/shows/{office.hamlet.id}").texts(css(".note")) == ["Ring after two"]
    expect office.bo.send(Server.history.add_note(lyn, "Hello")) fails e
      and e.message == "Take Lyn first."
  })
}

test "an assistant can't sign a note as someone else by taking their name" {
  in_office(office => {
    lyn = office.anns_critic("Lyn", [10])
    renaming = Server.account.rename(Edit.of("Ann", each("Publicist", "bo", "B\u{200b}o")))
    expect office.ann.send(renaming) fails e and e.message.contains("already has that name")
    office.ann.send(Server.history.add_note(lyn, "Don't ring her again"))
    expect office.bo.open_tab("/critics/{lyn}").texts(css(".history small"))[0].starts_with("Ann")
  })
}

test "a long history goes on to a second page" {
  in_office(office => {
    lyn = office.add_critic("Lyn", [10])
    for number in 1..=52 { office.pat.send(Server.history.add_note(lyn, "{number}")) }
    tab = office.bo.open_tab("/critics/{lyn}")
    expect tab.texts(css(".history p")).last() == "3"
    tab.click("Older")
    expect tab.texts(css(".history p")) == ["2", "1"]
  })
}
