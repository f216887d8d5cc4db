import test_tabs { css }
import server/scenarios { TestClient, start, write_file }
import ./account { signed_in }
import ./helpers { august, august_at, click_all, critic_details, evening, in_office, set_clock }
import ./invitations
import ./main { play }
import ./people
import ./prospects
import ./state { Stage }

with scenarios, test_tabs

const already_listed = "They're already on the list, with that outlet."

test "a publicist adds a critic, and the table has their coming dates" {
  in_office(office => {
    _ = office.add_critic("Abe", [8], 0)
    tab = office.pat.open_tab("/critics")
    tab.click("Add a critic")
    tab.type("Name", "Lyn")
    tab.type("Outlet", "The Scotsman")
    tab.type("Usual days to publish", "3")
    click_all(tab, ["Sat 14 Aug", "Tue 10 Aug", "Wed 11 Aug"])
    tab.click("Add critic")
    expect tab.texts(css("tbody td")) == [
      "Abe", "The Stage", "0", "No dates to come", "Nobody",
      "Lyn", "The Scotsman", "3", "10–11 Aug, 14 Aug", "Nobody",
    ]
  })
}

test "a publicist edits a critic, whose past dates are kept" {
  in_office(office => {
    lyn = office.add_critic("Lyn", [8, 10])
    tab = office.pat.open_tab("/critics/{lyn}")
    tab.click("Edit critic")
    tab.type("Phone", "0131 496 0000")
    tab.click("Every day")
    tab.click("Save")
    expect tab.is_visible("9–22 Aug") and office.card(lyn).free_days.has(august(8))
    expect tab.attribute("0131 496 0000", "href") == "tel:01314960000"
  })
}

test "a critic can't be entered twice, however their name is typed" {
  in_office(office => {
    _ = office.add_critic("Lyn Gordon", [10])
    expect office.add_critic(each("Lyn Gordon", " lyn  GORDON"), [11]) fails e
      and e.message == already_listed
  })
}

test "a name that's pasted, or typed on a phone, isn't taken for a new critic" {
  in_office(office => {
    _ = office.anns_critic("Lyn O'Neil", [10])
    spelling = each("Lyn O\u{2019}Neil", "Lyn\u{a0}O'Neil", "Lyn O'Neil\u{200b}")
    expect office.add_critic(spelling, [10]) fails e and e.message == already_listed
  })
}

// Returns the refusal, if there is one.
fn enter(publicist: TestClient, name: Str, outlet: Str) -> Text? {
  _ = publicist.send(Server.critics.add(critic_details(name, [], outlet: outlet))) catch e {
    return e.message
  }

  none
}

test "an outlet that's spaced differently doesn't make a new critic, when adding or editing" {
  in_office(office => {
    expect enter(office.pat, "Alpha", "Daily Note") is none
    expect enter(office.pat, "Alpha", "DailyNote") == already_listed

    weekly = office.add_critic("Alpha", [], outlet: "Weekly Note")
    tab = office.pat.open_tab("/critics/{weekly}")
    tab.click("Edit critic")
    tab.type("Outlet", "DailyNote")
    tab.click("Save")
    expect tab.is_visible(already_listed) and office.card(weekly).outlet == "Weekly Note"
  })
}

test "nor does a name with other spaces, or another kind of i" {
  in_office(office => {
    (first, second) = each(
      ("A.B. Bravo", "A. B. Bravo"),
      ("Echo-Golf", "Echo - Golf"),
      ("Işık", "IŞIK"),
      ("İpek", "ipek"),
    )
    expect enter(office.pat, first, "Note") is none
    expect enter(office.pat, second, "Note") == already_listed
  })
}

test "an accent makes a new critic, and so does a word that moves from the name to the outlet" {
  in_office(office => {
    for (name, outlet) in [
      ("Café", "Note"), ("Cafe", "Note"), ("Kilo Lima", "Note"), ("Kilo", "Lima Note"),
    ] {
      expect enter(office.pat, name, outlet) is none
    }
  })
}

// A data folder from a release in which spaces told names apart. Alpha of "Daily Note" is held by
// Jo Ann and booked for Hamlet on 11 August, and Alpha of "DailyNote" by JoAnn for the 12th.
const twins = embed "golden/twins/"

test "pairs that are already on file keep their holders and bookings, and can be edited" {
  play(() => {
    for (name, contents) in twins { write_file("twins/{name}", contents) }
    start(["DATA=twins"])
    set_clock(august_at(10, 12))
    publicist = signed_in("admin")
    for card in publicist.send(Server.critics.list()) {
      tab = publicist.open_tab("/critics/{card.id}")
      tab.click("Edit critic")
      tab.type("Phone", "0131 496 0000")
      tab.click("Save")
    }

    cards = publicist.send(Server.critics.list())
    expect cards.map(card => "{card.outlet}: {card.holder?.name else "nobody"}")
      == ["Daily Note: Jo Ann", "DailyNote: JoAnn"]
    expect cards.all(card => card.contact?.phone == "0131 496 0000")
    expect cards.map(card => publicist.send(Server.prospects.for_critic(card.id))[0].stage)
      == [11, 12].map(day => Stage.booked(evening(day)))
    expect enter(publicist, "Alpha", "Daily  NOTE") == already_listed

    // Someone who shares a name can be invited again under it.
    publicist.send(Server.people.invite("JoAnn", "joann@example.com", :assistant))
  })
}

test "an edit from an old screen doesn't undo a newer one" {
  in_office(office => {
    (lyn, first) = (office.add_critic("Lyn", [10]), critic_details("Lyn", [10]))
    _ = office.pat.send(Server.critics.update(lyn, Edit.of(first, critic_details("Lyn", [12]))))
    late = Server.critics.update(lyn, Edit.of(first, critic_details("Lynne", [10])))
    expect office.pat.send(late) fails e and e.code == "changed_elsewhere"
  })
}

test "an assistant can't add or edit a critic, or see how to reach them" {
  in_office(office => {
    lyn = office.add_critic("Lyn", [10])
    tab = office.ann.open_tab("/critics")
    expect not tab.is_visible("Add a critic")
    tab.click("Lyn")
    expect not tab.is_visible("Edit critic") and not tab.screen().contains("07700")
    expect office.ann.send(Server.critics.one(lyn)).contact is none
    expect office.ann.send(Server.critics.add(critic_details("Abe", []))) fails e
      and e.kind is :forbidden
  })
}

test "a publicist deletes a critic, but not while they're booked" {
  in_office(office => {
    lyn = office.anns_critic("Lyn", [10])
    office.hamlet.book(lyn, 10)
    expect office.pat.send(Server.critics.delete(lyn, Seen.of("Lyn"))) fails e
      and e.message == "Lyn has a booking or a review, so they can't be deleted."

    office.hamlet.cancel(10)
    office.ann.send(Server.invitations.reopen(office.hamlet.seen(lyn, :bumped(evening(10)))))
    tab = office.pat.open_tab("/critics/{lyn}")
    click_all(tab, ["Edit critic", "Delete", "Delete for good"])
    expect tab.address() == "/critics" and tab.is_visible("No critics yet")
    expect office.ann.send(Server.history.add_note(lyn, "Hello")) fails e
      and e.message == "That critic is no longer on the list."
  })
}

test "the picker dashes the days that have no performance, including a canceled one" {
  in_office(office => {
    office.hamlet.cancel(12)
    tab = office.pat.open_tab("/critics")
    tab.click("Add a critic")
    expect tab.texts(css(".day-box.muted")) == [12, 16, 19, 20, 21, 22].map(day => "{day} Aug")
  })
}
