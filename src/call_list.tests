// Hamlet has these left, each at 19:30: 9, 10, 11, 12, 13, 14, 15, 17 and 18 August.
import test_tabs { BrowserTab, css }
import server/scenarios { becomes_true }
import ./helpers {
  Office, august_at, click_all, evening, in_office, in_week, outline, set_clock, summaries,
}

with scenarios, test_tabs

fn add_critics(office: Office) {
  _ = office.add_critic("Abe", [9, 17], 5)  // 9 + 5 is the 14th, which leaves 15, 17 and 18.
  _ = office.anns_critic("Bea", [8, 10, 13, 17], 1)  // 10 + 1 leaves 12 to 15, 17 and 18.
  _ = office.add_critic("Cal", [14], 4)  // 14 + 4 is the last night.
  _ = office.add_critic("Dot", [8, 16], 0)  // One has passed, and the other is the day off.
  _ = office.add_critic("Aa", [14, 17], 0)  // This ties with Abe, but can wait longer.
}

test "critics are ranked by what they'd leave to sell, and each has a time to give up" {
  in_office(office => {
    add_critics(office)
    tab = office.bo.open_tab("/")
    tab.click("Hamlet")
    expect outline(tab)
      == ["Bea", "Abe", "Aa", "No longer worth chasing for this run", "Cal", "Dot"]
    expect tab.texts(css(".value strong")) == ["6", "3", "3", "0", "0"]
    expect tab.texts(css(".timing > *")) == [
      "Earliest Tue 10 Aug, 19:30 · review Wed 11 Aug",
      "Chase until Fri 13 Aug, 19:30",
      "Earliest Mon 9 Aug, 19:30 · review Sat 14 Aug",
      "Chase until 19:30 today",
      "Earliest Sat 14 Aug, 19:30 · review Sat 14 Aug",
      "Chase until Tue 17 Aug, 19:30",
      "Earliest Sat 14 Aug, 19:30 · review Wed 18 Aug",
      "Too late for this run",
      "Can't attend any performance that's left",
    ]
  })
}

test "the strip draws the visit, the wait and what's left, and leaves out a canceled night" {
  in_office(office => {
    _ = office.add_critic("Bea", [10, 13, 17], 2)
    office.hamlet.cancel(14)
    tab = office.bo.open_tab("/shows/{office.hamlet.id}")
    expect tab.texts(css(".strip .mark-before")) == ["9"]
    expect tab.texts(css(".strip .mark-visit")) == ["10"]
    expect tab.texts(css(".strip .mark-waiting")) == ["11", "12"]
    expect tab.texts(css(".strip .mark-to_sell")) == ["13", "15", "17", "18"]
    expect tab.texts(css(".strip .mark-canceled")) == ["14"]
    expect tab.texts(css(".strip .free")) == ["10", "13", "17"]
    expect tab.texts(css(".strip .last-call")) == ["13"]
    expect tab.texts(css(".value strong")) == ["4"]
  })
}

test "an open call list drops a critic as their last performance starts" {
  in_office(office => {
    add_critics(office)
    set_clock(evening(9) - 1m)
    tab = office.bo.open_tab("/shows/{office.hamlet.id}")
    expect tab.texts(css(".spent h3")) == ["Cal", "Dot"]
    expect becomes_true(70s, () => tab.texts(css(".spent h3")) == ["Abe", "Cal", "Dot"])
  })
}

test "an assistant takes a critic from the list, and narrows it" {
  in_office(office => {
    add_critics(office)
    tab = office.bo.open_tab("/shows/{office.hamlet.id}")
    expect not tab.is_visible("Take Bea") and not tab.is_visible("More for Bea")
    tab.click("Take Abe")
    expect tab.count(css(".contact")) == 1
    tab.click("Mine")
    expect tab.texts(css(".call h3")) == ["Abe"]
    tab.click("Not taken")
    expect tab.texts(css(".call h3")) == ["Aa", "Cal", "Dot"]
    tab.type("Search", "dot")
    expect tab.texts(css(".call h3")) == ["Dot"]
    tab.type("Search", "nobody")
    expect tab.is_visible("No critics match")
  })
}

test "a new date from the critic moves them up the list" {
  in_office(office => {
    _ = (office.anns_critic("Cal", [14], 4), office.add_critic("Abe", [14], 0))
    tab = office.ann.open_tab("/shows/{office.hamlet.id}")
    tab.click("More for Cal")
    tab.click("Change dates")
    tab.click("Mon 9 Aug")
    tab.click("Save dates")
    expect tab.texts(css(".call h3")) == ["Cal", "Abe"]
    expect tab.texts(css(".value strong")) == ["4", "3"]
  })
}

test "with no critics, the list says so" {
  in_office(office => {
    expect office.ann.open_tab("/shows/{office.hamlet.id}").is_visible("Nobody to call")
  })
}

test "once the run is over, the list says that there's nothing to sell" {
  in_office(office => {
    add_critics(office)
    set_clock(august_at(18, 20))
    tab = office.pat.open_tab("/shows/{office.hamlet.id}")
    expect tab.has_text(css(".alert"), "no performances to come") and tab.count(css(".spent")) == 5
    expect not tab.is_visible("Book Bea")
  })
}

// ## Critics with no dates

const spent = "No longer worth chasing for this run"

// Gives the scene Hamlet's call list and Echo's own screen. Echo has no dates.
fn with_echo(scene: fn(Office, BrowserTab, BrowserTab)) {
  in_week(office => {
    _ = office.add_lear(days: [])
    for (name, day) in [("Alpha", 9), ("Bravo", 11), ("Delta", 14)] {
      _ = office.add_critic(name, [day], 0)
    }

    echo = office.anns_critic("Echo", [], 0)
    list = office.ann.open_tab("/shows/{office.hamlet.id}")
    scene(office, list, office.ann.open_tab("/critics/{echo}"))
  })
}

test "a critic with no dates is to be asked for some, and is ranked once they have one" {
  with_echo((_, list, own) => {
    expect outline(list) == ["Bravo", "Ask for dates", "Echo", spent, "Alpha", "Delta"]
    expect list.texts(css(".value strong")) == ["3", "0", "0", "0"]
    expect list.texts(css(".timing"))[1..3]
      == ["No dates entered yet", "Can't attend any performance that's left"]

    // Alpha's five squares and Delta's four say "Too soon for them", and so does one of Bravo's.
    expect list.count(css(".strip .mark-before")) == 10
    expect summaries(own) == ["No longer worth chasing", "Ask for dates"]  // Lear, then Hamlet

    click_all(list, ["More for Echo", "Change dates", "Thu 12 Aug", "Save dates"])
    expect outline(list) == ["Bravo", "Echo", spent, "Alpha", "Delta"]
    expect list.texts(css(".value strong")) == ["3", "2", "0", "0"]
  })
}

test "a critic with no dates stops being worth chasing as the last performance starts" {
  with_echo((_, list, own) => {
    set_clock(evening(14) - 1m)
    expect becomes_true(5s, () => {
      outline(list) == ["Ask for dates", "Echo", spent, "Alpha", "Bravo", "Delta"]
    })

    expect summaries(own)[1] == "Ask for dates"
    set_clock(evening(14))
    expect becomes_true(5s, () => outline(list) == [spent, "Alpha", "Bravo", "Delta", "Echo"])
    expect becomes_true(5s, () => summaries(own)[1] == "No longer worth chasing")
  })
}

test "those to ask for dates go by name, and include one who is still to be told" {
  with_echo((office, list, _) => {
    (_, cy) = (office.add_critic("abe", []), office.add_critic("Cy", [13]))
    office.hamlet.book(cy, 13)
    office.hamlet.cancel(13)
    office.set_dates(cy, [])
    list.reload()
    expect outline(list) == ["Bravo", "Ask for dates", "abe", "Cy", "Echo", spent, "Alpha", "Delta"]
    expect summaries(office.bo.open_tab("/critics/{cy}"))[1]
      == "Still to be told that Fri 13 Aug, 19:30 was canceled · Ask for dates"
    list.click("Mine")
    expect outline(list) == ["Ask for dates", "Echo"]
  })
}
