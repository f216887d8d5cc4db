import test_tabs { css }
import server/scenarios
import ./helpers { Office, august, clock, in_office }

with scenarios, test_tabs

test "a publicist adds a run of matinees with a day off, and the calendar has them in order" {
  in_office(office => {
    tab = office.pat.open_tab("/shows/{office.show_id}/performances")
    tab.click("Add performances")
    tab.type("First day", "2027-08-17")
    tab.type("Last day", "2027-08-19")
    tab.type("Starts at", "14:00")
    tab.click("Wed 18 Aug")
    tab.click("Add to the run")
    expect tab.is_visible("Added 2 performances.")
    expect tab.texts(css(".ticket strong"))[8..] == ["14:00", "19:30", "19:30", "14:00"]
    expect tab.texts(css(".today .wide-only")) == ["9 Aug"]
    expect tab.count(css(".past .ticket")) == 1
  })
}

test "a publicist cancels a performance, reinstates it, and deletes it" {
  in_office(office => {
    tab = office.pat.open_tab("/shows/{office.show_id}/performances")
    tab.click("Change Thu 12 Aug, 19:30")
    tab.click("Cancel performance")
    tab.click("Cancel it")
    expect office.listing(12).is_canceled and tab.count(css(".canceled")) == 1
    tab.click("Change Thu 12 Aug, 19:30")
    tab.click("Reinstate")
    expect not office.listing(12).is_canceled
    tab.click("Change Thu 12 Aug, 19:30")
    tab.click("Delete")
    tab.click("Delete it")
    expect tab.count(css(".ticket")) == 9 and not tab.is_visible("Change Thu 12 Aug, 19:30")
  })
}

test "an assistant sees the calendar, and can't change it" {
  in_office(office => {
    tab = office.ann.open_tab("/shows/{office.show_id}/performances")
    expect tab.count(css(".ticket")) == 10 and tab.count(css(".ticket button")) == 0
    expect not tab.is_visible("Add performances")
    expect office.ann.send(Server.performances.cancel(Seen.of(office.listing(12)))) fails e
      and e.kind is :forbidden
  })
}

test "a performance isn't added twice, and a slip in the dates is explained" {
  in_office(office => {
    expect add_evenings(office, [august(9)]) fails e
      and e.message.contains("already in the calendar")
    expect add_evenings(office, []) fails e and e.message == "Choose at least one day."
    expect add_evenings(office, [Date.of(9999, 12, 31) else never]) fails e
      and e.message.contains("Check the year.")
    expect add_evenings(office, august(20).through(Date.of(2028, 3, 1) else never)) fails e
      and e.message.contains("up to 200 performances")
    expect add_evenings(office, [18, 19, 19].map(august)) == 1
  })
}

test "a performance is on the day that was entered, after midnight and when the clocks change" {
  in_office(office => {
    (entered, hour, starts) = each(
      ("2027-08-20", 0, "2027-08-19T23:30:00Z"),
      ("2027-10-31", 1, "2027-10-31T00:30:00Z"),  // 01:30 comes twice.
      ("2028-03-26", 1, "2028-03-26T01:30:00Z"),  // 01:30 is skipped.
    )
    day = Date.parse(entered) else never
    _ = office.pat.send(Server.performances.add(office.show_id, [day], clock(hour, 30)))
    listings = office.pat.send(Server.performances.calendar(office.show_id)).listings
    expect listings.last()?.day == day and listings.last()?.starts == time.parse(starts)
  })
}

fn add_evenings(office: Office, days: [Date]) -> Int {
  office.pat.send(Server.performances.add(office.show_id, days, clock(19, 30)))
}
