import test_tabs { BrowserTab, css }
import server/scenarios
import ../share/edinburgh
import ./helpers { Office, TestShow, august, click_all, clock, in_office, in_week }

with scenarios, test_tabs

test "a publicist adds a run of matinees with a day off, and the calendar has them in order" {
  in_office(office => {
    tab = office.pat.open_tab("/shows/{office.hamlet.id}/performances")
    tab.click("Add performances")
    tab.type("First day", "2027-08-17")
    tab.type("Last day", "2027-08-19")
    tab.type("Starts at", "14:00")
    tab.click("Wed 18 Aug")
    tab.click("Add to the run")
    expect tab.is_visible("Added 2 performances.")
    expect tab.texts(css(".ticket strong"))[8..] == ["14:00", "19:30", "19:30", "14:00"]
    expect tab.texts(css(".today .wide-only")) == ["9 Aug"]
    expect tab.count(css(".past .ticket")) == 1
  })
}

test "a publicist cancels a performance, reinstates it, and deletes it" {
  in_office(office => {
    tab = office.pat.open_tab("/shows/{office.hamlet.id}/performances")
    tab.click("Change Thu 12 Aug, 19:30")
    tab.click("Cancel performance")
    tab.click("Cancel it")
    expect office.hamlet.listing(12).is_canceled and tab.count(css(".canceled")) == 1
    tab.click("Change Thu 12 Aug, 19:30")
    tab.click("Reinstate")
    expect not office.hamlet.listing(12).is_canceled
    tab.click("Change Thu 12 Aug, 19:30")
    tab.click("Delete")
    tab.click("Delete it")
    expect tab.count(css(".ticket")) == 9 and not tab.is_visible("Change Thu 12 Aug, 19:30")
  })
}

test "an assistant sees the calendar, and can't change it" {
  in_office(office => {
    tab = office.ann.open_tab("/shows/{office.hamlet.id}/performances")
    expect tab.count(css(".ticket")) == 10 and tab.count(css(".ticket button")) == 0
    expect not tab.is_visible("Add performances")
    expect office.ann.send(Server.performances.cancel(Seen.of(office.hamlet.listing(12)))) fails e
      and e.kind is :forbidden
  })
}

test "a performance isn't added twice, and a slip in the dates is explained" {
  in_office(office => {
    expect add_evenings(office, [august(9)]) fails e
      and e.message.contains("already in the calendar")
    expect add_evenings(office, []) fails e and e.message == "Choose at least one day."
    expect add_evenings(office, [Date.of(9999, 12, 31) else never]) fails e
      and e.message.contains("Check the year.")
    expect add_evenings(office, august(20).through(Date.of(2028, 3, 1) else never)) fails e
      and e.message.contains("up to 200 performances")
    expect add_evenings(office, [18, 19, 19].map(august)) == 1
  })
}

test "a performance is on the day that was entered, after midnight and when the clocks change" {
  in_office(office => {
    (entered, hour, starts) = each(
      ("2027-08-20", 0, "2027-08-19T23:30:00Z"),
      ("2027-10-31", 1, "2027-10-31T00:30:00Z"),  // 01:30 comes twice.
      ("2028-03-26", 1, "2028-03-26T01:30:00Z"),  // 01:30 is skipped.
    )
    day = Date.parse(entered) else never
    _ = office.pat.send(Server.performances.add(office.hamlet.id, [day], clock(hour, 30)))
    listings = office.pat.send(Server.performances.calendar(office.hamlet.id)).listings
    expect listings.last()?.day == day and listings.last()?.starts == time.parse(starts)
  })
}

fn add_evenings(office: Office, days: [Date]) -> Int {
  office.pat.send(Server.performances.add(office.hamlet.id, days, clock(19, 30)))
}

// ## Days off

fn enter_run(tab: BrowserTab) {
  tab.click("Add performances")
  tab.type("First day", "2027-08-06")
  tab.type("Last day", "2027-08-28")
  tab.type("Starts at", "19:30")
}

// The form has 6 to 28 August, with the 16th and the 23rd unticked.
fn form_with_days_off(lear: TestShow) -> BrowserTab {
  tab = lear.publicist.open_tab("/shows/{lear.id}/performances")
  enter_run(tab)
  click_all(tab, ["Mon 16 Aug", "Mon 23 Aug"])
  tab
}

fn days_played(show: TestShow) -> List<Date> {
  show.publicist.send(Server.performances.calendar(show.id)).listings.map(it => it.day)
}

fn all_but(days_off: [Int], first: Int, last: Int) -> List<Date> {
  august(first).through(august(last)).filter(day => not days_off.has(day.day))
}

test "the days off stay off while a date is typed over" {
  in_week(office => {
    lear = office.add_lear(days: [])

    // A date field has the first of these values after one key, and the second after two.
    (field, midway, typed, added, first, last) = each(
      ("Last day", "2027-08-03", "2027-08-30", 23, 6, 30),
      ("First day", "", "2027-08-07", 20, 7, 28),
    )
    tab = form_with_days_off(lear)
    for text in [midway, typed] { tab.type(field, text) }
    tab.click("Add to the run")
    expect tab.is_visible("Added {added} performances.")
    expect days_played(lear) == all_but([16, 23], first, last)
  })
}

test "a day stays off until it's ticked or the form is closed, even while it's outside the run" {
  in_week(office => {
    lear = office.add_lear(days: [])
    tab = form_with_days_off(lear)
    for text in ["2027-08-20", "", "2027-08-28"] { tab.type("Last day", text) }
    expect not tab.is_checked("Mon 16 Aug") and not tab.is_checked("Mon 23 Aug")
    tab.click("Mon 16 Aug")
    tab.click("Add to the run")
    expect tab.is_visible("Added 22 performances.") and days_played(lear) == all_but([23], 6, 28)

    enter_run(tab)
    expect tab.count(css(".day-box :checked")) == 23
    tab.click("Mon 9 Aug")
    tab.click("Cancel")
    enter_run(tab)
    expect tab.count(css(".day-box :checked")) == 23
  })
}

// Each day is in August, and none is an empty field.
type FormDay = Int where 12 <= it <= 19
type FormStep = first(FormDay?) | last(FormDay?) | press(FormDay)

test "whatever is typed and ticked, the days added are those in the run that weren't left unticked" (
  steps: [FormStep; 16],
) {
  in_week(office => {
    lear = office.add_lear(days: [])
    tab = lear.publicist.open_tab("/shows/{lear.id}/performances")
    enter_run(tab)
    var first: Int? = 6, last: Int? = 28, days_off = Set<Int>()
    for step in steps {
      match step {
        :first(day) => {
          tab.type("First day", day.map(it => "{august(it)}") else "")
          first = day.map(it => Int(it))
        }
        :last(day) => {
          tab.type("Last day", day.map(it => "{august(it)}") else "")
          last = day.map(it => Int(it))
        }
        :press(day) => if first is some(start) and start <= day <= (last else start) {
          tab.click(edinburgh.day_text(august(day)))
          if not days_off.swap_remove(day) { _ = days_off.add(day) }
        }
      }
    }

    tab.type("First day", "2027-08-11")
    tab.type("Last day", "2027-08-18")
    tab.click("Add to the run")
    expect days_played(lear) == all_but(days_off.into_list(), 11, 18)
  })
}
