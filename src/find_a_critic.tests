// "Find a critic", at the top of Calls. matching.tests has the ways to write a name or a number.
import calls { Seen }
import test_tabs { BrowserTab, css }
import server/scenarios { TestClient, becomes_true, wait }
import ./call_sheet
import ./helpers {
  Office, TestShow, august_at, click_all, friday, heading_name, in_week, invitations_on, outline,
  set_clock,
}
import ./holds { Holding }
import ./state { Contact, Label, Stage }
import ./history

with scenarios, test_tabs

// `alpha` to `delta` are critics' ids.
data Critics { lear: TestShow, alpha: Text, bravo: Text, cafe: Text, delta: Text }

// Adds Lear and four critics. Ann holds Alpha and Bravo, Bo holds Café, and nobody holds Delta.
// They're entered in reverse, so that their ids aren't in order of name.
fn add_critics(office: Office) -> Critics {
  lear = office.add_lear()
  delta = office.add_critic("Delta", [12], 2, "Festival Radio", Contact {})
  third = Contact { phone: "(0131) 496 0123", email: "third@example.com" }
  cafe = office.add_critic("Café", [11], 0, "Weekly Note", third)
  second = Contact { phone: "+44 (0)7700 900456", email: "second@example.com" }
  bravo = office.add_critic("Bravo", [9], 0, "Weekly Note", second)
  first = Contact { phone: "07700 900123", email: "first@example.com" }
  alpha = office.add_critic("Alpha", [10, 11, 12, 13, 14], 1, "Daily Note", first)
  for id in [alpha, bravo] { office.ann.send(Server.holds.take_on(id)) }
  office.bo.send(Server.holds.take_on(cafe))
  Critics { lear, alpha, bravo, cafe, delta }
}

fn names(client: TestClient, typed: Str) -> List<Text> {
  client.send(Server.call_sheet.find(typed)).map(row => Text(row.card.name))
}

test "a search looks through the whole list, and gives each critic once, as on their sheet" {
  in_week(office => {
    Critics { alpha, cafe, delta, .. } = add_critics(office)
    office.hamlet.book(cafe, 11)
    office.hamlet.cancel(11)
    expect office.put_off(alpha, friday) is none
    office.ann.send(Server.history.add_note(alpha, "Left a voicemail"))

    // This is in every name, and in some outlets and addresses too.
    found = office.pat.send(Server.call_sheet.find("a"))
    expect found.map(row => "{heading_name(row)} {row.card.name}")
      == ["later Alpha", "none Bravo", "to_tell Café", "to_invite Delta"]
    expect found.filter(row => row.heading is not none)
      == [alpha, cafe, delta].map(id => office.row(id))
    expect names(office.pat, "  ") == []
  })
}

test "critics are found in order of name and then outlet, whatever their capitals and accents" {
  in_week(office => {
    _ = add_critics(office)
    for (name, outlet) in [
      ("Zed", "A Post"), ("Eve", "Post"), ("eve", "Évening Post"), ("Émile", "Post"),
    ] {
      _ = office.add_critic(name, [], outlet: outlet, contact: Contact {})
    }

    expect names(office.bo, "post") == ["Émile", "eve", "Eve", "Zed"]
  })
}

test "a number or an address finds a critic only for their holder and publicists" {
  in_week(office => {
    Critics { cafe, .. } = add_critics(office)
    expect names(office.pat, "0123") == ["Alpha", "Café"]
    expect names(office.ann, "0123") == ["Alpha"] and names(office.bo, "0123") == ["Café"]
    expect names(office.ann, "example.com") == ["Alpha", "Bravo"]
    expect office.ann.send(Server.call_sheet.find("cafe")).map(row => row.card.contact) == [none]

    held = Seen.of(Holding { critic_id: cafe, holder_id: office.bo_id })
    office.pat.send(Server.holds.hand_over(held, none))
    for typed in ["0131 496 0123", "third@example.com"] {
      expect names(office.ann, typed) == [] and names(office.bo, typed) == []
    }

    office.ann.send(Server.holds.take_on(cafe))
    expect names(office.ann, "0131 496 0123") == ["Café"]
  })
}

test "a number is found with dots, 44 or 0044 on either side, by those who may see it" {
  in_week(office => {
    for (name, phone) in [
      ("Alpha", "+44 7700 900777"),
      ("Bravo", "07700.900888"),
      ("Delta", "0044 7700 900999"),
      ("Echo", "07700 900044"),
    ] {
      contact = Contact { phone: Label.of(phone) else never }
      _ = office.add_critic(name, [], outlet: "Note", contact: contact)
    }

    for (typed, found) in [
      ("447700900777", "Alpha"),
      ("44 7700 900777", "Alpha"),
      ("0044 7700 900777", "Alpha"),
      ("07700 900888", "Bravo"),
      ("+44 7700.900.888", "Bravo"),
      ("07700 900999", "Delta"),
      ("0044", "Delta Echo"),
    ] {
      expect names(office.pat, typed).join(" ") == found and names(office.ann, typed) == []
    }
  })
}

// ## The page

const field = "Find a critic"

// Each row as "Alpha: To invite, Held by Ann".
fn results(tab: BrowserTab) -> List<Text> {
  (found, places) = (tab.texts(css(".found .sheet h3")), tab.texts(css(".place > *")))
  List.filled_by(found.size, i => "{found[i]}: {places[2 * i]}, {places[2 * i + 1]}")
}

fn look_for(tab: BrowserTab, typed: Str) -> List<Text> {
  tab.type(field, typed)
  results(tab)
}

test "a number or an address finds a critic from any sheet, which is back when the field is empty" {
  set_time_limit(2m)
  in_week(office => {
    _ = add_critics(office)
    tab = office.ann.open_tab("/calls")
    tab.click("Not taken")
    for typed in ["+44 7700 900123", "07700-900123", " FIRST@ "] {
      expect look_for(tab, typed) == ["Alpha: To invite, Held by Ann"]
      expect outline(tab) == ["Alpha"] and invitations_on(tab) == ["Lear 5", "Hamlet 3"]
      expect tab.is_focused(field) and tab.address() == "/calls/not-taken"
    }

    for blank in ["", "   "] {
      tab.type(field, "alpha")
      tab.type(field, blank)
      expect outline(tab) == ["To invite", "Delta"] and tab.count(css(".found, .place")) == 0
    }
  })
}

test "a critic who is on no sheet is found, and can be given a date from their row" {
  in_week(office => {
    _ = add_critics(office)
    tab = office.ann.open_tab("/calls")
    expect outline(tab) == ["To invite", "Alpha"]
    expect look_for(tab, "07700 900456") == ["Bravo: No call needed, Held by Ann"]
    click_all(tab, ["More for Bravo", "Change dates", "Wed 11 Aug", "Save dates"])
    expect tab.value(field) == "07700 900456"
    expect results(tab) == ["Bravo: To invite, Held by Ann"]
    expect invitations_on(tab) == ["Lear 5", "Hamlet 3"]
    tab.type(field, "")
    expect outline(tab) == ["To invite", "Bravo", "Alpha"]
  })
}

test "a colleague's critic is found by name or outlet, with no buttons or contact details" {
  in_week(office => {
    _ = add_critics(office)
    tab = office.ann.open_tab("/calls")
    expect look_for(tab, "note") == [
      "Alpha: To invite, Held by Ann",
      "Bravo: No call needed, Held by Ann",
      "Café: To invite, Held by Bo",
    ]
    expect tab.is_visible("3 critics found")
    expect look_for(tab, "CAFE") == ["Café: To invite, Held by Bo"]
    expect tab.count(css(".found :is(button, .contact)")) == 0

    expect look_for(tab, "0131 496") == [] and tab.is_visible("No critics found")
    expect tab.screen().contains("A number or an address finds only the critics whom you hold.")
    expect not tab.received_text().contains("third@")
  })
}

test "a publicist finds anyone by number or address, and searching writes nothing" {
  in_week(office => {
    Critics { alpha, bravo, cafe, delta, .. } = add_critics(office)
    ids = [alpha, bravo, cafe, delta]
    before = ids.map(id => (office.card(id), office.history(id)))
    tab = office.pat.open_tab("/calls")
    tab.type(field, "0123")
    expect outline(tab) == ["Alpha", "Café"] and not tab.is_visible("Nobody to call")
    tab.type(field, "123")
    expect outline(tab) == [] and tab.is_visible("No critics found")
    expect not tab.screen().contains("whom you hold")
    tab.type(field, "+44 131 496")
    expect outline(tab) == ["Café"] and not tab.is_visible("No critics found")
    tab.type(field, "example.com")
    expect outline(tab) == ["Alpha", "Bravo", "Café"]
    expect ids.map(id => (office.card(id), office.history(id))) == before
  })
}

test "a critic is taken and booked from their row, which follows a change of holder" {
  in_week(office => {
    Critics { delta, .. } = add_critics(office)
    tab = office.bo.open_tab("/calls")
    expect look_for(tab, "delta") == ["Delta: To invite, Not taken"]
    tab.click("Take Delta")
    expect tab.is_visible("Delta is on your sheet now.")
    click_all(tab, ["Book Delta for Lear", "Book Thu 12 Aug, 14:00"])
    expect office.stages(delta) == [Stage.booked(august_at(12, 14)), :open]
    expect results(tab) == ["Delta: No call needed, Held by Bo"]
    expect tab.is_visible("More for Delta")

    held = Seen.of(Holding { critic_id: delta, holder_id: office.bo_id })
    office.pat.send(Server.holds.hand_over(held, office.ann_id))
    expect becomes_true(3s, () => results(tab) == ["Delta: No call needed, Held by Ann"])
    expect tab.count(css(".found :is(button, .contact)")) == 0
  })
}

test "an open search follows the clock" {
  in_week(office => {
    Critics { alpha, .. } = add_critics(office)
    expect office.put_off(alpha, friday) is none
    tab = office.ann.open_tab("/calls")
    expect look_for(tab, "alpha") == ["Alpha: Later, Held by Ann"]
    expect tab.texts(css(".ring-back")) == ["Ring back Fri 13 Aug, 10:00"]
    set_clock(friday)
    expect becomes_true(3s, () => results(tab) == ["Alpha: Ring back now, Held by Ann"])
    expect invitations_on(tab) == ["Lear 2"]
  })
}

test "a dialog outlasts its result, and the sheet comes back up to date" {
  set_time_limit(2m)
  in_week(office => {
    Critics { alpha, .. } = add_critics(office)
    tab = office.ann.open_tab("/calls")
    tab.type(field, "900123")
    click_all(tab, ["More for Alpha", "Add a note"])
    tab.type("Note", "Rang back")
    office.ann.send(Server.holds.let_go(alpha))
    expect becomes_true(3s, () => outline(tab) == [])
    expect tab.value("Note") == "Rang back"
    wait(1s)
    tab.click("Cancel")
    tab.type(field, "")
    expect tab.is_visible("Nobody to call")
  })
}

test "taking a critic who needs no call doesn't say that they're on a sheet" {
  in_week(office => {
    Critics { lear, delta, .. } = add_critics(office)
    lear.decline(delta)
    tab = office.bo.open_tab("/calls")
    expect look_for(tab, "radio") == ["Delta: No call needed, Not taken"]
    tab.click("Take Delta")
    expect tab.is_visible("Delta is yours now.")
  })
}

test "the text outlasts a change of sheet and a visit to a critic, but isn't stored" {
  set_time_limit(2m)
  in_week(office => {
    _ = add_critics(office)
    tab = office.ann.open_tab("/calls")
    tab.type(field, "900123")
    tab.press_in(field, "enter")
    tab.click("Not taken")
    expect outline(tab) == ["Alpha"]
    tab.click("Alpha")
    tab.back()
    expect outline(tab) == ["Alpha"] and tab.value(field) == "900123"
    tab.reload()
    expect outline(tab) == ["To invite", "Delta"] and tab.value(field) == ""
  })
}

test "in an outage, the last results aren't passed off as those for the new text" {
  set_time_limit(2m)
  in_week(office => {
    _ = add_critics(office)
    tab = office.ann.open_tab("/calls")
    tab.type(field, "900123")
    tab.set_network(:offline)
    tab.type(field, "900456")
    expect tab.count(css(".found.stale")) == 1
    wait(1m)
    expect outline(tab) == [] and tab.count(css(".found .alert")) == 1
    tab.set_network(:ok)
    expect becomes_true(10s, () => outline(tab) == ["Bravo"])
  })
}

test "the results fit a phone" {
  in_week(office => {
    alpha = add_critics(office).alpha
    expect office.put_off(alpha, friday) is none
    tab = office.ann.open_tab("/calls")
    tab.resize(360, 740)
    tab.type(field, "note")
    expect outline(tab) == ["Alpha", "Bravo", "Café"]
    expect not tab.overflows_horizontally(css("html"))
  })
}
