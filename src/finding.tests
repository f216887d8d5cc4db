// "Find a critic", at the top of Calls. search.tests has the ways to write a name or a number.
import calls { Seen }
import server/scenarios { TestClient }
import ./call_sheet
import ./critics { CriticDetails }
import ./helpers { Office, august_at, clock, critic_details, heading_name, move_to, open_office }
import ./holds { Holding }
import ./main { play }
import ./state { Contact, Label }
import ./history

with scenarios

// `lear` is the same office, but its helpers work on Lear. The rest are critics' ids.
data Cast { office: Office, lear: Office, alpha: Text, bravo: Text, cafe: Text, delta: Text }

// It's noon on Tuesday 10 August. Hamlet plays at 19:30 until the 14th, and Lear at 14:00 until the
// 16th. Ann holds Alpha and Bravo, Bo holds Café, and nobody holds Delta. They're entered in
// reverse, so that their ids aren't in order of name.
fn with_cast(scene: fn(Cast)) {
  play(() => {
    office = open_office([10, 11, 12, 13, 14])
    lear_id = office.add_show("Lear", [10, 11, 12, 13, 14, 15, 16], clock(14, 0))
    delta = add(office, critic_details("Delta", [12], 2), "Festival Radio")
    cafe = add(
      office,
      critic_details("Café", [11], 0),
      "Weekly Note",
      "(0131) 496 0123",
      "third@example.com",
    )
    bravo = add(
      office,
      critic_details("Bravo", [9], 0),
      "Weekly Note",
      "+44 (0)7700 900456",
      "second@example.com",
    )
    alpha = add(
      office,
      critic_details("Alpha", [10, 11, 12, 13, 14], 1),
      "Daily Note",
      "07700 900123",
      "first@example.com",
    )
    for id in [alpha, bravo] { office.ann.send(Server.holds.take_on(id)) }
    office.bo.send(Server.holds.take_on(cafe))
    move_to(august_at(10, 12))
    scene(Cast { office, lear: Office { ..office, show_id: lear_id }, alpha, bravo, cafe, delta })
  })
}

fn add(
  office: Office,
  details: CriticDetails,
  outlet: Label,
  phone: Label = "",
  email: Label = "",
) -> Text {
  office.pat.send(Server.critics.add(CriticDetails {
    ..details,
    outlet,
    contact: Contact { phone, email },
  }))
}

fn names(client: TestClient, typed: Str) -> List<Text> {
  client.send(Server.call_sheet.find(typed)).map(row => Text(row.card.name))
}

test "a search looks through the whole list, and gives each critic once, as on their sheet" {
  with_cast(cast => {
    Cast { office, alpha, cafe, delta, .. } = cast
    office.book(cafe, 11)
    office.cancel(11)
    expect office.put_off(alpha, august_at(13, 10)) is none
    office.ann.send(Server.history.add_note(alpha, "Left a voicemail"))

    // This is in every name, and in some outlets and addresses too.
    found = office.pat.send(Server.call_sheet.find("a"))
    expect found.map(row => "{heading_name(row)} {row.card.name}")
      == ["later Alpha", "none Bravo", "to_tell Café", "to_invite Delta"]
    expect found.filter(row => row.heading is not none)
      == [alpha, cafe, delta].map(id => office.row(id))
    expect names(office.pat, "  ") == []
  })
}

test "critics are found in order of name and then outlet, whatever their capitals and accents" {
  with_cast(cast => {
    office = cast.office
    for (name, outlet) in [
      ("Zed", "A Post"), ("Eve", "Post"), ("eve", "Évening Post"), ("Émile", "Post"),
    ] {
      _ = add(office, critic_details(name, []), Label.of(outlet) else never)
    }

    expect names(office.bo, "post") == ["Émile", "eve", "Eve", "Zed"]
  })
}

test "a number or an address finds a critic only for their holder and publicists" {
  with_cast(cast => {
    Cast { office, cafe, .. } = cast
    expect names(office.pat, "0123") == ["Alpha", "Café"]
    expect names(office.ann, "0123") == ["Alpha"] and names(office.bo, "0123") == ["Café"]
    expect names(office.ann, "example.com") == ["Alpha", "Bravo"]
    expect office.ann.send(Server.call_sheet.find("cafe")).map(row => row.card.contact) == [none]

    held = Seen.of(Holding { critic_id: cafe, holder_id: office.bo_id })
    office.pat.send(Server.holds.hand_over(held, none))
    for typed in ["0131 496 0123", "third@example.com"] {
      expect names(office.ann, typed) == [] and names(office.bo, typed) == []
    }

    office.ann.send(Server.holds.take_on(cafe))
    expect names(office.ann, "0131 496 0123") == ["Café"]
  })
}
