// Which ways of typing a name, an address or a number match. find_a_critic.tests has the screen.
import ./state { Contact, CriticName, Label }

fn critic(name: CriticName = "Lyn", outlet: Label = "", contact: Contact? = none) -> Card {
  Card {
    id: "1",
    name,
    outlet,
    days_to_publish: 0,
    free_days: [],
    contact,
    holder: none,
    ring_back: none,
    is_mine: false,
    may_chase: contact is not none,
  }
}

fn finds_phone(typed: Str, phone: Str) -> Bool {
  Search(typed).finds(critic(contact: Contact { phone: Label.of(phone) else never }))
}

test "part of a name, an outlet or an address is enough, however it's typed" {
  zoe = critic("Zoë O'Neill", "Café Society", Contact { email: "Desk@Example.com" })
  for typed in [
    "zoe",
    "ZOË",
    "zoe\u{308}",
    " oe o ",
    "o\u{2019}néill",
    "cafe  soc",
    "\u{a0}DESK@ex",
  ] {
    expect Search(typed).finds(zoe)
  }

  for typed in ["zoey", "zoeo", "neill cafe", "society desk", "desk @", "desk@example.org"] {
    expect not Search(typed).finds(zoe)
  }
}

test "text with nothing to look for finds nobody" {
  typed = each("", "   ", "\u{200b}", "\u{301}")
  expect not Search(typed).finds(critic(contact: Contact {}))
}

test "a number is found however either side writes it" {
  spellings: [Str] = [
    "07700900123",
    "(07700) 900-123",
    "+447700900123",
    " +44 (0)7700 900123",
    "(+44) [0] 7700\u{2013}900\u{2212}123",
    "\u{202a}+44\u{a0}7700\u{a0}900\u{2011}123\u{202c}",  // as a phone copies it
  ]

  for saved in spellings {
    for typed in spellings { expect finds_phone(typed, saved) }
    expect finds_phone("0770", saved) and finds_phone("0 1-2 3", saved)
    expect not finds_phone("07700 900124", saved) and not finds_phone("007700", saved)
  }
}

test "a number needs four digits, which are counted as they're typed" {
  for typed in ["0131", "+44 13", "+44 (0)1", "49-60"] {
    expect finds_phone(typed, "0131 496 0123")
  }

  for typed in ["013", "(013) ", "+44 1", "+44 (0)", "+44", "----", "( ) "] {
    expect not finds_phone(typed, "0131 496 0123")
  }
}

test "a name, an outlet or an address needs no more digits than it has" {
  expect Search("4").finds(critic(outlet: "Radio 4"))
  expect Search("123").finds(critic(contact: Contact { email: "lyn123@example.com" }))
}

expect not finds_phone("lyn0123@example.com", "0131 496 0123")
expect not finds_phone("0123", "")

// 44 and 0044 count as +44 only where they lead nine digits or more.
expect not finds_phone("44 131 496", "0131 496 0123")
expect not finds_phone("44 131 496 01", "0131 496 0123")
expect not finds_phone("0044 131 496 01", "0131 496 0123")
expect not finds_phone("0131 496", "0044 131 496 01")
expect finds_phone("44 131 496 012", "0131 496 0123")
expect finds_phone("0044.131", "0044 131 496 0123")
expect not finds_phone("0112 345", "+49 441 1234 5678")

// Other countries' prefixes are matched only as they're written.
expect not finds_phone("0212 555", "+1 212 555 0123")
expect not finds_phone("00353 1 555 0199", "+353 1 555 0199")
expect finds_phone("+1 (212) 555", "+1 212 555 0123")
expect finds_phone("4496", "0131 449 6012")
expect finds_phone("07700 900123", "0131 496 0123 or +44 7700 900123")

// ## Any number, written any way

type Digit = Int where 0 <= it <= 9

table Prefix      | text: Str {
  national        | "0"
  plus            | "+44"
  plus_zero       | "+44 (0)"
  bare            | "44"
  bare_zero       | "44 (0)"
  dialed_out      | "0044"
  dialed_out_zero | "0044 (0)"
}

table Gap | text: Str {
  nothing | ""
  space   | " "
  dot     | "."
  dash    | "-"
  bracket | ") "
}

data Style { prefix: Prefix, gaps: [Gap; 5] }

fn Style.write(self, digits: [Digit]) -> Text {
  var text = ""
  for i, byte in "{@prefix.text}{digits.map(it => "{it}").join("")}".bytes {
    text.add("{Char(byte)}{@gaps[i % 5].text}")
  }

  text
}

test "a UK number finds itself and no other, in any two styles and wherever it is in the field" (
  drawn: [Digit; 10],
  has_ten_digits: Bool,
  typed: Style,
  saved: Style,
  place: u8,
) {
  var digits: List<Digit> = drawn[..if has_ten_digits { 10 } else { 9 }].map(it => it)
  if digits[0] is 0 | 4 { digits[0] = 7 }  // No UK number starts with 00 or 04.
  before = each("", "Mobile: ", "0131 496 or ", "0131 496 / ")
  phone = "{before}{saved.write(digits)}"
  expect finds_phone(typed.write(digits), phone)

  at = 1 + Int(place) % (digits.size - 1)
  digits[at] = (digits[at] + 1) % 10
  expect not finds_phone(typed.write(digits), phone)
}

// These are the pieces on which a prefix turns.
table Piece | text: Str {
  zero      | "0"
  four      | "4"
  code      | "44"
  plus      | "+"
  uk        | "+44"
  dot       | "."
  digits    | "7700"
}

test "whatever is part of a number as it's written, with 0 for +44, finds it" (
  pieces: [Piece; 10],
  start: u8,
  length: u8,
) {
  phone = pieces.map(it => Text(it.text)).join("")
  dialed_at_home = phone.replace("+440", "+44").replace("+44", "0")
  rest = dialed_at_home[Int(start) % dialed_at_home.size..]
  typed = rest.first_bytes(4 + Int(length) % 16)
  if typed.bytes.count(it => it.is_digit()) >= 4 { expect finds_phone(typed, phone) }
}
