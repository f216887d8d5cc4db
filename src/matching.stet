// Whether what's typed in "Find a critic" fits a critic.
import unicode
import ./critics { Card }
import ./spelling { search_key }

const fewest_digits = 4
const fewest_digits_after_44 = 9

// What was typed, ready to compare. `numbers` is empty if it has too few digits to be one.
pub type Search { words: Text, numbers: List<Text> }

pub fn Search.new(typed: Str) -> Search {
  words = search_key(typed)
  has_enough_digits = words.bytes.count(byte => byte.is_digit()) >= fewest_digits
  Search { words, numbers: if has_enough_digits { readings(words) } else { [] } }
}

// The critics who match, in order of name and then of outlet.
pub fn Search.among(self, cards: [Card]) -> List<Card> {
  claim every card in result { cards.has(card) and @finds(card) }
  claim every card in cards {
    if @finds(card) { result.has(card) }
  }

  claim if cards.all_distinct(card => card.id) { result.all_distinct(card => card.id) }

  matching = cards.filter(card => @finds(card))
  matching.sorted_by(card => (search_key(card.name), search_key(card.outlet)))
}

// This takes a Card, which has contact details only if its reader may see them. Otherwise they
// could work out a hidden number, a digit at a time.
pub fn Search.finds(self, card: Card) -> Bool {
  if @is_in(card.name) or @is_in(card.outlet) { return true }
  contact = card.contact else return false
  @is_in(contact.email) or @is_in_phone(contact.phone)
}

fn Search.is_in_phone(self, phone: Str) -> Bool {
  not @numbers.is_empty()
    and readings(search_key(phone)).any(saved => @numbers.any(part => saved.contains(part)))
}

fn Search.is_in(self, text: Str) -> Bool {
  not @words.is_empty() and search_key(text).contains(@words)
}

// The ways to read a phone number's key, each with 0 for +44. The first is as it's written, since a
// search may be for a part, such as "0044", that the others leave out.
fn readings(number: Str) -> List<Text> {
  var bare = ""
  for char in number.chars {
    if char is not ' ' | '-' | '\u{2212}' | '(' | ')' | '[' | ']' { bare.push_char(char) }
  }

  undotted = bare.replace(".", "")
  [bare, undotted, with_plus(undotted)].map(it => it.replace("+440", "+44").replace("+44", "0"))
}

// Writes +44 for a 44 or a 0044 that leads a whole number. A field may have several numbers.
fn with_plus(text: Str) -> Text {
  var written = "", rest = text
  while not rest.is_empty() {
    (gap, from_digits) = unicode.split_prefix_where(rest, char => not char.is_digit())
    (digits, after) = unicode.split_prefix_where(from_digits, char => char.is_digit())
    national = digits.strip_prefix("0044") else digits.strip_prefix("44") else ""
    is_whole = national.size >= fewest_digits_after_44 and not gap.ends_with("+")
    written.add(if is_whole { "{gap}+44{national}" } else { "{gap}{digits}" })
    rest = after
  }

  written
}
