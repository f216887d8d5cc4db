// Whether what's typed in "Find a critic" fits a critic.
import text_search
import ./critics { Card }
import ./spelling

const fewest_digits = 4

// What was typed, ready to compare. `number` is none if it has too few digits to be one.
pub type Search { words: Text, number: Text? }

pub fn Search.new(typed: Str) -> Search {
  words = plain(typed)
  has_enough_digits = words.bytes.count(byte => byte.is_digit()) >= fewest_digits
  Search { words, number: if has_enough_digits { dialed(words) } else { none } }
}

// The critics who match, in order of name and then of outlet.
pub fn Search.among(self, cards: [Card]) -> List<Card> {
  claim every card in result { cards.has(card) and @finds(card) }
  claim every card in cards {
    if @finds(card) { result.has(card) }
  }

  claim if cards.all_distinct(card => card.id) { result.all_distinct(card => card.id) }

  matching = cards.filter(card => @finds(card))
  matching.sorted_by(card => (plain(card.name), plain(card.outlet)))
}

// This takes a Card, which has contact details only if its reader may see them. Otherwise they
// could work out a hidden number, a digit at a time.
pub fn Search.finds(self, card: Card) -> Bool {
  if @is_in(card.name) or @is_in(card.outlet) { return true }
  contact = card.contact else return false
  @is_in(contact.email) or (@number is some(part) and dialed(plain(contact.phone)).contains(part))
}

fn Search.is_in(self, text: Str) -> Bool { not @words.is_empty() and plain(text).contains(@words) }

// Leaves out capitals and accents, and the odd marks that come with typing on a phone or pasting.
fn plain(text: Str) -> Text { text_search.fold(spelling.tidied(text)) }

// A plain phone number, as it's dialed within the UK.
fn dialed(number: Str) -> Text {
  var bare = ""
  for char in number.chars {
    if char is not ' ' | '-' | '\u{2212}' | '(' | ')' | '[' | ']' { bare.push_char(char) }
  }

  bare.replace("+440", "+44").replace("+44", "0")
}
