// Which spellings count as the same name.
import ./state { Critic, UserName }

// ## Letters and spaces

type Space = Char where it is ' ' | '\t' | '\n' | '\u{a0}' | '\u{2009}' | '\u{202f}' | '\u{3000}'

// Each list is one letter. No two lists are the same letter.
const letters: List<List<Text>> = [
  ["i", "I", "ı", "İ", "I\u{307}", "i\u{307}"],
  ["í", "Í", "ı\u{301}", "İ\u{301}"],
  ["ị", "Ị", "ı\u{323}", "İ\u{323}"],
  ["ï", "Ï", "ı\u{308}"],
  ["z", "Z"],
  ["ż", "Ż", "z\u{307}"],
  ["s", "S"],
  ["ş", "Ş"],
  ["σ", "ς", "Σ"],
  ["."],
  ["-"],
]

data Keystroke { letter: u8, way: u8, space: Space? }

fn Keystroke.which(self) -> Int { Int(@letter) % letters.size }

// Writes each letter in any of its ways, with any space or none after it.
fn typed(strokes: [Keystroke]) -> Text {
  var text = ""
  for stroke in strokes {
    ways = letters[stroke.which()]
    text.add(ways[Int(stroke.way) % ways.size])
    if stroke.space is some(space) { text.push_char(space) }
  }

  text
}

test "two names are the same just when they have the same letters, however they're spaced" (
  first: [Keystroke; 5],
  second: [Keystroke; 5],
  shared_count: u8,
) {
  var retyped = second
  for i in 0..min(Int(shared_count), 5) { retyped[i].letter = first[i].letter }
  are_same = first.map(it => it.which()) == retyped.map(it => it.which())
  expect (identity_key(typed(first)) == identity_key(typed(retyped))) == are_same
}

test "a space makes no difference anywhere in any text" (before: Text, space: Space, after: Text) {
  expect identity_key("{before}{space}{after}") == identity_key(before + after)
}

test "capitals make no difference in any alphabet" {
  // No later character has a case.
  for code in 0..0x1f200 {
    char = Char.of(code) else continue
    if not unicode.is_lower(char) and not unicode.is_upper(char) { continue }
    name = "a{char}b"
    expect identity_key(unicode.upper(name)) == identity_key(name)
      and identity_key(unicode.lower(name)) == identity_key(name)
  }
}

// ## Marks and shapes

// Each list has ways of typing one thing, which a reader wouldn't tell apart.
const spellings: List<List<Text>> = [
  ["a", "A", "\u{ff41}"],
  ["\u{e9}", "e\u{301}", "\u{c9}", "e\u{200d}\u{301}"],
  ["fi", "FI", "\u{fb01}"],
  ["b b", "b  b", "b\tb", "b\u{a0}b", "b \u{202f}b", "b \u{200b} b"],
  ["'", "\u{2018}", "\u{2019}", "\u{2bc}", "\u{b4}", "`"],
  ["\"", "\u{201c}", "\u{201d}"],
  ["-", "\u{2010}", "\u{2011}", "\u{2013}", "\u{2014}"],
  ["e", "e\u{ad}", "\u{200b}e", "\u{200e}e", "e\u{2060}", "e\u{feff}"],
]

fn spelled(pieces: [u8], choices: [u8]) -> UserName {
  var text = "x"
  for i, piece in pieces {
    ways = spellings[Int(piece) % spellings.size]
    text.add(ways[Int(choices[i]) % ways.size])
  }

  UserName.of(text) else never
}

test "entries are one critic just when they read the same" (
  pieces: [u8; 4],
  first_way: [u8; 4],
  second_way: [u8; 4],
) {
  (first, second) = (spelled(pieces, first_way), spelled(pieces, second_way))
  critic = Critic { name: first, outlet: first, days_to_publish: 2, free_days: [] }
  expect Critic { ..critic, name: second, outlet: second }.identity() == critic.identity()

  var others = pieces
  others[0] = pieces[0] +% 1
  other = spelled(others, second_way)
  expect Critic { ..critic, name: other }.identity() != critic.identity()
  expect Critic { ..critic, outlet: other }.identity() != critic.identity()
}
