// state.tests has the marks and shapes that make no difference, and the entries that do differ.

type Space = Char where it is ' ' | '\t' | '\n' | '\u{a0}' | '\u{2009}' | '\u{202f}' | '\u{3000}'

// Each list is one letter. No two lists are the same letter.
const letters: List<List<Text>> = [
  ["i", "I", "ı", "İ", "I\u{307}", "i\u{307}"],
  ["í", "Í", "ı\u{301}", "İ\u{301}"],
  ["ị", "Ị", "ı\u{323}", "İ\u{323}"],
  ["ï", "Ï", "ı\u{308}"],
  ["z", "Z"],
  ["ż", "Ż", "z\u{307}"],
  ["s", "S"],
  ["ş", "Ş"],
  ["σ", "ς", "Σ"],
  ["."],
  ["-"],
]

data Keystroke { letter: u8, way: u8, space: Space? }

fn Keystroke.which(self) -> Int { Int(@letter) % letters.size }

// Writes each letter in any of its ways, with any space or none after it.
fn typed(strokes: [Keystroke]) -> Text {
  var text = ""
  for stroke in strokes {
    ways = letters[stroke.which()]
    text.add(ways[Int(stroke.way) % ways.size])
    if stroke.space is some(space) { text.push_char(space) }
  }

  text
}

test "two names are the same just when they have the same letters, however they're spaced" (
  first: [Keystroke; 5],
  second: [Keystroke; 5],
  shared_count: u8,
) {
  var retyped = second
  for i in 0..min(Int(shared_count), 5) { retyped[i].letter = first[i].letter }
  are_same = first.map(it => it.which()) == retyped.map(it => it.which())
  expect (key(typed(first)) == key(typed(retyped))) == are_same
}

test "a space makes no difference anywhere in any text" (before: Text, space: Space, after: Text) {
  expect key("{before}{space}{after}") == key(before + after)
}

test "capitals make no difference in any alphabet" {
  // No later character has a case.
  for code in 0..0x1f200 {
    char = Char.of(code) else continue
    if not unicode.is_lower(char) and not unicode.is_upper(char) { continue }
    name = "a{char}b"
    expect key(unicode.upper(name)) == key(name) and key(unicode.lower(name)) == key(name)
  }
}
