// Compares names as a reader would. Phones curl quotes, and pasted text brings odd spaces and marks
// that can't be seen.
import unicode

// Two texts have the same key if they differ only in those, or in their capitals or spacing.
pub fn key(text: Str) -> Text {
  var plain = ""
  for char in text.chars {
    if not unicode.is_default_ignorable(char) { plain.push_char(straightened(char)) }
  }

  unicode.name_key(unicode.words(unicode.nfkc(plain)).join(" "))
}

fn straightened(char: Char) -> Char {
  match char {
    '\u{2018}' | '\u{2019}' | '\u{2bc}' | '\u{b4}' | '`' => '\''
    '\u{201c}' | '\u{201d}' => '"'
    '\u{2010}'..='\u{2015}' => '-'
    else => char
  }
}
