// Compares names as a reader would. Phones curl quotes, and pasted text brings odd spaces and marks
// that can't be seen.
import text_search
import unicode

const dot_above = '\u{307}'

// For refusing a second entry of one name. Two texts have the same key if they differ only in those
// marks, or in their capitals or spaces. Accents count. Turkish pairs i with İ and ı with I, so
// those four are one letter.
pub fn identity_key(text: Str) -> Text {
  var letters = "", is_on_i = false
  for char in unicode.nfd(normalized(text).replace(" ", "").replace("ı", "i")).chars {
    if unicode.mark_category(char) is none { is_on_i = char == 'i' }
    if is_on_i and char == dot_above { continue }
    letters.push_char(straightened(char))  // Taking a letter such as ŉ apart can leave a quote.
  }

  letters
}

// For finding part of a text. Unlike `identity_key`, this leaves out accents, and keeps a space
// between words.
pub fn search_key(text: Str) -> Text { text_search.fold(normalized(text)) }

// What both keys start from: the text in lower case, with plain marks and one space between words.
fn normalized(text: Str) -> Text {
  var plain = ""
  for char in text.chars {
    if not unicode.is_default_ignorable(char) { plain.push_char(straightened(char)) }
  }

  unicode.name_key(unicode.words(unicode.nfkc(plain)).join(" "))
}

fn straightened(char: Char) -> Char {
  match char {
    '\u{2018}' | '\u{2019}' | '\u{2bc}' | '\u{b4}' | '`' => '\''
    '\u{201c}' | '\u{201d}' => '"'
    '\u{2010}'..='\u{2015}' => '-'
    else => char
  }
}
