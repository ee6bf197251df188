// The names of teams and people, and which of them are the same.
import unicode

// Without a name, a statement wouldn't say whose money it is.
pub type Name = Text where not key(it).is_empty(), "can't be blank"

// Two names have the same key if they differ only in case, in invisible characters, in spaces at
// their ends, or in the kind or number of spaces between their words. Pasted names often do.
pub fn key(name: Str) -> Text {
  visible = Text.from_chars(name.char_list().filter_map(as_seen))
  with_plain_i(unicode.name_key(unicode.words(visible).join(" ")))
}

const blank_braille = '\u{2800}'

// Spaces come first, since tabs and line breaks are control characters too.
fn as_seen(char: Char) -> Char? {
  if char.is_space() or char == blank_braille { return ' ' }
  if unicode.is_default_ignorable(char) or unicode.category(char) is :control { return none }
  char
}

const dot_above = "\u{307}"

// Turkish pairs I with ı and İ with i, while other languages pair I with i. A name doesn't say its
// language, so all four are one letter. In a folded name, İ is an i and a dot above.
fn with_plain_i(take folded: Text) -> Text {
  if not folded.contains("ı") and not folded.contains(dot_above) { return folded }

  var plain = "", is_on_i = false
  for char in unicode.nfd(folded).replace("ı", "i").chars {
    if is_on_i and "{char}" == dot_above { continue }
    is_on_i = char == 'i' or (is_on_i and leaves_dot_in_place(char))
    plain.push_char(char)
  }

  unicode.name_key(plain)
}

// Unicode puts some accents, such as those below a letter, between an İ's two parts.
fn leaves_dot_in_place(char: Char) -> Bool {
  unicode.nfd("{char}{dot_above}") == unicode.nfd("{dot_above}{char}")
}
