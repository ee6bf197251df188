// The names of teams and people, and which of them are the same.
import unicode

// Without a name, a statement wouldn't say whose money it is.
pub type Name = Text where not key(it).is_empty(), "can't be blank"

// Two names have the same key if they differ only in case, in invisible characters, in spaces at
// their ends, or in the kind or number of spaces between their words. Pasted names often do.
pub fn key(name: Str) -> Text {
  visible = Text.from_chars(name.char_list().filter(char => not unicode.is_default_ignorable(char)))
  unicode.name_key(unicode.words(visible).join(" "))
}
