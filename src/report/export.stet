// Writes a settlement as JSON, for other programs.
import json { Json }
import ../totals { Totals }
import ../tournament { Settlement }

internal data Export { settlement: Settlement, totals: Totals }

pub Export is Json

pub fn as_json(settlement: Settlement) -> Text {
  encoded = json.encode(Export { settlement, totals: Totals(settlement) })
  json.pretty(escape_unsafe_chars(encoded)) + "\n"
}

// JSON allows some characters in a string that would still break a line or control the terminal.
fn escape_unsafe_chars(compact_json: Str) -> Text {
  var escaped = ""
  for char in compact_json.chars {
    if char.is_unsafe_to_print() {
      for unit in "{char}".to_utf16() { escaped.add("\\u{unit.hex(4)}") }
    } else {
      escaped.push_char(char)
    }
  }

  escaped
}
