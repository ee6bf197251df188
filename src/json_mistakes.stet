// Says whose withholding table a mistake in the input is in, since a json.Error prints only a *.
// Its path won't do: a syntax error has none, and a residence in it is cut short and left escaped.
import json

pub fn with_residence(take mistake: json.Error, source: [u8]) -> json.Error {
  offset = mistake.offset else return mistake
  [none, some("withholding"), some(residence), ..] =
    open_values(source.first_items(offset)) else return mistake
  json.Error { ..mistake, reason: "{mistake.reason} (in the table for {residence})" }
}

// The names of the values that the start of some JSON leaves open, from the outermost in. The whole
// document has no name, and nor does an item of a list.
fn open_values(start: [u8]) -> List<Text?> {
  var outer = List<Text?>(), name: Text? = none
  var last_string = List<u8>(), is_in_string = false, is_escaped = false
  for byte in start {
    if is_in_string {
      last_string.push(byte)
      is_in_string = is_escaped or byte != '"'
      is_escaped = not is_escaped and byte == '\\'
      continue
    }

    match byte {
      '"' => {
        last_string = [byte]
        is_in_string = true
      }
      ':' => name = json.unquote(last_string.utf8_lossy())
      ',' => name = none
      '{' | '[' => outer.push(name.take())
      '}' | ']' => {
        _ = outer.pop()
        name = none
      }
      else => {}
    }
  }

  outer + [name]
}
