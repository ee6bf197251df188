// Lays rows out in columns, which stay in order even if some cells are written from right to left.
import unicode { Align }

const left_to_right_mark = '\u{200e}'

// `format_table` lets none of the input's direction marks through, so ours are added after it.
pub fn lay_out(rows: [List<Text>], alignments: [Align]) -> Text {
  plain = unicode.format_table(rows, alignments)
  if plain.is_ascii() or plain.chars.all(char => direction(char) is :other) { return plain }

  // `lines` would drop a byte-order mark from the start of the first cell.
  lines = plain.split('\n').list()
  var marked = ""
  for i, row in rows {
    line = lines.get(i) else panic("a table has one line for each row")
    marked.add(with_marks(line, row.map(cell => as_printed(cell))) + "\n")
  }

  marked
}

fn as_printed(cell: Str) -> Text { unicode.format_table([[cell]], []).trim() }

// Right-to-left text would take the spaces and figures beside it along, unless marks fence it in.
// Two cells with Arabic-Indic numbers could swap places too, though one alone stays where it is.
fn with_marks(line: Str, cells: [Text]) -> Text {
  numbers_could_swap = cells.count(cell => has(cell, :arabic_number)) > 1
  var marked = "", rest = line
  for cell in cells {
    if cell.is_empty() { continue }
    (gap, some(after)) = rest.cut_text(cell) else panic("a line has its cells in order")
    needs_marks = has(cell, :right_to_left) or (numbers_could_swap and has(cell, :arabic_number))
    marked.add(gap)
    marked.add(if needs_marks { "{left_to_right_mark}{cell}{left_to_right_mark}" } else { cell })
    rest = after
  }

  marked + rest
}

fn has(text: Str, wanted: Direction) -> Bool {
  not text.is_ascii() and text.chars.any(char => direction(char) == wanted)
}

// The first is Unicode's bidirectional classes R and AL, and the second is AN.
type Direction = right_to_left | arabic_number | other

fn direction(char: Char) -> Direction {
  // Nothing before Hebrew runs from right to left, and an accent just follows its letter.
  if Int(char) < 0x590 or unicode.category(char) is :nonspacing_mark { return :other }

  match Int(char) {
    0x600..=0x605 | 0x660..=0x669 | 0x66b | 0x66c | 0x6dd | 0x890 | 0x891 | 0x8e2 => :arabic_number
    0x10d30..=0x10d39 | 0x10d40..=0x10d49 | 0x10e60..=0x10e7e => :arabic_number

    // These symbols and digits are in the blocks below, but don't run from right to left.
    0x606 | 0x607 | 0x609 | 0x60a | 0x60c | 0x60e | 0x60f | 0x66a | 0x6de | 0x6e9 => :other
    0x6f0..=0x6f9 | 0x7f6..=0x7f9 | 0xfb29 | 0xfd3e..=0xfd4f => :other
    0x1091f | 0x10b39..=0x10b3f | 0x10d6e | 0x1eef0 | 0x1eef1 => :other

    // Unicode keeps these blocks for right-to-left scripts.
    0x590..=0x8ff | 0xfb1d..=0xfdce | 0xfdf0..=0xfdfc | 0xfe70..=0xfefe => :right_to_left
    0x10800..=0x10fff | 0x1e800..=0x1efff => :right_to_left
    else => :other
  }
}
