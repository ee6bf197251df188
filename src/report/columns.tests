// Shows each mark as a bar.
fn shown(rows: [List<Text>]) -> List<Text> {
  lay_out(rows, [:left, :left, :right]).lines().map(line => line.replace("\u{200e}", "|"))
}

test "a right-to-left cell has a mark on each side, which takes no room" {
  hebrew = "\u{5d0}\u{5d1}"
  expect shown([[hebrew, hebrew, "1"], ["a", "", "200"], ["  {hebrew}", "", "30"]])
    == ["|{hebrew}|    |{hebrew}|    1", "a         200", "  |{hebrew}|       30"]
}

test "the input's own marks are left out, and call for none" {
  mark = each("\u{200e}", "\u{200f}", "\u{61c}")
  expect shown([["a{mark}", "b", "1"]]) == ["a  b  1"]
  expect shown([["{mark}\u{5d0}{mark}", "b", "1"]]) == ["|\u{5d0}|  b  1"]
}

test "Arabic numbers have marks only if they could swap places" {
  seven = "\u{667}"
  expect shown([[seven, "b", "1"], [seven, seven, "1"]])
    == ["{seven}  b  1", "|{seven}|  |{seven}|  1"]
}

test "a table may begin with a byte-order mark" {
  expect shown([["\u{feff}\u{5d0}", "b", "1"]]) == ["|\u{feff}\u{5d0}|  b  1"]
}

test "nothing but marks is added to a table" (cells: List<List<(Text, Bool, Text)>>) {
  rows = cells.map(row => row.map(((start, is_hebrew, end)) => {
    if is_hebrew { "{start}\u{5d0}{end}" } else { start + end }
  }))

  expect lay_out(rows, [:left, :right]).replace("\u{200e}", "")
    == unicode.format_table(rows, [:left, :right])
}
