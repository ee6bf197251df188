// The pieces of text that the summary and the statements share.
import printf
import ../placing { PlacingPayout }
import ./columns

// Names come from the input, and mustn't be able to forge a line or control the terminal.
internal fn heading(text: Str) -> Text { printf.replace_control_chars(text) + "\n" }

internal fn amounts(rows: [(Text, Int)]) -> Text {
  cells: List<List<Text>> = rows.map(((label, amount)) => ["  {label}", amount.with_commas()])
  columns.lay_out(cells, [:left, :right])
}

// The places that the teams occupy, such as 2 or 3-4.
internal fn places(placing: PlacingPayout) -> Text {
  last = i128(placing.place) + placing.teams.size - 1
  if last == placing.place { "{last}" } else { "{placing.place}-{last}" }
}
