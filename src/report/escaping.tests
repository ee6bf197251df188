// Puts every character in every name, and checks all of the reports.
import json
import ../awards { Award, Winner }
import ../samples { final_won_by, flat_table, player, team_of }
import ../tournament { Settlement, Tournament }
import ./export { Export, as_json }
import ./statements { all_statements, statement_for }
import ./summary { summary }

fn settlement_with_every_text(text: Str) -> Settlement {
  Tournament {
    ..final_won_by(team_of(text, [player(text, residence: text)])),
    name: text,
    place_percents: [100],
    awards: [Award { name: text, amount: 100, winners: [Winner { team: text, name: text }] }],
    withholding: Map.of_pairs([(text, flat_table(3))]),
  }.settle()
}

fn unsafe_chars_in_reports(text: Str) -> List<Char> {
  settlement = settlement_with_every_text(text)
  statement = statement_for(settlement, text, text) else panic("the member is in the team")
  reports = summary(settlement) + all_statements(settlement) + statement + as_json(settlement)
  reports.char_list().filter(char => char.is_unsafe_to_print())
}

// Says whether there's a right-to-left script among the 256 codes from `start`.
fn has_right_to_left(start: Int) -> Bool {
  start is 0x500..=0x800 | 0xfb00..=0xfe00 | 0x10800..=0x10f00 | 0x1e800..=0x1ef00
}

test "no character adds a line or a control code to a report, or is changed by the JSON" {
  set_time_limit(120s)

  own_line_ends = unsafe_chars_in_reports("A")
  with_own_marks = unsafe_chars_in_reports("\u{5d0}")
  expect with_own_marks.filter(char => char != '\u{200e}') == own_line_ends

  for start in 0..0x110000 by 0x100 {
    codes = List.filled_by(0x100, i => u32(start + i))
    text = "A" + Text.from_chars(codes.filter_map(code => Char.of(code)))
    expect unsafe_chars_in_reports(text)
      == if has_right_to_left(start) { with_own_marks } else { own_line_ends }

    settlement = settlement_with_every_text(text)
    expect json.decode<Export>(as_json(settlement)).settlement == settlement
  }
}
