import ./tournament { Tournament }

const good_table = `{ "brackets": [{ "income_percent": 3 }] }`

const bad_tables: List<Text> = [
  "null",
  "[]",
  `{}`,
  `{ "brackets": [] }`,
  `{ "brackets": [{}] }`,
  `{ "brackets": [{ "income_percent": 3 }, { "over": 5, "income_percent": 120 }] }`,
  `{ "brackets": [{ "income_percent": 60, "local_percent": 60 }] }`,
  `{ "brackets": [{ "income_percent": 3 }], }`,
  `{ "brackets": [{ "income_percent": 3 } }`,
  `{ "transfer_fee": -1 }`,
  `{ "transfer_fee": "}" }`,
  `{ "transfer_fee": 25,000 }`,
  `{ "transfer_fee": 1, "transfer_fee": 1 }`,
  `{ "withholding": { "JP": 1 } }`,
  `{ "\ud800": 1 }`,
]

// What the JSON reader says of the source, and what `from_json` does.
fn json_refusals(source: Str) -> (Text, Text) {
  var bare = "", full = ""
  _ = json.decode_strict<Tournament>(source) catch e { bare = "{e}" }
  _ = Tournament.from_json(source) catch e { full = "{e}" }
  expect not bare.is_empty()
  (bare, full)
}

test "any mistake in a table names its residence, however that's typed" (
  residence: Text,
  is_escaped: Bool,
) {
  escaped = residence.to_utf16().map(unit => "\\u{unit.hex(4)}").join("")
  key = if is_escaped { "\"{escaped}\"" } else { json.quote(residence) }
  other = json.quote(residence + `\":{[,`)
  ending: LogLine = " (in the table for {residence})"
  for bad in bad_tables {
    tables = "{other}: {good_table},\n {key} : {bad}, \"the last\": {good_table}"
    (bare, full) = json_refusals("\{ \"name\": {other}, \"withholding\": \{ {tables} } }")
    expect full == "{bare}{ending}"
  }
}

test "a mistake outside the tables names no residence" {
  (bare, full) = json_refusals(
    each(
      `{ "withholding": { "KR": TABLE } }`,
      `{ "withholding": { "KR": TABLE "US": TABLE } }`,
      `{ "withholding": { "KR": TABLE, } }`,
      `{ "withholding": { "KR": TABLE }, "base_prize": -1 }`,
      `{ "withholding": { "KR": TABLE }, "merchandise": { "sales": -1 } }`,
      `{ "withholding": [{ "KR": TABLE }] }`,
      `{ "withholding.KR": TABLE }`,
      `{ "merchandise": { "withholding": { "KR": ! } } }`,
    ).replace("TABLE", good_table)
  )

  expect full == bare
}
