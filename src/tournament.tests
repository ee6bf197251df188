import sim
import tasks { StopReport }
import unicode
import ./awards { Winner }
import ./money { Percent }
import ./report
import ./samples {
  final_of, final_won_by, flat_table, player, players, taxes_and_payments, team_of, team_prizes,
  threshold_table,
}
import ./team { TeamPayout }
import ./withholding { Table }

test "without ties, each team has its place's prize" {
  expect team_prizes(final_of([(1, 1), (2, 1), (3, 1), (4, 1), (5, 1)]).settle())
    == [500, 250, 150, 100, 0]
}

test "tied teams share the prizes for the places that they occupy" {
  expect team_prizes(final_of([(1, 1), (2, 1), (3, 2)]).settle()) == [500, 250, 125, 125]
  expect team_prizes(final_of([(1, 2), (3, 2)]).settle()) == [375, 375, 125, 125]
  expect team_prizes(final_of([(1, 1), (2, 3)]).settle()) == [500, 167, 167, 166]
}

test "a tie may run past the last paid place" {
  expect team_prizes(final_of([(1, 3), (4, 3), (7, 1)]).settle()) == [300, 300, 300, 34, 33, 33, 0]
}

test "the prizes for empty places are unawarded" {
  expect final_of([(1, 2)]).settle().unawarded == 250
  expect final_of([(1, 4)]).settle().unawarded == 0
  expect final_of([]).settle().unawarded == 1_000
}

test "places that overlap, leave a gap or are out of order are refused" {
  expect final_of([(1, 2), (2, 1)]).settle() fails WrongPlace { given: 2, expected: 3 }
  expect final_of([(1, 1), (1, 1)]).settle() fails WrongPlace { given: 1, expected: 2 }
  expect final_of([(1, 1), (3, 1)]).settle() fails WrongPlace { given: 3, expected: 2 }
  expect final_of([(2, 1), (1, 1)]).settle() fails WrongPlace { given: 2, expected: 1 }
}

// Settles a tournament that a caller has changed after building it.
fn settle_with(percents: List<Percent>, members: List<Member>) -> Settlement {
  tasks.isolated(() => {
    var event = final_of([(1, 1)])
    event.place_percents = percents
    event.standings[0].teams[0].members = members
    event.settle()
  })
}

test "a caller's code can't settle rising percents, or a team with no members" {
  expect settle_with([60, 40], [player("Dawn")]).unawarded == 400

  sim.allow_panics(2)
  expect settle_with([40, 60], [player("Dawn")]) fails StopReport { reason: :panic, .. }
  expect settle_with([60, 40], []) fails StopReport { reason: :panic, .. }
}

test "one team's terms change no other team's payout" (fine: Won, cut: Percent, member: Member) {
  var event = final_of([(1, 1), (2, 3), (5, 1)])
  event.withholding[member.residence] = flat_table(20)
  var expected = event.settle()

  event.standings[1].teams[1] = team_of("Tigers", [member], fine, cut)

  changed = event.settle()
  expected.placings[1].teams[1] = changed.placings[1].teams[1]
  expect changed == expected
}

test "a team that's listed twice is refused, however it's typed" {
  var event = final_of([(1, 1), (2, 1)])
  event.standings[0].teams[0].name = "Tigers"
  event.standings[1].teams[0].name = "TIGERS "
  expect event.settle() fails ListedTwice.team("TIGERS ")
}

test "a name may appear in two teams, but not twice in one" {
  member = player("김민준")
  var event = final_of([(1, 2)])
  for edit team in event.standings[0].teams { team.members = [member] }
  expect event.settle().placings[0].teams.map(team => team.statements.size) == [1, 1]

  event.standings[0].teams[1].members = [member, member]
  expect event.settle() fails ListedTwice.member("0-1", "김민준")
}

test "each team's payment to one person is taxed by itself, with its own threshold" {
  park = Member { ..player("Park"), role: :coach }
  var event = final_of([(1, 2)])
  event.withholding["KR"] = Table { ..flat_table(20), tax_free_up_to: 375 }

  for edit team in event.standings[0].teams {
    team.organization_percent = 0
    team.members = [park]
  }

  expect event.settle().placings[0].teams.map(team => team.statements[0].payment) == [375, 375]
}

fn tigers_with(names: [Str]) -> Tournament { final_won_by(team_of("Tigers", players(names))) }

test "a member who's listed twice is refused, however the name is typed" {
  wide_space = "\u{3000}"
  as_separate_letters = "\u{1112}\u{1161}\u{1102}\u{1173}\u{11af}"
  again = each("Dawn", "dawn ", " DAWN", "하늘{wide_space}", as_separate_letters)
  expect listed_twice(tigers_with(["Dawn", "하늘", "Frost", again]).standings)
    == :member("Tigers", again)
}

test "names that are only alike belong to different people" {
  event = tigers_with(["Dawn", "Dawn2", "Da wn", "Dáwn", "하늘", "하늬"])
  expect event.settle().placings[0].teams[0].statements.size == 6
}

fn chars_where(is_wanted: fn(Char) -> Bool) -> List<Char> {
  var found = List<Char>()
  for code in 0..=0x10ffff {
    if Char.of(u32(code)) is some(char) and is_wanted(char) { found.push(char) }
  }

  found
}

// These are all of the control characters but tabs and line breaks.
const controls = chars_where(char => {
  char is '\u{0}'..='\u{8}' | '\u{e}'..='\u{1f}' | '\u{7f}'..='\u{84}' | '\u{86}'..='\u{9f}'
})

const invisibles = controls + chars_where(unicode.is_default_ignorable)
const spaces = chars_where(char => char.is_space() or char == '\u{2800}')

fn expect_same_name(name: Str, twin: Str) {
  expect tigers_with([name, twin]).settle() fails ListedTwice.member(_, _)
  expect report.statement_for(tigers_with([twin]).settle(), "Tigers", name) is not none

  var event = final_of([(1, 2)])
  event.standings[0].teams = [team_of(name, [player("Dawn")]), team_of(twin, [player("Dawn")])]
  expect event.settle() fails ListedTwice.team(_)

  event = tigers_with([name])
  event.standings[0].teams[0].name = name
  event.awards = [Award { name, amount: 1, winners: [Winner { team: twin, name: twin }] }]
  expect event.settle().awards[0].winners[0].name == name

  event.awards.push(Award { name: twin, amount: 1, winners: [] })
  expect event.settle() fails AwardMistake.repeated_award(_)
}

// The name in capitals and in small letters, by Unicode's usual rules and by the Turkish ones.
fn other_cases(name: Str) -> List<Text> {
  [
    unicode.upper(name),
    unicode.lower(name),
    unicode.upper(name.replace("i", "İ")),
    unicode.lower(name.replace("I", "ı").replace("İ", "i")),
  ]
}

test "no letter makes a new name in another case, typed as one character or several" {
  for letter in chars_where(char => unicode.is_upper(char) or unicode.is_lower(char)) {
    for twin in other_cases("{letter}") {
      expect_same_name("{letter}", unicode.nfc(twin))
      expect_same_name("{letter}", unicode.nfd(twin))
    }
  }
}

const dot_above = '\u{307}'
const accents = chars_where(char => char is '\u{300}'..='\u{33f}' and char != dot_above)

test "the four i's are one letter under any accents, and the accents still count" {
  second_accent = each("", "\u{301}", "\u{323}", "\u{307}")
  for accent in accents {
    marks = "{accent}{second_accent}"
    for letter in ["I", "İ", "I{dot_above}", "ı"] {
      twin = unicode.nfc("K{letter}{marks}m")
      expect_same_name("Ki{marks}m", twin)
      expect tigers_with(["Kim", twin]).settle() succeeds
    }
  }
}

test "a dot counts on any other letter, and on top of an i's accent" {
  start = each("Iz", "ie", "ij", "í", "i ")
  expect tigers_with([start, "{start}{dot_above}"]).settle() succeeds
}

test "every character that can't be seen counts for nothing, or as a space" {
  for char in invisibles {
    expect_same_name("Kim Min", "{char}K{char}im {char} Min{char}")
  }

  for char in spaces { expect_same_name("Kim Min", "{char}Kim{char}Min{char}") }
}

test "an invisible character anywhere makes no new name" (start: Text, end: Text, pick: u16) {
  invisible = invisibles[pick % invisibles.size]
  expect_same_name("{start}{end}A", "{start}{invisible}{end}A")
  expect_same_name("A{start}{end}", "A{start}{invisible}{end}")
}

test "the kind and number of spaces make no new name" (start: Text, end: Text, pick: u8) {
  gap = "{spaces[pick % spaces.size]}".repeat(each(1, 2))
  expect_same_name("A{start} {end}", "A{start}{gap}{end}")
}

test "one more letter anywhere makes a new name" (start: Text, end: Text) {
  event = tigers_with(["A{start}{end}", "A{start}{each("x", "하", "2")}{end}"])
  expect event.settle().placings[0].teams[0].statements.size == 2
}

fn json_with(team: Str, member: Str) -> Text {
  json.encode(tigers_with(["Dawn"]))
    .replace(`"Tigers"`, json.encode<Text>(team))
    .replace(`"Dawn"`, json.encode<Text>(member))
}

test "a name is accepted only if some of it can be seen" (picks: List<(Bool, u16)>) {
  blank = Text.from_chars(picks.map(((is_space, pick)) => {
    if is_space { spaces[pick % spaces.size] } else { invisibles[pick % invisibles.size] }
  }))

  expect Tournament.from_json(json_with(blank, "Dawn")) fails json.Error { .. }
  expect Tournament.from_json(json_with("Cranes", blank)) fails json.Error { .. }

  name = blank + each("a", "하", "_")
  team = Tournament.from_json(json_with(name, name)).settle().placings[0].teams[0]
  expect (team.name, team.statements[0].member.name) == (name, name)
}

// Dawn and Frost share a prize of 400,000, and Dawn wins the award.
fn cranes_with_award(amount: Won) -> TeamPayout {
  Tournament {
    name: "Final",
    base_prize: 400_000 + amount,
    place_amounts: [400_000],
    awards: [Award { name: "MVP", amount, winners: [Winner { team: "Cranes", name: "Dawn" }] }],
    withholding: Map.of_pairs([("KR", threshold_table)]),
    standings: [Placing { place: 1, teams: [team_of("Cranes", players(["Dawn", "Frost"]))] }],
  }.settle().placings[0].teams[0]
}

test "an award and a share are taxed as one sum, with one threshold" {
  expect taxes_and_payments(cranes_with_award(50_000)) == [(0, 0, 250_000), (0, 0, 200_000)]
  expect taxes_and_payments(cranes_with_award(50_001))
    == [(10_000, 1_000, 239_001), (0, 0, 200_000)]
}

test "a winner has all of an award, whatever their terms, and no namesake has any" (
  amount: u32,
  fine: Won,
  cut: Percent,
  member: Member,
) {
  var event = final_of([(1, 1), (2, 2)])
  event.base_prize += amount
  event.awards = [Award { name: "MVP", amount, winners: [] }]
  event.withholding[member.residence] = flat_table(20)
  members: List<Member> = [player("Frost"), Member { ..member, name: "Dawn" }]
  event.standings[1].teams[1] = team_of("Tigers", members, fine, cut)
  var expected = event.settle()

  event.awards[0].winners = [Winner { team: "Tigers", name: "Dawn" }]
  changed = event.settle()
  (before, after) = (expected.placings[1].teams[1], changed.placings[1].teams[1])
  dawn = after.statements[1]
  expect dawn.payment + dawn.tax.income
    == before.statements[1].payment + before.statements[1].tax.income + amount
  expect (after.organization_cut, after.statements[0])
    == (before.organization_cut, before.statements[0])

  expected.placings[1].teams[1] = after
  expect changed.placings == expected.placings
}

test "a settlement that was written before there were awards can still be read" {
  settlement = final_of([(1, 2)]).settle()
  written = json.encode(settlement).replace(`,"awards":0`, "").replace(`,"awards":[]`, "")
  expect not written.contains("awards")
  expect json.decode<Settlement>(written) == settlement
}

test "a settlement that was written before there were transfer fees can still be read" {
  settlement = final_of([(1, 2)]).settle()
  written = json.encode(settlement).replace(`,"transfer_fee":0`, "")
  expect not written.contains("transfer_fee")
  expect json.decode<Settlement>(written) == settlement
}

const good_table = `{ "brackets": [{ "income_percent": 3 }] }`

const bad_tables: List<Text> = [
  "null",
  "[]",
  `{}`,
  `{ "brackets": [] }`,
  `{ "brackets": [{}] }`,
  `{ "brackets": [{ "income_percent": 3 }, { "over": 5, "income_percent": 120 }] }`,
  `{ "brackets": [{ "income_percent": 60, "local_percent": 60 }] }`,
  `{ "brackets": [{ "income_percent": 3 }], }`,
  `{ "brackets": [{ "income_percent": 3 } }`,
  `{ "transfer_fee": -1 }`,
  `{ "transfer_fee": "}" }`,
  `{ "transfer_fee": 25,000 }`,
  `{ "transfer_fee": 1, "transfer_fee": 1 }`,
  `{ "withholding": { "JP": 1 } }`,
  `{ "\ud800": 1 }`,
]

// What the JSON reader says of the source, and what `from_json` does.
fn json_refusals(source: Str) -> (Text, Text) {
  var bare = "", full = ""
  _ = json.decode_strict<Tournament>(source) catch e { bare = "{e}" }
  _ = Tournament.from_json(source) catch e { full = "{e}" }
  expect not bare.is_empty()
  (bare, full)
}

test "any mistake in a table names its residence, however that's typed" (
  residence: Text,
  is_escaped: Bool,
) {
  escaped = residence.to_utf16().map(unit => "\\u{unit.hex(4)}").join("")
  key = if is_escaped { "\"{escaped}\"" } else { json.quote(residence) }
  other = json.quote(residence + `\":{[,`)
  ending: LogLine = " (in the table for {residence})"
  for bad in bad_tables {
    tables = "{other}: {good_table},\n {key} : {bad}, \"the last\": {good_table}"
    (bare, full) = json_refusals("\{ \"name\": {other}, \"withholding\": \{ {tables} } }")
    expect full == "{bare}{ending}"
  }
}

test "a mistake outside the tables names no residence" {
  (bare, full) = json_refusals(
    each(
      `{ "withholding": { "KR": TABLE } }`,
      `{ "withholding": { "KR": TABLE "US": TABLE } }`,
      `{ "withholding": { "KR": TABLE, } }`,
      `{ "withholding": { "KR": TABLE }, "base_prize": -1 }`,
      `{ "withholding": { "KR": TABLE }, "merchandise": { "sales": -1 } }`,
      `{ "withholding": [{ "KR": TABLE }] }`,
      `{ "withholding.KR": TABLE }`,
      `{ "merchandise": { "withholding": { "KR": ! } } }`,
    ).replace("TABLE", good_table)
  )

  expect full == bare
}
