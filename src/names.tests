// These tests compare names wherever the library does, so that none of those places can differ.
import json
import ./awards { Award, AwardMistake, Winner }
import ./repeated_names { ListedTwice }
import ./report/statements { statement_for }
import ./samples { final_of, final_won_by, player, players, team_of }
import ./tournament { Tournament }

fn chars_where(is_wanted: fn(Char) -> Bool) -> List<Char> {
  var found = List<Char>()
  for code in 0..=0x10ffff {
    if Char.of(u32(code)) is some(char) and is_wanted(char) { found.push(char) }
  }

  found
}

// These are all of the control characters but tabs and line breaks.
const controls = chars_where(char => {
  char is '\u{0}'..='\u{8}' | '\u{e}'..='\u{1f}' | '\u{7f}'..='\u{84}' | '\u{86}'..='\u{9f}'
})

const invisibles = controls + chars_where(unicode.is_default_ignorable)
const spaces = chars_where(char => char.is_space() or char == '\u{2800}')

// These are the combining accents, apart from U+307, the dot above.
const accents = chars_where(char => char is '\u{300}'..='\u{33f}' and char != '\u{307}')

// The name in capitals and in small letters, by Unicode's usual rules and by the Turkish ones.
fn other_cases(name: Str) -> List<Text> {
  [
    unicode.upper(name),
    unicode.lower(name),
    unicode.upper(name.replace("i", "İ")),
    unicode.lower(name.replace("I", "ı").replace("İ", "i")),
  ]
}

fn tigers_with(names: [Str]) -> Tournament { final_won_by(team_of("Tigers", players(names))) }

fn json_with(team: Str, member: Str) -> Text {
  json.encode(tigers_with(["Dawn"]))
    .replace(`"Tigers"`, json.encode<Text>(team))
    .replace(`"Dawn"`, json.encode<Text>(member))
}

fn expect_same_name(name: Str, twin: Str) {
  expect tigers_with([name, twin]).settle() fails ListedTwice.member(_, _)
  expect statement_for(tigers_with([twin]).settle(), "Tigers", name) is not none

  var event = final_of([(1, 2)])
  event.standings[0].teams = [team_of(name, [player("Dawn")]), team_of(twin, [player("Dawn")])]
  expect event.settle() fails ListedTwice.team(_)

  event = tigers_with([name])
  event.standings[0].teams[0].name = name
  event.awards = [Award { name, amount: 1, winners: [Winner { team: twin, name: twin }] }]
  expect event.settle().awards[0].winners[0].name == name

  event.awards.push(Award { name: twin, amount: 1, winners: [] })
  expect event.settle() fails AwardMistake.repeated_award(_)
}

// Letters

test "names that are only alike belong to different people" {
  event = tigers_with(["Dawn", "Dawn2", "Da wn", "Dáwn", "하늘", "하늬"])
  expect event.settle().placings[0].teams[0].statements.size == 6
}

test "one more letter anywhere makes a new name" (start: Text, end: Text) {
  event = tigers_with(["A{start}{end}", "A{start}{each("x", "하", "2")}{end}"])
  expect event.settle().placings[0].teams[0].statements.size == 2
}

test "no letter makes a new name in another case, typed as one character or several" {
  for letter in chars_where(char => unicode.is_upper(char) or unicode.is_lower(char)) {
    for twin in other_cases("{letter}") {
      expect_same_name("{letter}", unicode.nfc(twin))
      expect_same_name("{letter}", unicode.nfd(twin))
    }
  }
}

test "the four i's are one letter under any accents, and the accents still count" {
  second_accent = each("", "\u{301}", "\u{323}", "\u{307}")
  for accent in accents {
    marks = "{accent}{second_accent}"
    for letter in ["I", "İ", "I\u{307}", "ı"] {
      twin = unicode.nfc("K{letter}{marks}m")
      expect_same_name("Ki{marks}m", twin)
      expect tigers_with(["Kim", twin]).settle() succeeds
    }
  }
}

test "a dot counts on any other letter, and on top of an i's accent" {
  start = each("Iz", "ie", "ij", "í", "i ")
  expect tigers_with([start, "{start}\u{307}"]).settle() succeeds
}

// Spaces and invisible characters

test "every character that can't be seen counts for nothing, or as a space" {
  for char in invisibles {
    expect_same_name("Kim Min", "{char}K{char}im {char} Min{char}")
  }

  for char in spaces { expect_same_name("Kim Min", "{char}Kim{char}Min{char}") }
}

test "an invisible character anywhere makes no new name" (start: Text, end: Text, pick: u16) {
  invisible = invisibles[pick % invisibles.size]
  expect_same_name("{start}{end}A", "{start}{invisible}{end}A")
  expect_same_name("A{start}{end}", "A{start}{invisible}{end}")
}

test "the kind and number of spaces make no new name" (start: Text, end: Text, pick: u8) {
  gap = "{spaces[pick % spaces.size]}".repeat(each(1, 2))
  expect_same_name("A{start} {end}", "A{start}{gap}{end}")
}

test "a name is accepted only if some of it can be seen" (picks: List<(Bool, u16)>) {
  blank = Text.from_chars(picks.map(((is_space, pick)) => {
    if is_space { spaces[pick % spaces.size] } else { invisibles[pick % invisibles.size] }
  }))

  expect Tournament.from_json(json_with(blank, "Dawn")) fails json.Error { .. }
  expect Tournament.from_json(json_with("Cranes", blank)) fails json.Error { .. }

  name = blank + each("a", "하", "_")
  team = Tournament.from_json(json_with(name, name)).settle().placings[0].teams[0]
  expect (team.name, team.statements[0].member.name) == (name, name)
}
