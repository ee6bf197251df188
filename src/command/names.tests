// Which names are the same, and which are blank.
import json
import payouts { Won }
import server/scenarios { CommandResult }
import ../main { with_tool }
import ./inputs { award, example, example_with_awards, example_with_pair }
import ./runs { printed_json, refusal, run_edited, run_json, run_statement, run_with_awards, words }
import ./statements { minhs_statement }

fn run_with_pair(first: Str, second: Str) -> CommandResult {
  run_json(example_with_pair(first, second))
}

fn payments_to_pair(first: Str, second: Str) -> (Won, Won) {
  tigers = printed_json(example_with_pair(first, second)).settlement.placings[0].teams[0]
  (tigers.statements[1].payment, tigers.statements[4].payment)
}

// Letters

test "a Turkish name that's listed again in another case is refused" with scenarios {
  with_tool(() => {
    for (first, second) in [("Yılmaz", "YILMAZ"), ("İpek", "ipek"), ("I\u{307}pek", "IPEK")] {
      expect run_with_pair(first, second) == refusal("{second} is listed twice in Tigers")
    }

    input = example().replace("Cranes", "Işık").replace("Foxes", "IŞIK")
    expect run_json(input) == refusal("IŞIK is listed twice in the standings")
  })
}

test "an award and a search find a Turkish name by its capitals" with scenarios {
  with_tool(() => {
    input = example_with_awards(105_000_000, [award("MVP", 5_000_000, [("Tigers", "YILMAZ")])])
    page = words(run_statement(input.replace("Echo", "Yılmaz"), "Tigers YILMAZ"))
    expect page.starts_with("Seoul Winter Final: statement for Yılmaz, in won")
    expect page.contains("Your share before tax 18,440,001")
    expect page.ends_with("Your payment 14,383,201")
  })
}

test "names that differ in any other accent are both paid" with scenarios {
  with_tool(() => {
    for (first, second) in [("Gül", "Gul"), ("Hòa", "Hoà"), ("Νίκος", "ΝΙΚΟΣ")] {
      expect payments_to_pair(first, second) == (7_862_401, 7_862_400)
    }
  })
}

// Spaces and invisible characters

test "an invisible character doesn't get anyone paid twice, or hide a statement" with scenarios {
  with_tool(() => {
    expect run_edited("Frost", `Dawn\u200b`) == refusal("Dawn\u{200b} is listed twice in Cranes")
    expect run_edited("Foxes", `\ufeffCranes`)
      == refusal("\u{feff}Cranes is listed twice in the standings")

    pasted = example().replace("Minh", `Minh\u200b`)
    expect run_statement(pasted, "Tigers Minh")
      == CommandResult { stdout: minhs_statement.replace("Minh", "Minh\u{200b}") }
  })
}

test "a control character or a blank Braille cell makes no second person" with scenarios {
  twins = [
    ("Echo\u{8}", `Echo\x08`),
    ("Ec\u{0}ho", `Ec\x00ho`),
    ("Echo\u{9b}", `Echo\xc2\x9b`),
    ("Echo\u{2800}", "Echo\u{2800}"),
  ]

  with_tool(() => {
    for (twin, printed) in twins {
      expect run_with_pair("Echo", twin) == refusal("{printed} is listed twice in Tigers")
    }
  })
}

test "a tab in a name counts as a space" with scenarios {
  with_tool(() => {
    expect run_with_pair("Kim\tMin", "Kim Min") == refusal("Kim Min is listed twice in Tigers")
    expect payments_to_pair("Kim\tMin", "KimMin") == (7_862_401, 7_862_400)
  })
}

// Blank names

test "a team or a member without a name is refused" with scenarios {
  with_tool(() => {
    expect run_edited("Frost", "")
      == refusal(`"standings[1].teams[0].members[1].name": can't be blank`)
    expect run_edited("Cranes", " ") == refusal(`"standings[1].teams[0].name": can't be blank`)
  })
}

test "a name of only a control character or a blank Braille cell is blank" with scenarios {
  with_tool(() => {
    for name in ["\u{0}", "\u{7f}", "\u{2800}"] {
      expect run_edited(`"Echo"`, json.quote(name))
        == refusal(`"standings[0].teams[0].members[1].name": can't be blank`)
      expect run_edited(`"Cranes"`, json.quote(name))
        == refusal(`"standings[1].teams[0].name": can't be blank`)
      expect run_with_awards([award(name, 1, [])]) == refusal(`"awards[0].name": can't be blank`)
    }
  })
}
