// The command line, the exit codes and lost output. The command's other tests are in command/, with
// a file for each subject. They all run the real main.
import json
import server/scenarios { CommandResult, run_command, start_command }
import ./command/inputs { award, example, example_with_awards, example_with_pair, with_fee }
import ./command/runs {
  printed_json, refusal, run_edited, run_json, run_statement, run_statements, run_with_awards,
  table_refusal, words,
}
import ./command/statements { minhs_statement }

// Runs a test on a simulated machine that has the command, and the example as final.json.
pub fn with_tool(scene: fn()) {
  scenarios.run(main, autostart: false, files: [("final.json", example())], scene)
}

test "json prints the settlement and its totals" with scenarios {
  with_tool(() => {
    expect run_command("json final.json") == run_json(example())
    printed = printed_json(example())
    expect printed.settlement.pool.total == 112_000_003
    expect printed.totals.fines == 17_000_000
    expect printed.settlement.placings[0].teams[0].statements[0].payment == 21_660_801
  })
}

test "a misspelled field is refused" with scenarios {
  with_tool(() => {
    expect run_edited(`"fine"`, `"fines"`)
      == refusal(`"standings[1].teams[0]": line 28: fines isn't allowed here. Did you mean fine?`)
  })
}

test "a repeated field is refused" with scenarios {
  with_tool(() => {
    expect run_edited(`"fine": 3000000`, `"fine": 3000000, "fine": 0`)
      == refusal(`"standings[1].teams[0].fine": appears twice`)
  })
}

test "a required field that's left out is refused, and isn't taken to be 0" with scenarios {
  tigers = "standings[0].teams[0]"
  omissions: List<(Text, Text)> = [
    (`"base_prize": 100000000,`, "base_prize"),
    (`"sales": 48000012,`, "merchandise.sales"),
    (`, "percent": 25`, "merchandise.percent"),
    (`"place": 1,`, "standings[0].place"),
    (`"organization_percent": 20,`, "{tigers}.organization_percent"),
    (`"residence": "US",`, "{tigers}.members[1].residence"),
    (`, "games": 6`, "{tigers}.members[1].games"),
  ]

  with_tool(() => {
    for (field, path) in omissions {
      expect run_edited(field, "") == refusal("\"{path}\": is needed")
    }

    expect run_edited(`"income_percent": 3,`, "")
      == table_refusal("KR", `"withholding.*.brackets[0].income_percent, line 7": is needed`)
  })
}

test "impossible amounts and percents are refused" with scenarios {
  with_tool(() => {
    expect run_edited("15000000", "-1")
      == refusal(`"standings[2].teams[1].fine": can't be negative`)
    expect run_edited("100000000", "100.5") == refusal(`"base_prize": must be a whole number`)
    expect run_edited("100000000", "{Int.max_value()}")
      == refusal("the pool is more than 9,223,372,036,854,775,807 won")
    expect run_edited("25 }", "101 }") == refusal(`"merchandise.percent": must be from 0 to 100`)
    expect run_edited("25 }", "-1 }") == refusal(`"merchandise.percent": must be from 0 to 100`)
    expect run_edited("25 }", "25.0000001 }")
      == refusal(`"merchandise.percent": must have at most 6 digits after the point`)
    expect run_edited(`"games": 6`, `"games": -1`)
      == refusal(`"standings[0].teams[0].members[1].games": must be 0 to 4294967295`)
    for percents in ["", "50, 49.999999", "50, 51"] {
      expect run_edited("50, 25, 15, 10", percents)
        == refusal(`"place_percents": must add up to 100`)
    }

    expect run_edited(`"game_percent": 50`, `"fixed_percent": 91`)
      == refusal(`"standings[0].teams[0].members": the fixed percents add up to more than 100`)
  })
}

test "a missing file or a wrong command exits with 2" with scenarios {
  with_tool(() => {
    expect run_command("json x")
      == CommandResult { exit_code: 2, stderr: "payouts: \"x\": no such file or folder\n" }
    expect run_command("pay final.json").exit_code == 2
  })
}

test "output that nobody reads is reported as lost, and exits with 3" with scenarios {
  with_tool(() => {
    for arguments in ["summary -", "statements -", "statement - Tigers Minh", "json -"] {
      process = start_command(arguments, has_piped_output: true)
      process.close_output()
      process.type_text(example())
      process.close_input()
      expect process.wait_for_exit(1s) == 3
      expect process.stderr().starts_with("payouts: output was lost: ")
    }
  })
}

const help = """
  usage: payouts COMMAND
  Settles the tournament that a JSON file describes. Name - as the file to read standard input.
    summary FILE              print the pool, and where it goes
    statements FILE           print everyone's statement
    statement FILE TEAM NAME  print one person's statement
    json FILE                 print the whole settlement as JSON
    -h, --help

  """

test "the help is printed, and exits with 0" with scenarios {
  with_tool(() => {
    for arguments in ["--help", "-h", "help"] {
      expect run_command(arguments) == CommandResult { stdout: help }
    }

    expect run_command("json --help") == CommandResult {
      stdout: "usage: payouts json FILE\nprint the whole settlement as JSON\n  -h, --help\n",
    }
  })
}

test "any help that nobody reads is reported as lost, and exits with 3" with scenarios {
  with_tool(() => {
    for command in ["", "summary", "statements", "statement", "json"] {
      for arguments in ["{command} --help", "{command} -h", "help {command}"] {
        process = start_command(arguments, has_piped_output: true)
        process.close_output()
        expect process.wait_for_exit(1s) == 3
        expect process.stderr().starts_with("payouts: output was lost: ")
      }
    }
  })
}

test "a name can't add a line to a statement" with scenarios {
  with_tool(() => {
    input = example().replace("Minh", `Minh\n\u001b[2J`)
    expect run_statements(input).stdout.contains("Minh\u{fffd}\u{fffd}[2J")
  })
}

test "no text in the input can add a line to any output, or control the terminal" with scenarios {
  with_tool(() => {
    for command in ["summary", "statements", "json"] {
      line_count = run_command("{command} final.json").stdout.count("\n")
      for text in ["Seoul", "Tigers", "Minh", "VN"] {
        input = example().replace(text, text + `\n\u001b[2J`)
        printed = run_command("{command} -", input: input).stdout
        expect (printed.count("\n"), printed.count("\u{1b}")) == (line_count, 0)
      }
    }
  })
}

test "an invisible character doesn't get anyone paid twice, or hide a statement" with scenarios {
  with_tool(() => {
    expect run_edited("Frost", `Dawn\u200b`) == refusal("Dawn\u{200b} is listed twice in Cranes")
    expect run_edited("Foxes", `\ufeffCranes`)
      == refusal("\u{feff}Cranes is listed twice in the standings")

    pasted = example().replace("Minh", `Minh\u200b`)
    expect run_statement(pasted, "Tigers Minh")
      == CommandResult { stdout: minhs_statement.replace("Minh", "Minh\u{200b}") }
  })
}

test "a team or a member without a name is refused" with scenarios {
  with_tool(() => {
    expect run_edited("Frost", "")
      == refusal(`"standings[1].teams[0].members[1].name": can't be blank`)
    expect run_edited("Cranes", " ") == refusal(`"standings[1].teams[0].name": can't be blank`)
  })
}

test "json escapes a line separator or a terminal's control code in a name" with scenarios {
  with_tool(() => {
    name = `Minh\u2028\u009b2J`
    expect run_edited("Minh", name).stdout.contains(name)
  })
}

fn run_with_pair(first: Str, second: Str) -> CommandResult {
  run_json(example_with_pair(first, second))
}

fn payments_to_pair(first: Str, second: Str) -> (payouts.Won, payouts.Won) {
  tigers = printed_json(example_with_pair(first, second)).settlement.placings[0].teams[0]
  (tigers.statements[1].payment, tigers.statements[4].payment)
}

test "a Turkish name that's listed again in another case is refused" with scenarios {
  with_tool(() => {
    for (first, second) in [("Yılmaz", "YILMAZ"), ("İpek", "ipek"), ("I\u{307}pek", "IPEK")] {
      expect run_with_pair(first, second) == refusal("{second} is listed twice in Tigers")
    }

    input = example().replace("Cranes", "Işık").replace("Foxes", "IŞIK")
    expect run_json(input) == refusal("IŞIK is listed twice in the standings")
  })
}

test "names that differ in any other accent are both paid" with scenarios {
  with_tool(() => {
    for (first, second) in [("Gül", "Gul"), ("Hòa", "Hoà"), ("Νίκος", "ΝΙΚΟΣ")] {
      expect payments_to_pair(first, second) == (7_862_401, 7_862_400)
    }
  })
}

test "an award and a search find a Turkish name by its capitals" with scenarios {
  with_tool(() => {
    input = example_with_awards(105_000_000, [award("MVP", 5_000_000, [("Tigers", "YILMAZ")])])
    page = words(run_statement(input.replace("Echo", "Yılmaz"), "Tigers YILMAZ"))
    expect page.starts_with("Seoul Winter Final: statement for Yılmaz, in won")
    expect page.contains("Your share before tax 18,440,001")
    expect page.ends_with("Your payment 14,383,201")
  })
}

test "a control character or a blank Braille cell makes no second person" with scenarios {
  twins = [
    ("Echo\u{8}", `Echo\x08`),
    ("Ec\u{0}ho", `Ec\x00ho`),
    ("Echo\u{9b}", `Echo\xc2\x9b`),
    ("Echo\u{2800}", "Echo\u{2800}"),
  ]

  with_tool(() => {
    for (twin, printed) in twins {
      expect run_with_pair("Echo", twin) == refusal("{printed} is listed twice in Tigers")
    }
  })
}

test "a name of only a control character or a blank Braille cell is blank" with scenarios {
  with_tool(() => {
    for name in ["\u{0}", "\u{7f}", "\u{2800}"] {
      expect run_edited(`"Echo"`, json.quote(name))
        == refusal(`"standings[0].teams[0].members[1].name": can't be blank`)
      expect run_edited(`"Cranes"`, json.quote(name))
        == refusal(`"standings[1].teams[0].name": can't be blank`)
      expect run_with_awards([award(name, 1, [])]) == refusal(`"awards[0].name": can't be blank`)
    }
  })
}

test "a tab in a name counts as a space" with scenarios {
  with_tool(() => {
    expect run_with_pair("Kim\tMin", "Kim Min") == refusal("Kim Min is listed twice in Tigers")
    expect payments_to_pair("Kim\tMin", "KimMin") == (7_862_401, 7_862_400)
  })
}

test "no name or residence can add a line to a refusal, or control the terminal" with scenarios {
  chars = List.filled_by(0x2100, code => u32(code)).filter_map(code => Char.of(code))
  text = "x" + Text.from_chars(chars.filter(char => char.is_unsafe_to_print()))
  quoted = json.quote(text)
  with_tool(() => {
    for input in [
      with_fee(example(), "US", "-1").replace(`"US"`, quoted),
      example().replace(`"round_down_to"`, quoted),
      example().replace(`"US",`, "{quoted},"),
      example_with_pair(text, text),
      example_with_awards(100_000_000, [award(text, 1, [(text, text)])]),
    ] {
      run = run_json(input)
      expect run.exit_code == 1

      // A tab is only a gap, and is printed as it is.
      printed = run.stderr.replace("\t", " ").char_list()
      expect printed.filter(char => char.is_unsafe_to_print()) == ['\n']
    }
  })
}
