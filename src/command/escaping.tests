// Text from the input, which must never forge a line or control the terminal.
import json
import server/scenarios { run_command }
import ../main { with_tool }
import ./inputs { award, example, example_with_awards, example_with_pair, with_fee }
import ./runs { run_edited, run_json, run_statements }

test "a name can't add a line to a statement" with scenarios {
  with_tool(() => {
    input = example().replace("Minh", `Minh\n\u001b[2J`)
    expect run_statements(input).stdout.contains("Minh\u{fffd}\u{fffd}[2J")
  })
}

test "json escapes a line separator or a terminal's control code in a name" with scenarios {
  with_tool(() => {
    name = `Minh\u2028\u009b2J`
    expect run_edited("Minh", name).stdout.contains(name)
  })
}

test "no text in the input can add a line to any output, or control the terminal" with scenarios {
  with_tool(() => {
    for command in ["summary", "statements", "json"] {
      line_count = run_command("{command} final.json").stdout.count("\n")
      for text in ["Seoul", "Tigers", "Minh", "VN"] {
        input = example().replace(text, text + `\n\u001b[2J`)
        printed = run_command("{command} -", input: input).stdout
        expect (printed.count("\n"), printed.count("\u{1b}")) == (line_count, 0)
      }
    }
  })
}

test "no name or residence can add a line to a refusal, or control the terminal" with scenarios {
  chars = List.filled_by(0x2100, code => u32(code)).filter_map(code => Char.of(code))
  text = "x" + Text.from_chars(chars.filter(char => char.is_unsafe_to_print()))
  quoted = json.quote(text)
  with_tool(() => {
    for input in [
      with_fee(example(), "US", "-1").replace(`"US"`, quoted),
      example().replace(`"round_down_to"`, quoted),
      example().replace(`"US",`, "{quoted},"),
      example_with_pair(text, text),
      example_with_awards(100_000_000, [award(text, 1, [(text, text)])]),
    ] {
      run = run_json(input)
      expect run.exit_code == 1

      // A tab is only a gap, and is printed as it is.
      printed = run.stderr.replace("\t", " ").char_list()
      expect printed.filter(char => char.is_unsafe_to_print()) == ['\n']
    }
  })
}
