// The command line, the exit codes and lost output. The command's other tests are in command/, with
// a file for each subject. They all run the real main.
import server/scenarios { CommandResult, run_command, start_command }
import ./command/inputs { example }
import ./command/runs { printed_json, run_json }

// Runs a test on a simulated machine that has the command, and the example as final.json.
pub fn with_tool(scene: fn()) {
  scenarios.run(main, autostart: false, files: [("final.json", example())], scene)
}

test "json prints the settlement and its totals" with scenarios {
  with_tool(() => {
    expect run_command("json final.json") == run_json(example())
    printed = printed_json(example())
    expect printed.settlement.pool.total == 112_000_003
    expect printed.totals.fines == 17_000_000
    expect printed.settlement.placings[0].teams[0].statements[0].payment == 21_660_801
  })
}

test "a missing file or a wrong command exits with 2" with scenarios {
  with_tool(() => {
    expect run_command("json x")
      == CommandResult { exit_code: 2, stderr: "payouts: \"x\": no such file or folder\n" }
    expect run_command("pay final.json").exit_code == 2
  })
}

test "output that nobody reads is reported as lost, and exits with 3" with scenarios {
  with_tool(() => {
    for arguments in ["summary -", "statements -", "statement - Tigers Minh", "json -"] {
      process = start_command(arguments, has_piped_output: true)
      process.close_output()
      process.type_text(example())
      process.close_input()
      expect process.wait_for_exit(1s) == 3
      expect process.stderr().starts_with("payouts: output was lost: ")
    }
  })
}

const help = """
  usage: payouts COMMAND
  Settles the tournament that a JSON file describes. Name - as the file to read standard input.
    summary FILE              print the pool, and where it goes
    statements FILE           print everyone's statement
    statement FILE TEAM NAME  print one person's statement
    json FILE                 print the whole settlement as JSON
    -h, --help

  """

test "the help is printed, and exits with 0" with scenarios {
  with_tool(() => {
    for arguments in ["--help", "-h", "help"] {
      expect run_command(arguments) == CommandResult { stdout: help }
    }

    expect run_command("json --help") == CommandResult {
      stdout: "usage: payouts json FILE\nprint the whole settlement as JSON\n  -h, --help\n",
    }
  })
}

test "any help that nobody reads is reported as lost, and exits with 3" with scenarios {
  with_tool(() => {
    for command in ["", "summary", "statements", "statement", "json"] {
      for arguments in ["{command} --help", "{command} -h", "help {command}"] {
        process = start_command(arguments, has_piped_output: true)
        process.close_output()
        expect process.wait_for_exit(1s) == 3
        expect process.stderr().starts_with("payouts: output was lost: ")
      }
    }
  })
}
