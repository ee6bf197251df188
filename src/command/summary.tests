// What `summary` prints.
import server/scenarios { CommandResult, run_command }
import ../main { with_tool }
import ./inputs { award, example, example_with_awards, with_fee }
import ./runs { run_summary, words }

const example_summary = """
  Seoul Winter Final: prize payouts, in won
    Base prize        100,000,000
    From merchandise   12,000,003
    Pool              112,000,003

  Place  Team          Prize        Fine  Organization     Members  Unallocated  Uncollected fine
  1      Tigers   56,000,002           0    11,200,000  44,800,002            0                 0
  2      Cranes   28,000,001   3,000,000     7,500,000  17,500,001            0                 0
  3-4    Foxes    14,000,000           0             0  14,000,000            0                 0
  3-4    Magpies  14,000,000  14,000,000             0           0            0         1,000,000

  Where the pool goes
    Paid to players and coaches       69,133,083
    Paid to organizations             18,700,000
    Withheld: income tax               6,515,390
    Withheld: local tax                  651,530
    Retained: fines                   17,000,000
    Retained: unallocated games pots           0
    Retained: unawarded prizes                 0

  """

test "summary prints the pool, and where it goes" with scenarios {
  with_tool(() => {
    expect run_command("summary final.json") == CommandResult { stdout: example_summary }
  })
}

test "summary shows what's retained after a forfeit, and for an empty place" with scenarios {
  with_tool(() => {
    input = example().replace(`"games": 5`, `"games": 0`).replace("15, 10", "15, 5, 5")
    printed = words(run_summary(input))
    expect printed.contains("3-4 Foxes 11,200,000 0 0 0 11,200,000 0")
    expect printed.ends_with("games pots 11,200,000 Retained: unawarded prizes 5,600,000")
  })
}

test "summary ends with the fees, and leaves them out of what's paid" with scenarios {
  with_tool(() => {
    expect run_summary(with_fee(example(), "US", "25000")) == CommandResult {
      stdout: example_summary.replace("69,133,083", "69,083,083")
        + "  Retained: transfer fees               50,000\n",
    }
  })
}

const summary_with_awards = """
  Seoul Winter Final: prize payouts, in won
    Base prize        105,000,700
    From merchandise   12,000,003
    Pool              117,000,703

  Place  Team          Prize        Fine  Organization     Members  Unallocated  Uncollected fine
  1      Tigers   56,000,002           0    11,200,000  44,800,002            0                 0
  2      Cranes   28,000,001   3,000,000     7,500,000  17,500,001            0                 0
  3-4    Foxes    14,000,000           0             0  14,000,000            0                 0
  3-4    Magpies  14,000,000  14,000,000             0           0            0         1,000,000

  Award     Team     Winner          Amount
  MVP       Magpies  Nova         5,000,000
  Fan Vote           not awarded        700

  Where the pool goes
    Paid to players and coaches       73,968,083
    Paid to organizations             18,700,000
    Withheld: income tax               6,665,390
    Withheld: local tax                  666,530
    Retained: fines                   17,000,000
    Retained: unallocated games pots           0
    Retained: unawarded prizes               700

  """

test "summary has a table of awards, which the teams' table leaves out" with scenarios {
  with_tool(() => {
    awards = [award("MVP", 5_000_000, [("magpies", " NOVA")]), award("Fan Vote", 700, [])]
    expect run_summary(example_with_awards(105_000_700, awards))
      == CommandResult { stdout: summary_with_awards }
  })
}
