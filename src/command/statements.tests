// What `statement` and `statements` print.
import server/scenarios { CommandResult, run_command }
import ../main { with_tool }
import ./inputs { award, example, example_with_awards, with_fee }
import ./runs { printed_json, refusal, run_statement, run_statements, words }

// Minh's 4 games count as 2 of the team's 18, and the first 3,000,000 won aren't taxed.
pub const minhs_statement = """
  Seoul Winter Final: statement for Minh, in won
  Tigers (place 1), substitute, tax residence VN
    Team prize                      56,000,002
    Team fine                                0
    Organization's cut             -11,200,000
    For players and coaches         44,800,002
    Your fixed share, 0%                     0
    Your share for 4 games at 50%    4,480,000
    Your share before tax            4,480,000
    Income tax withheld               -296,000
    Local tax withheld                 -29,600
    Your payment                     4,154,400

  """

const dawns_statement = """
  Seoul Winter Final: statement for Dawn, in won
  Cranes (place 2), player, tax residence KR
    Team prize                       28,000,001
    Team fine                        -3,000,000
    Organization's cut               -7,500,000
    For players and coaches          17,500,001
    Your fixed share, 12.5%           2,187,500
    Your share for 10 games at 100%   7,656,251
    Your share before tax             9,843,751
    Income tax withheld                -295,310
    Local tax withheld                  -29,530
    Your payment                      9,518,911

  """

// Magpies were fined 15,000,000 won, which is more than their prize.
const novas_statement = """
  Seoul Winter Final: statement for Nova, in won
  Magpies (tied for places 3-4), player, tax residence KR
    Team prize                       14,000,000
    Team fine                       -14,000,000
    Organization's cut                        0
    For players and coaches                   0
    Your fixed share, 0%                      0
    Your share for 5 games at 100%            0
    Your share before tax                     0
    Income tax withheld                       0
    Local tax withheld                        0
    Your payment                              0

  """

// Finding a statement

test "statement prints one person's statement" with scenarios {
  with_tool(() => {
    expect run_command("statement final.json Tigers Minh")
      == CommandResult { stdout: minhs_statement }
    expect run_command("statement final.json cranes DAWN")
      == CommandResult { stdout: dawns_statement }
    expect run_command("statement final.json Cranes Minh")
      == refusal("there's nobody named Minh in a team named Cranes")
    expect run_command("statement final.json Owls Minh")
      == refusal("there's nobody named Minh in a team named Owls")
  })
}

test "statements prints one for everyone, even those who are paid nothing" with scenarios {
  with_tool(() => {
    printed = run_command("statements final.json").stdout
    expect printed.count("Your payment") == 10
    expect printed.contains("\n\n{minhs_statement}\n")
    expect printed.contains("for Sage, in won\nMagpies (tied for places 3-4), player")
  })
}

test "everyone can look up their own statement, which names nobody else" with scenarios {
  people = [
    ("Tigers", "하늘"),
    ("Tigers", "Echo"),
    ("Tigers", "Minh"),
    ("Tigers", "Park"),
    ("Cranes", "Dawn"),
    ("Cranes", "Frost"),
    ("Foxes", "Bolt"),
    ("Foxes", "Linh"),
    ("Magpies", "Nova"),
    ("Magpies", "Sage"),
  ]

  with_tool(() => {
    var pages = List<Text>()
    for (team, name) in people {
      page = run_command("statement final.json {team} {name}").stdout
      for (_, other) in people { expect page.contains(other) == (other == name) }
      pages.push(page)
    }

    expect run_command("statements final.json") == CommandResult { stdout: pages.join("\n") }
  })
}

test "a name that begins with a dash is looked up after --" with scenarios {
  with_tool(() => {
    input = example().replace("Echo", "-Echo")
    page = words(run_statement(input, "-- Tigers -Echo"))
    expect page.starts_with("Seoul Winter Final: statement for -Echo, in won")
    expect page.ends_with("Your payment 10,483,201")

    taken_for_option = run_statement(input, "Tigers -Echo")
    expect (taken_for_option.exit_code, taken_for_option.stdout) == (2, "")
  })
}

// Fines and games pots

test "a statement shows only the part of a fine that was collected" with scenarios {
  with_tool(() => {
    expect run_command("statement final.json Magpies Nova")
      == CommandResult { stdout: novas_statement }
  })
}

const bolts_statement_without_games = """
  Seoul Winter Final: statement for Bolt, in won
  Foxes (tied for places 3-4), player, tax residence US
  No games count on this team, so the arena retains its games pot of 12,600,000.
    Team prize                      14,000,000
    Team fine                                0
    Organization's cut                       0
    For players and coaches         14,000,000
    Your fixed share, 10%            1,400,000
    Your share for 0 games at 100%           0
    Your share before tax            1,400,000
    Income tax withheld               -280,000
    Local tax withheld                 -28,000
    Your payment                     1,092,000

  """

test "a team's statements say so if the arena retains its games pot" with scenarios {
  with_tool(() => {
    input = example()
      .replace(`"games": 5`, `"games": 0`)
      .replace(`"Bolt",`, `"Bolt", "contract": { "fixed_percent": 10 },`)
    expect run_statement(input, "Foxes Bolt")
      == CommandResult { stdout: bolts_statement_without_games }
    expect run_statement(input, "Foxes Linh").stdout.lines()[2]
      == bolts_statement_without_games.lines()[2]
    expect words(run_statement(input, "Foxes Linh")).ends_with("Your payment 0")

    // The Magpies played no games either, but their fine leaves no pot.
    expect run_statements(input).stdout.count("No games count") == 2
  })
}

// Awards

fn nova_as_mvp() -> Text {
  example_with_awards(105_000_000, [award("MVP", 5_000_000, [("magpies", " NOVA")])])
}

const novas_statement_as_mvp = """
  Seoul Winter Final: statement for Nova, in won
  Magpies (tied for places 3-4), player, tax residence KR
    Team prize                       14,000,000
    Team fine                       -14,000,000
    Organization's cut                        0
    For players and coaches                   0
    Your fixed share, 0%                      0
    Your share for 5 games at 100%            0
    Your award, MVP                   5,000,000
    Your share before tax             5,000,000
    Income tax withheld                -150,000
    Local tax withheld                  -15,000
    Your payment                      4,835,000

  """

test "an uncollected fine takes none of an award, and no other statement changes" with scenarios {
  with_tool(() => {
    without_award = run_command("statements final.json").stdout
    expect run_statements(nova_as_mvp())
      == CommandResult { stdout: without_award.replace(novas_statement, novas_statement_as_mvp) }
    expect printed_json(nova_as_mvp()).settlement.placings[2].teams[1].fine_uncollected == 1_000_000
  })
}

fn all_stars_and_rookie() -> Text {
  example_with_awards(103_000_000, [
    award("All-Star", 1_000_000, [("Foxes", "Linh"), ("Tigers", "Minh"), ("Tigers", "Park")]),
    award("Rookie", 2_000_000, [("Tigers", "Minh")]),
  ])
}

const minhs_statement_with_awards = """
  Seoul Winter Final: statement for Minh, in won
  Tigers (place 1), substitute, tax residence VN
    Team prize                      56,000,002
    Team fine                                0
    Organization's cut             -11,200,000
    For players and coaches         44,800,002
    Your fixed share, 0%                     0
    Your share for 4 games at 50%    4,480,000
    Your award, All-Star               333,333
    Your award, Rookie               2,000,000
    Your share before tax            6,813,333
    Income tax withheld               -762,666
    Local tax withheld                 -76,266
    Your payment                     5,974,401

  """

test "a statement has the person's own part of each award that they won" with scenarios {
  with_tool(() => {
    input = all_stars_and_rookie()
    expect run_statement(input, "Tigers Minh")
      == CommandResult { stdout: minhs_statement_with_awards }

    for (person, part, payment) in [
      ("Foxes Linh", "333,334", "6,380,002"),
      ("Tigers Park", "333,333", "4,654,513"),
    ] {
      page = words(run_statement(input, person))
      expect page.contains("Your award, All-Star {part} Your share before tax")
      expect page.ends_with("Your payment {payment}")
      expect not page.contains("Rookie") and not page.contains("Minh")
    }
  })
}

// Transfer fees

const echos_statement_with_fee = """
  Seoul Winter Final: statement for Echo, in won
  Tigers (place 1), player, tax residence US
    Team prize                       56,000,002
    Team fine                                 0
    Organization's cut              -11,200,000
    For players and coaches          44,800,002
    Your fixed share, 0%                      0
    Your share for 6 games at 100%   13,440,001
    Your share before tax            13,440,001
    Income tax withheld              -2,688,000
    Local tax withheld                 -268,800
    Transfer fee                        -25,000
    Your payment                     10,458,201

  """

test "a fee has its own line, and no other residence's statement changes" with scenarios {
  with_tool(() => {
    input = with_fee(example(), "US", "25000")
    expect run_statement(input, "Tigers Echo") == CommandResult { stdout: echos_statement_with_fee }
    expect words(run_statement(input, "Foxes Bolt"))
      .ends_with("Transfer fee -25,000 Your payment 5,435,000")

    var expected = run_command("statements final.json").stdout
    for person in ["Tigers Echo", "Foxes Bolt"] {
      without_fee = run_command("statement final.json {person}").stdout
      expected = expected.replace(without_fee, run_statement(input, person).stdout)
    }

    expect run_statements(input) == CommandResult { stdout: expected }
  })
}

test "a statement shows only the part of a fee that was collected" with scenarios {
  with_tool(() => {
    input = with_fee(example(), "KR", "{Int.max_value()}")
    expect words(run_statement(input, "Tigers Park"))
      .ends_with("Transfer fee -4,332,160 Your payment 0")
    expect run_statement(input, "Magpies Nova") == CommandResult { stdout: novas_statement }
  })
}
