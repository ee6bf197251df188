// Individual awards. Their printed lines are tested in statements.tests and summary.tests.
import json
import payouts { Tournament }
import server/scenarios { run_command }
import ../main { with_tool }
import ./inputs { award, example_with_awards }
import ./runs {
  printed_json, refusal, run_statement, run_statements, run_summary, run_with_awards, words,
}

test "the arena retains an award that nobody won" with scenarios {
  with_tool(() => {
    input = example_with_awards(105_000_000, [award("MVP", 5_000_000, [])])
    expect run_statements(input) == run_command("statements final.json")
    expect printed_json(input).settlement.unawarded == 5_000_000
  })
}

test "an award is paid though the arena retains the team's games pot" with scenarios {
  with_tool(() => {
    fair_play = award("Fair Play", 1_000_000, [("Foxes", "Bolt")])
    var event = Tournament.from_json(example_with_awards(101_000_000, [fair_play]))
    event.withholding["US"].transfer_fee = 25_000
    for edit fox in event.standings[2].teams[0].members { fox.games = 0 }

    input = json.encode(event)
    statement = run_statement(input, "Foxes Bolt")
    expect statement.stdout.lines()[2]
      == "No games count on this team, so the arena retains its games pot of 14,000,000."
    expect words(statement).ends_with("Your payment 755,000")
    expect words(run_summary(input)).contains("3-4 Foxes 14,000,000 0 0 0 14,000,000 0")
  })
}

test "mistakes in the awards are refused" with scenarios {
  with_tool(() => {
    expect run_with_awards([award("MVP", 1, [("Cranes", "Echo")])])
      == refusal("there's nobody named Echo in a team named Cranes to win the award MVP")
    expect run_with_awards([award("MVP", 1, [("Tigers", "Echo"), ("Tigers", "echo")])])
      == refusal("echo of Tigers is listed twice in the award MVP")
    expect run_with_awards([award("MVP", 1, []), award("mvp", 1, [])])
      == refusal("mvp is listed twice in the awards")
    expect run_with_awards([award(" ", 1, [])]) == refusal(`"awards[0].name": can't be blank`)
    expect run_with_awards([`{ "name": "MVP", "amount": 1 }`])
      == refusal(`"awards[0].winners": is needed`)
    expect run_with_awards([`{ "name": "MVP", "winners": [] }`])
      == refusal(`"awards[0].amount": is needed`)
    expect run_with_awards([award("MVP", -1, [])])
      == refusal(`"awards[0].amount": can't be negative`)
    expect run_with_awards([`{ "name": "MVP", "amount": 0.5, "winners": [] }`])
      == refusal(`"awards[0].amount": must be a whole number`)
  })
}
