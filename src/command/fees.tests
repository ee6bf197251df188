// Transfer fees. Their printed lines are tested in statements.tests and summary.tests.
import json
import payouts { Member, Totals, Tournament }
import server/scenarios { run_command }
import ../main { with_tool }
import ../samples { fees_and_payments }
import ./inputs { award, example, example_with_awards, with_fee }
import ./runs { printed_json, run_json, run_statement, run_summary, table_refusal, words }

test "each person pays the fee of their own residence, and the arena retains it" with scenarios {
  with_tool(() => {
    input = with_fee(with_fee(example(), "US", "25000"), "VN", "18000")
    placings = printed_json(input).settlement.placings
    expect fees_and_payments(placings[0].teams[0])
      == [(0, 21_660_801), (25_000, 10_458_201), (18_000, 4_136_400), (0, 4_332_160)]
    expect fees_and_payments(placings[2].teams[0]) == [(25_000, 5_435_000), (18_000, 6_102_000)]
    expect printed_json(input).totals
      == Totals { ..printed_json(example()).totals, to_members: 69_047_083, transfer_fees: 86_000 }
  })
}

test "someone who's on two teams pays a fee for each" with scenarios {
  with_tool(() => {
    var event = Tournament.from_json(with_fee(example(), "US", "25000"))
    park = Member { ..event.standings[0].teams[0].members[3], residence: "US" }
    event.standings[0].teams[0].members[3] = park
    event.standings[2].teams[0].members.push(park)

    input = json.encode(event)
    placings = printed_json(input).settlement.placings
    expect fees_and_payments(placings[0].teams[0])[3] == (25_000, 3_469_400)
    expect fees_and_payments(placings[2].teams[0])[2] == (25_000, 1_067_000)
    expect printed_json(input).totals.transfer_fees == 100_000
  })
}

test "a winner of two awards pays one fee" with scenarios {
  with_tool(() => {
    input = example_with_awards(103_000_000, [
      award("All-Star", 1_000_000, [("Tigers", "Minh")]),
      award("Rookie", 2_000_000, [("Tigers", "Minh")]),
    ])

    expect words(run_statement(with_fee(input, "VN", "18000"), "Tigers Minh")).ends_with(
      "Your share before tax 7,480,000 Income tax withheld -896,000 Local tax withheld -89,600 "
        + "Transfer fee -18,000 Your payment 6,476,400"
    )
  })
}

test "a fee takes an award's only won, and a winner of 0 won pays none" with scenarios {
  with_tool(() => {
    fan_vote = award("Fan Vote", 1, [("Magpies", "Sage"), ("Magpies", "Nova")])
    input = with_fee(example_with_awards(100_000_001, [fan_vote]), "KR", "500")
    summary = words(run_summary(input))
    expect summary.contains("Amount Fan Vote Magpies Sage 1 Fan Vote Magpies Nova 0 Where")
    expect summary.ends_with("Retained: transfer fees 2,001")
    expect words(run_statement(input, "Magpies Sage")).ends_with("Transfer fee -1 Your payment 0")

    novas_page = words(run_statement(input, "Magpies Nova"))
    expect novas_page.contains("Your award, Fan Vote 0 Your share before tax")
    expect not novas_page.contains("Transfer fee")
  })
}

test "a fee of 0, or one that's for nobody's residence, changes no output" with scenarios {
  with_tool(() => {
    japan = `"JP": { "brackets": [{ "income_percent": 20 }], "transfer_fee": 30000 }`
    input = with_fee(example(), "US", "0").replace(`"US": `, "{japan}, \"US\": ")
    for command in ["summary", "statements", "json"] {
      expect run_command("{command} -", input: input) == run_command("{command} final.json")
    }
  })
}

test "json has the fees even when they're 0" with scenarios {
  with_tool(() => {
    printed = run_command("json final.json").stdout
    expect printed.count(`"transfer_fee": 0,`) == 10
    expect printed.contains(`"transfer_fees": 0`)
    expect printed_json(example()).totals.transfer_fees == 0
  })
}

// Refusals

test "a fee that isn't an amount in whole won is refused" with scenarios {
  path = `"withholding.*.transfer_fee, line 8"`
  with_tool(() => {
    for (fee, reason) in [
      ("-1", "can't be negative"),
      ("0.5", "must be a whole number"),
      ("9223372036854775808", "is out of range"),
    ] {
      expect run_json(with_fee(example(), "US", fee)) == table_refusal("US", "{path}: {reason}")
    }
  })
}
