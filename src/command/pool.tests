// The pool, and each place's prize by its percent and its amount in won.
import payouts { Share }
import server/scenarios { CommandResult }
import ../main { with_tool }
import ../samples { team_prizes }
import ./inputs { award, awards_field, example, example_percents, example_with }
import ./runs { printed_json, refusal, run_edited, run_json }

fn announced_in_won(base_prize: Int) -> Text {
  example_with(base_prize, [`"place_amounts": [200000000, 100000000, 50000000, 25000000]`])
    .replace(`"merchandise": { "sales": 48000012, "percent": 25 },`, "")
}

fn short_by(won: Str) -> CommandResult {
  refusal("the pool is {won} won short of the place amounts and awards")
}

fn left_over(won: Str) -> CommandResult {
  refusal("the pool has {won} won left over, and no place_percents to split it")
}

test "without merchandise, the pool is the base prize" with scenarios {
  with_tool(() => {
    input = example().replace(`"merchandise": { "sales": 48000012, "percent": 25 },`, "")
    expect printed_json(input).settlement.pool.total == 100_000_000
  })
}

test "places may have equal percents" with scenarios {
  with_tool(() => {
    pool = printed_json(example().replace("50, 25, 15, 10", "40, 40, 20, 0")).settlement.pool
    expect pool.place_prizes == [44_800_001, 44_800_001, 22_400_001, 0]
  })
}

test "prizes that are announced in won are paid exactly" with scenarios {
  with_tool(() => {
    expect team_prizes(printed_json(announced_in_won(375_000_000)).settlement)
      == [200_000_000, 100_000_000, 37_500_000, 37_500_000]
  })
}

test "the percents split what a place's amount leaves" with scenarios {
  with_tool(() => {
    input = example_with(100_000_000, [`"place_amounts": [12000003]`, example_percents])
    expect printed_json(input).settlement.pool.place_prizes
      == [62_000_003, 25_000_000, 15_000_000, 10_000_000]
  })
}

fn echo_as_mvp() -> Text {
  example_with(100_000_000, [
    `"place_amounts": [40000000, 25000000, 15000000, 10000000, 5000000]`,
    `"place_percents": [70, 30]`,
    awards_field([award("MVP", 5_000_000, [("Tigers", "Echo")])]),
  ])
}

test "amounts and awards come out of the pool before the percents split it" with scenarios {
  with_tool(() => {
    settlement = printed_json(echo_as_mvp()).settlement
    expect settlement.pool.place_prizes
      == [48_400_002, 28_600_001, 15_000_000, 10_000_000, 5_000_000]
    expect team_prizes(settlement) == [48_400_002, 28_600_001, 12_500_000, 12_500_000]
    expect settlement.unawarded == 5_000_000

    echo = settlement.placings[0].teams[0].statements[1]
    expect echo.share == Share { fixed: 0, for_games: 11_616_001, awards: 5_000_000 }
    expect (echo.tax.income, echo.tax.local, echo.payment) == (3_323_200, 332_320, 12_960_481)
  })
}

// Refusals

test "a place's percent that's larger than the one before it is refused" with scenarios {
  with_tool(() => {
    for percents in [
      "25, 50, 15, 10",
      "50, 0, 50",
      "50, 24.999999, 25.000001",
      "50, 25, 15, 4, 6",
    ] {
      expect run_edited("50, 25, 15, 10", percents)
        == refusal(`"place_percents": a percent can't be larger than the one before it`)
    }
  })
}

test "percents that are empty or null are refused, even with nothing to split" with scenarios {
  with_tool(() => {
    whole_pool = `"place_amounts": [112000003], "place_percents": `
    expect run_edited(example_percents, whole_pool + "[]")
      == refusal(`"place_percents": must add up to 100`)
    expect run_edited(example_percents, whole_pool + "null") == refusal(`"place_percents": is null`)
  })
}

test "place amounts that rise, or aren't whole won, are refused" with scenarios {
  mistakes = [
    ("[10000000, 20000000]", `"place_amounts": an amount can't be larger than the one before it`),
    ("[5, 5, 0, 1]", `"place_amounts": an amount can't be larger than the one before it`),
    ("[5, -1]", `"place_amounts[1]": can't be negative`),
    ("[0.5]", `"place_amounts[0]": must be a whole number`),
  ]

  with_tool(() => {
    for (amounts, message) in mistakes {
      expect run_edited(example_percents, "{example_percents}, \"place_amounts\": {amounts}")
        == refusal(message)
    }
  })
}

test "a pool that's short, or has a rest and no percents, is refused by how much" with scenarios {
  with_tool(() => {
    expect run_json(announced_in_won(375_000_007)) == left_over("7")
    expect run_json(announced_in_won(374_999_700)) == short_by("300")
    expect run_edited("{example_percents},", "") == left_over("112,000,003")
  })
}

test "a shortfall that's larger than any pool is reported exactly" with scenarios {
  with_tool(() => {
    most = Int.max_value()
    input = example_with(100_000_000, [
      example_percents,
      "\"place_amounts\": [{most}, {most}]",
      awards_field([award("MVP", most, [("Tigers", "Echo")])]),
    ])

    expect run_json(input) == short_by("27,670,116,110,452,327,418")
  })
}
