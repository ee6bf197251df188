// Reading the input as a whole: its fields, and the ranges of its numbers.
import server/scenarios
import ../main { with_tool }
import ./runs { refusal, run_edited, table_refusal }

test "a misspelled field is refused" with scenarios {
  with_tool(() => {
    expect run_edited(`"fine"`, `"fines"`)
      == refusal(`"standings[1].teams[0]": line 28: fines isn't allowed here. Did you mean fine?`)
  })
}

test "a repeated field is refused" with scenarios {
  with_tool(() => {
    expect run_edited(`"fine": 3000000`, `"fine": 3000000, "fine": 0`)
      == refusal(`"standings[1].teams[0].fine": appears twice`)
  })
}

test "a required field that's left out is refused, and isn't taken to be 0" with scenarios {
  tigers = "standings[0].teams[0]"
  omissions: List<(Text, Text)> = [
    (`"base_prize": 100000000,`, "base_prize"),
    (`"sales": 48000012,`, "merchandise.sales"),
    (`, "percent": 25`, "merchandise.percent"),
    (`"place": 1,`, "standings[0].place"),
    (`"organization_percent": 20,`, "{tigers}.organization_percent"),
    (`"residence": "US",`, "{tigers}.members[1].residence"),
    (`, "games": 6`, "{tigers}.members[1].games"),
  ]

  with_tool(() => {
    for (field, path) in omissions {
      expect run_edited(field, "") == refusal("\"{path}\": is needed")
    }

    expect run_edited(`"income_percent": 3,`, "")
      == table_refusal("KR", `"withholding.*.brackets[0].income_percent, line 7": is needed`)
  })
}

test "impossible amounts and percents are refused" with scenarios {
  with_tool(() => {
    expect run_edited("15000000", "-1")
      == refusal(`"standings[2].teams[1].fine": can't be negative`)
    expect run_edited("100000000", "100.5") == refusal(`"base_prize": must be a whole number`)
    expect run_edited("100000000", "{Int.max_value()}")
      == refusal("the pool is more than 9,223,372,036,854,775,807 won")
    expect run_edited("25 }", "101 }") == refusal(`"merchandise.percent": must be from 0 to 100`)
    expect run_edited("25 }", "-1 }") == refusal(`"merchandise.percent": must be from 0 to 100`)
    expect run_edited("25 }", "25.0000001 }")
      == refusal(`"merchandise.percent": must have at most 6 digits after the point`)
    expect run_edited(`"games": 6`, `"games": -1`)
      == refusal(`"standings[0].teams[0].members[1].games": must be 0 to 4294967295`)
    for percents in ["", "50, 49.999999", "50, 51"] {
      expect run_edited("50, 25, 15, 10", percents)
        == refusal(`"place_percents": must add up to 100`)
    }

    expect run_edited(`"game_percent": 50`, `"fixed_percent": 91`)
      == refusal(`"standings[0].teams[0].members": the fixed percents add up to more than 100`)
  })
}
