// Reading the input as a whole: its fields, its numbers, its encoding, and which mistake is named.
import server/scenarios
import ../main { with_tool }
import ./inputs { award, example, example_with_awards }
import ./runs { refusal, run_edited, run_json, run_summary, table_refusal }

test "a misspelled field is refused" with scenarios {
  with_tool(() => {
    expect run_edited(`"fine"`, `"fines"`)
      == refusal(`"standings[1].teams[0]": line 28: fines isn't allowed here. Did you mean fine?`)
  })
}

test "a repeated field is refused" with scenarios {
  with_tool(() => {
    expect run_edited(`"fine": 3000000`, `"fine": 3000000, "fine": 0`)
      == refusal(`"standings[1].teams[0].fine": appears twice`)
  })
}

test "a required field that's left out is refused, and isn't taken to be 0" with scenarios {
  tigers = "standings[0].teams[0]"
  omissions: List<(Text, Text)> = [
    (`"base_prize": 100000000,`, "base_prize"),
    (`"sales": 48000012,`, "merchandise.sales"),
    (`, "percent": 25`, "merchandise.percent"),
    (`"place": 1,`, "standings[0].place"),
    (`"organization_percent": 20,`, "{tigers}.organization_percent"),
    (`"residence": "US",`, "{tigers}.members[1].residence"),
    (`, "games": 6`, "{tigers}.members[1].games"),
  ]

  with_tool(() => {
    for (field, path) in omissions {
      expect run_edited(field, "") == refusal("\"{path}\": is needed")
    }

    expect run_edited(`"income_percent": 3,`, "")
      == table_refusal("KR", `"withholding.*.brackets[0].income_percent, line 7": is needed`)
  })
}

test "impossible amounts and percents are refused" with scenarios {
  with_tool(() => {
    expect run_edited("15000000", "-1")
      == refusal(`"standings[2].teams[1].fine": can't be negative`)
    expect run_edited("100000000", "100.5") == refusal(`"base_prize": must be a whole number`)
    expect run_edited("100000000", "{Int.max_value()}")
      == refusal("the pool is more than 9,223,372,036,854,775,807 won")
    expect run_edited("25 }", "101 }") == refusal(`"merchandise.percent": must be from 0 to 100`)
    expect run_edited("25 }", "-1 }") == refusal(`"merchandise.percent": must be from 0 to 100`)
    expect run_edited("25 }", "25.0000001 }")
      == refusal(`"merchandise.percent": must have at most 6 digits after the point`)
    expect run_edited(`"games": 6`, `"games": -1`)
      == refusal(`"standings[0].teams[0].members[1].games": must be 0 to 4294967295`)
    for percents in ["", "50, 49.999999", "50, 51"] {
      expect run_edited("50, 25, 15, 10", percents)
        == refusal(`"place_percents": must add up to 100`)
    }

    expect run_edited(`"game_percent": 50`, `"fixed_percent": 91`)
      == refusal(`"standings[0].teams[0].members": the fixed percents add up to more than 100`)
  })
}

test "a byte-order mark and Windows line ends change nothing" with scenarios {
  with_tool(() => {
    input = "\u{feff}" + example().replace("\n", "\r\n")
    expect run_summary(input) == run_summary(example())
  })
}

test "input in EUC-KR is refused" with scenarios {
  text = example()
  (before, some(after)) = text.cut_text("하늘") else panic("the example has this Korean name")
  in_euc_kr: [u8] = [0xc7, 0xcf, 0xb4, 0xc3]
  with_tool(() => {
    expect run_summary(concat([before, in_euc_kr, after])) == refusal("must be JSON in UTF-8")
  })
}

// `right` is a piece of the example's text, and `wrong` takes its place.
data Mistake { right: Str, wrong: Str, message: Str }

test "of several mistakes, one is refused at a time, in a fixed order" with scenarios {
  mistakes = [
    Mistake { right: "Frost", wrong: "Dawn", message: "Dawn is listed twice in Cranes" },
    Mistake {
      right: `"place_percents"`,
      wrong: `"place_amounts": [200000000], "place_percents"`,
      message: "the pool is 87,999,997 won short of the place amounts and awards",
    },
    Mistake {
      right: `"winners": []`,
      wrong: `"winners": [{ "team": "Cranes", "name": "Echo" }]`,
      message: "there's nobody named Echo in a team named Cranes to win the award MVP",
    },
    Mistake {
      right: `"US", "games": 6`,
      wrong: `"JP", "games": 6`,
      message: `there's no withholding table for "JP", the residence of Echo in Tigers`,
    },
    Mistake {
      right: `"place": 3`,
      wrong: `"place": 4`,
      message: "the standings have place 4 where place 3 comes next",
    },
  ]

  with_tool(() => {
    for put_right, next in mistakes {
      var input = example_with_awards(100_000_000, [award("MVP", 0, [])])
      for mistake in mistakes[put_right..] { input = input.replace(mistake.right, mistake.wrong) }
      expect run_json(input) == refusal(next.message)
    }
  })
}
