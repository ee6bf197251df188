// Tax by the withholding tables, and mistakes in those tables.
import server/scenarios
import ../main { with_tool }
import ./inputs { example, with_fee }
import ./runs { printed_json, refusal, run_edited, run_json, table_refusal }

// A tournament whose only player has the whole prize as their share.
fn final_with_threshold(tax_free_up_to: Str, base_prize: Int) -> Text {
  """
    \{ "name": "Final", "base_prize": {base_prize}, "place_percents": [100],
      "withholding": \{ "KR": \{ "tax_free_up_to": {tax_free_up_to}, "brackets": [
        \{ "income_percent": 10 }, \{ "over": 100000, "income_percent": 20 }
      ] } },
      "standings": [\{ "place": 1, "teams": [
        \{ "name": "Cranes", "organization_percent": 0, "members": [
          \{ "name": "Dawn", "role": "player", "residence": "KR", "games": 1 }
        ] }
      ] }] }
    """
}

test "a threshold in the input spares a share, or leaves it to every bracket" with scenarios {
  with_tool(() => {
    spared = printed_json(final_with_threshold("150000", 150_000)).totals
    expect (spared.income_tax, spared.to_members) == (0, 150_000)
    taxed = printed_json(final_with_threshold("150000", 150_010)).totals
    expect (taxed.income_tax, taxed.to_members) == (20_002, 130_008)
  })
}

// Refusals

test "mistakes in the withholding tables are refused" with scenarios {
  with_tool(() => {
    bad_brackets =
      table_refusal("VN", `"withholding.*.brackets, line 14": must start over 0 won, and rise`)
    expect run_edited(`"over": 3000000`, `"over": 0`) == bad_brackets
    expect run_edited(`{ "income_percent": 0 },`, "") == bad_brackets
    expect run_edited(`"round_down_to": 10`, `"round_down_to": 0`)
      == table_refusal("KR", `"withholding.*.round_down_to, line 7": must be at least 1`)
    expect run_edited("0.3", "97.1") == table_refusal(
      "KR",
      `"withholding.*.brackets[0], line 7": the rates add up to more than 100`,
    )
    expect run_edited(`"US": `, `"KR": `)
      == table_refusal("KR", `"withholding.*, line 8": appears twice`)
    expect run_edited(`"US": `, `"CA": `)
      == refusal(`there's no withholding table for "US", the residence of Echo in Tigers`)
  })
}

test "a threshold that isn't an amount in whole won is refused" with scenarios {
  path = `"withholding.*.tax_free_up_to, line 2"`
  with_tool(() => {
    expect run_json(final_with_threshold("-1", 150_000))
      == table_refusal("KR", "{path}: can't be negative")
    expect run_json(final_with_threshold("0.5", 150_000))
      == table_refusal("KR", "{path}: must be a whole number")
  })
}

test "a refusal for a mistake in a table names its residence" with scenarios {
  with_tool(() => {
    expect run_edited(`3000000, "income_percent": 20`, `3000000, "income_percent": 120`)
      == table_refusal(
        "VN",
        `"withholding.*.brackets[1].income_percent, line 12": must be from 0 to 100`,
      )
    expect run_edited(`"brackets": [{ "income_percent": 3, "local_percent": 0.3 }],`, "")
      == table_refusal("KR", `"withholding.*.brackets, line 7": is needed`)
    expect run_edited(`"VN": {`, `"VN": { "transfer_fees": 1,`) == table_refusal(
      "VN",
      `"withholding.*": line 9: transfer_fees isn't allowed here. Did you mean transfer_fee?`,
    )
    expect run_json(with_fee(example(), "US", "25,000"))
      == table_refusal("US", "must be JSON, but has a syntax error at line 8, column 32")
  })
}
