import ./samples { flat_table, threshold_table }

test "each tax is rounded down by itself" {
  expect flat_table(3, 0.3).tax_on(1_234_567) == Tax { income: 37_037, local: 3_703 }
  expect flat_table(3, 0.3, 10).tax_on(1_234_567) == Tax { income: 37_030, local: 3_700 }
}

test "the smallest and largest shares and rates" {
  most = Int.max_value()
  expect flat_table(20, 2).tax_on(0) == Tax { income: 0, local: 0 }
  expect flat_table(0, 0).tax_on(most) == Tax { income: 0, local: 0 }
  expect flat_table(100, 0).tax_on(most) == Tax { income: most, local: 0 }
}

test "a bracket taxes only the part that's over its start" {
  rates = Table {
    brackets: [
      Bracket { income_percent: 20, local_percent: 2 },
      Bracket { over: 300_000_000, income_percent: 30, local_percent: 3 },
    ],
  }

  expect rates.tax_on(300_000_000) == Tax { income: 60_000_000, local: 6_000_000 }
  expect rates.tax_on(300_000_100) == Tax { income: 60_000_030, local: 6_000_003 }
}

test "a share up to the table's threshold isn't taxed, and a larger one is taxed whole" {
  expect threshold_table.tax_on(each(0, 249_999, 250_000)) == Tax { income: 0, local: 0 }
  expect threshold_table.tax_on(250_001) == Tax { income: 10_000, local: 1_000 }
  expect threshold_table.tax_on(1_000_000) == Tax { income: 40_000, local: 4_000 }
}

test "without a threshold even one won is taxed, and with the largest nothing is" {
  most = Int.max_value()
  expect flat_table(100, 0).tax_on(1) == Tax { income: 1, local: 0 }
  expect Table { ..flat_table(50, 50), tax_free_up_to: most }.tax_on(most)
    == Tax { income: 0, local: 0 }
}

type HalfPercent = Percent where it <= 50
data Step { width: u8, income: HalfPercent, local: HalfPercent }

test "matches taxing one won at a time" (first: Step, rest: List<Step>, amount: u8, unit: u8) {
  var brackets = List<Bracket>(), over = 0
  for step in [first] + rest {
    brackets.push(Bracket { over, income_percent: step.income, local_percent: step.local })
    over += Int(step.width) + 1
  }

  gross = Int(amount) * 3
  var income = 0, local = 0
  for won in 1..=gross {
    bracket = brackets.last_where(bracket => won > bracket.over) else panic("the first is over 0")
    income += bracket.income_percent.units
    local += bracket.local_percent.units
  }

  round_down_to = Int(unit) + 1
  expect Table { brackets, round_down_to }.tax_on(gross) == Tax {
    income: income / 100_000_000 / round_down_to * round_down_to,
    local: local / 100_000_000 / round_down_to * round_down_to,
  }
}
