// The table that the arena supplies for each residence, with its tax rates and its transfer fee,
// and the tax that it takes from one person's share.
import ./money { Percent, Won, whole }

// The rates for the part of a share that's over `over` won, up to the next bracket. Both are
// percentages of that part, so Korea's 3.3% is 3 and 0.3.
pub data Bracket { over: Won = 0, income_percent: Percent, local_percent: Percent = 0 }
  where income_percent.units + local_percent.units <= whole, "the rates add up to more than 100"

// Without a bracket over 0, a table that lost its first row would quietly withhold too little.
pub type Brackets = List<Bracket> where rises_from_zero(it), "must start over 0 won, and rise"

fn rises_from_zero(brackets: [Bracket]) -> Bool {
  brackets.size > 0
    and brackets[0].over == 0
    and every i in 1..brackets.size { brackets[i - 1].over < brackets[i].over }
}

pub type RoundingUnit = Int where 1 <= it, "must be at least 1"

pub data Table {
  brackets: Brackets,
  // Each tax is rounded down to a multiple of this many won.
  round_down_to: RoundingUnit = 1,
  // The threshold. Nothing is withheld from a share of at most this, and a larger is taxed whole.
  tax_free_up_to: Won = 0,
  // What the bank charges for a transfer to this residence. It comes off the payment, after tax.
  transfer_fee: Won = 0,
}

// The table for each tax residence.
pub type Tables = Map<Text, Table>

pub data Tax { income: Won, local: Won }

// How much of `gross` lies between a bracket's start and the next one's.
internal spec fn Table.part_in_bracket(self, i: Int, gross: Int) -> Int {
  bracket = @brackets.get(i) else return 0
  top = if @brackets.get(i + 1) is some(next) { min(gross, next.over) } else { gross }
  max(top - bracket.over, 0)
}

// Taxes before they're rounded, in won times `whole`.
internal spec data ExactTax { income: Int, local: Int }

// What the brackets from `first` on take from `gross`.
internal spec fn Table.exact_tax(self, gross: Int, first: Int) -> ExactTax {
  decreases @brackets.size - first

  bracket = @brackets.get(first) else return ExactTax { income: 0, local: 0 }
  taxed = @part_in_bracket(first, gross)
  higher = @exact_tax(gross, first + 1)
  ExactTax {
    income: taxed * bracket.income_percent.units + higher.income,
    local: taxed * bracket.local_percent.units + higher.local,
  }
}

internal fn Table.tax_on(self, gross: Won) -> Tax {
  spec exact = @exact_tax(gross, 0)
  claim if gross <= @tax_free_up_to {
    result.income == 0 and result.local == 0
  } else {
    result.income == exact.income / whole / @round_down_to * @round_down_to
      and result.local == exact.local / whole / @round_down_to * @round_down_to
  }

  claim result.income + result.local <= gross

  if gross <= @tax_free_up_to { return Tax { income: 0, local: 0 } }

  // The taxes are kept in won times `whole`, so that each is rounded once and not in every bracket.
  var income = i128(0), local = i128(0), untaxed = gross
  for i, bracket in reverse @brackets {
    invariant untaxed == if i < @brackets.size { min(gross, @brackets[i].over) } else { gross }
    invariant income == @exact_tax(gross, i).income and local == @exact_tax(gross, i).local
    invariant 0 <= income and 0 <= local and income + local <= (gross - untaxed) * whole

    if untaxed <= bracket.over { continue }
    taxed = i128(untaxed - bracket.over)
    income += taxed * bracket.income_percent.units
    local += taxed * bracket.local_percent.units
    untaxed = bracket.over
  }

  Tax {
    income: round_down(Won(income / whole), @round_down_to),
    local: round_down(Won(local / whole), @round_down_to),
  }
}

fn round_down(amount: Won, unit: RoundingUnit) -> Won { amount - amount % unit }

// A threshold is no allowance: a share that's over it is taxed exactly as if there were none.
pub proof fn threshold_spares_no_larger_share(rates: Table, gross: Won) {
  require gross > rates.tax_free_up_to

  claim rates.tax_on(gross)
    == Table { brackets: rates.brackets, round_down_to: rates.round_down_to }.tax_on(gross)
}

// Says that the same residences have a table, and that each is the same but for its transfer fee.
pub spec fn differ_only_in_fees(a: Tables, b: Tables) -> Bool {
  every residence: Text {
    if a.get(residence) is some(one) {
      b.get(residence) is some(other) and other == Table { ..one, transfer_fee: other.transfer_fee }
    } else {
      not b.has(residence)
    }
  }
}

pub proof fn fee_changes_no_tax(rates: Table, transfer_fee: Won, gross: Won) {
  claim rates.tax_on(gross) == Table { ..rates, transfer_fee }.tax_on(gross)
}
