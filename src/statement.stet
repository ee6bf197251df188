// Takes one person's share through withholding and the transfer fee to their payment.
import json { Json }
import ./money { Won }
import ./roster { Member }
import ./withholding { Table, Tax }

// What a person earns before tax. Their awards are no part of the team's money.
pub data Share { fixed: Won, for_games: Won, awards: Won = 0 }

// What one person earns, and what reaches their account after tax and the bank's fee.
pub type Statement {
  pub readonly member: Member,
  pub readonly share: Share,
  pub readonly tax: Tax,
  pub readonly transfer_fee: Won = 0,  // Only the part that was collected.
  pub readonly payment: Won,
}
  claim @payment + @tax.income + @tax.local + @transfer_fee
    == @share.fixed + @share.for_games + @share.awards
    <= Int.max_value()

pub Statement is Json

// Says that the whole share is taxed as one sum and then charged one fee, both by this table.
pub spec fn Statement.follows_table(self, rates: Table) -> Bool {
  gross = @share.fixed + @share.for_games + @share.awards
  after_tax = gross - @tax.income - @tax.local
  gross <= Int.max_value()
    and @tax == rates.tax_on(gross)
    and @transfer_fee == min(rates.transfer_fee, after_tax)
    and @payment == after_tax - @transfer_fee
}

internal fn Statement.new(member: Member, share: Share, rates: Table) -> Statement {
  spec earned = share.fixed + share.for_games + share.awards
  proved require earned <= Int.max_value()
  claim result.member == member and result.share == share
  claim result.follows_table(rates)

  // Someone whose whole share is within the threshold is paid all but the fee.
  claim if earned <= rates.tax_free_up_to { result.payment == max(earned - rates.transfer_fee, 0) }

  gross = share.fixed + share.for_games + share.awards
  tax = rates.tax_on(gross)
  after_tax = gross - tax.income - tax.local

  // A fee takes no more than is left, or the person would owe the arena money.
  transfer_fee = min(rates.transfer_fee, after_tax)
  Statement { member, share, tax, transfer_fee, payment: after_tax - transfer_fee }
}
