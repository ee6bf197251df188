// Adds up where a settlement's money goes, for the arena to reconcile with its pool.
import ./money { Won }
import ./statement { Statement }
import ./team { TeamPayout }
import ./tournament { Settlement }

pub data Totals {
  // Payments
  to_members: Won = 0,
  to_organizations: Won = 0,
  // Withholding
  income_tax: Won = 0,
  local_tax: Won = 0,
  // Retained amounts
  fines: Won = 0,
  unallocated: Won = 0,
  unawarded: Won = 0,
  transfer_fees: Won = 0,
}

pub spec fn Totals.sum(self) -> Int {
  paid = @to_members + @to_organizations
  withheld = @income_tax + @local_tax
  retained = @fines + @unallocated + @unawarded + @transfer_fees
  paid + withheld + retained
}

pub spec fn over_teams(settlement: Settlement, amount: fn(TeamPayout) -> Int) -> Int {
  settlement.placings.sum(placing => placing.teams.sum(amount))
}

pub spec fn over_members(settlement: Settlement, amount: fn(Statement) -> Int) -> Int {
  over_teams(settlement, team => team.statements.sum(amount))
}

pub fn Totals.new(settlement: Settlement) -> Totals {
  claim never panics
  claim result.sum() == settlement.accounted_for() == settlement.pool.total

  // Each kind of amount is counted in its own total.
  claim result.to_members == over_members(settlement, statement => statement.payment)
  claim result.to_organizations == over_teams(settlement, team => team.organization_cut)
  claim result.income_tax == over_members(settlement, statement => statement.tax.income)
  claim result.local_tax == over_members(settlement, statement => statement.tax.local)
  claim result.fines == over_teams(settlement, team => team.fine_collected)
  claim result.unallocated == over_teams(settlement, team => team.unallocated)
  claim result.unawarded == settlement.unawarded
  claim result.transfer_fees == over_members(settlement, statement => statement.transfer_fee)

  var totals = Totals { unawarded: settlement.unawarded }
  for placing in settlement.placings {
    spec before = totals.sum()

    // This makes it quick to prove that no total overflows.
    prove before + placing.accounted_for() <= settlement.pool.total
    for j, team in placing.teams {
      invariant totals.sum() == before + placing.teams[..j].sum(done => done.accounted_for())

      totals.add(team)
    }
  }

  totals
}

fn Totals.add(edit self, team: TeamPayout) {
  proved require @sum() + team.accounted_for() <= Int.max_value()
  claim @sum() == (old self).sum() + team.accounted_for()

  for statement in team.statements {
    @to_members += statement.payment
    @income_tax += statement.tax.income
    @local_tax += statement.tax.local
    @transfer_fees += statement.transfer_fee
  }

  @to_organizations += team.organization_cut
  @fines += team.fine_collected
  @unallocated += team.unallocated
}
