// Adds up where a settlement's money goes, for the arena to reconcile with its pool.
import ./money { Won }
import ./team { TeamPayout }
import ./tournament { Settlement }

pub data Totals {
  // Payments
  to_members: Won = 0,
  to_organizations: Won = 0,
  // Withholding
  income_tax: Won = 0,
  local_tax: Won = 0,
  // Retained amounts
  fines: Won = 0,
  unallocated: Won = 0,
  unawarded: Won = 0,
}

pub spec fn Totals.sum(self) -> Int {
  @to_members + @to_organizations + @income_tax + @local_tax + @fines + @unallocated + @unawarded
}

pub fn Totals.new(settlement: Settlement) -> Totals {
  claim result.sum() == settlement.accounted_for()

  var totals = Totals { unawarded: settlement.unawarded }
  for placing in settlement.placings {
    spec before = totals.sum()
    for j, team in placing.teams {
      invariant totals.sum() == before + placing.teams[..j].sum(done => done.accounted_for())

      totals.add(team)
    }
  }

  totals
}

fn Totals.add(edit self, team: TeamPayout) {
  claim @sum() == (old self).sum() + team.accounted_for()

  for statement in team.statements {
    @to_members += statement.payment
    @income_tax += statement.tax.income
    @local_tax += statement.tax.local
  }

  @to_organizations += team.organization_cut
  @fines += team.fine_collected
  @unallocated += team.unallocated
}
