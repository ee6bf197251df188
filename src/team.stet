// Takes one team's prize through its fine, its organization's cut, withholding and transfer fees.
// Nothing here can see another team.
import json { Json }
import ./money { Percent, Won, whole }
import ./names { Name }
import ./roster { Member, Roster, Share }
import ./withholding { Tables, Tax }

pub data Team { name: Name, fine: Won = 0, organization_percent: Percent, members: Roster }

// What one person earns, and what reaches their account after tax and the bank's fee.
pub type Statement {
  pub readonly member: Member,
  pub readonly share: Share,
  pub readonly tax: Tax,
  pub readonly transfer_fee: Won = 0,  // Only the part that was collected.
  pub readonly payment: Won,
}
  claim @payment + @tax.income + @tax.local + @transfer_fee
    == @share.fixed + @share.for_games + @share.awards
    <= Int.max_value()

pub Statement is Json

pub type TeamPayout {
  pub readonly name: Text,
  pub readonly prize: Won,
  pub readonly fine_collected: Won,
  pub readonly fine_uncollected: Won,  // What the prize couldn't cover. It's no part of the pool.
  pub readonly organization_cut: Won,
  pub readonly roster_total: Won,  // What's left for the players and coaches.
  pub readonly games_pot: Won,     // The part of that which fixed shares leave.
  pub readonly unallocated: Won,   // The games pot if nobody's games count, and otherwise 0.
  pub readonly statements: List<Statement>,
}
  claim @roster_total == @prize - @fine_collected - @organization_cut
  claim @statements.size > 0

pub TeamPayout is Json

pub data UnknownResidence { team: Text, member: Text, residence: Text }

pub UnknownResidence is Shown {
  fn text(self) -> Text {
    "there's no withholding table for \"{@residence}\", the residence of {@member} in {@team}"
  }
}

// All that's paid, withheld or retained out of the team's prize and its members' awards.
pub spec fn TeamPayout.accounted_for(self) -> Int {
  @statements.sum(each => each.payment + each.tax.income + each.tax.local + each.transfer_fee)
    + @organization_cut
    + @fine_collected
    + @unallocated
}

pub spec fn is_statement_of(
  statement: Statement,
  member: Member,
  share: Share,
  tables: Tables,
) -> Bool {
  gross = share.fixed + share.for_games + share.awards
  statement.member == member
    and statement.share == share
    and statement.payment + statement.tax.income + statement.tax.local + statement.transfer_fee
      == gross
    and gross <= Int.max_value()
    and tables.get(member.residence) is some(rates)
    and statement.tax == rates.tax_on(gross)
    and statement.transfer_fee
      == min(rates.transfer_fee, gross - statement.tax.income - statement.tax.local)
}

// Says that this is what the team is paid for its prize and its members' awards.
pub spec fn TeamPayout.follows_terms(self, team: Team, tables: Tables) -> Bool {
  opaque

  awards = @statements.map(statement => statement.share.awards)
  awards.size == team.members.size
    and @prize + awards.sum() <= Int.max_value()
    and team.pay(@prize, awards, tables) returns payout
    and self == payout
}

// Says that the cut and the members' shares of the prize are worked out without any awards.
pub spec fn TeamPayout.adds_awards_last(self, team: Team, tables: Tables) -> Bool {
  opaque

  after_fine = max(@prize - team.fine, 0)
  @name == team.name
    and @organization_cut == after_fine * team.organization_percent.units / whole
    and @roster_total == after_fine - @organization_cut
    and @statements.size == team.members.size
    and every i, statement in @statements {
      roster.divide(@roster_total, team.members).shares.get(i) is some(from_team)
        and is_statement_of(
          statement,
          team.members[i],
          Share { ..from_team, awards: statement.share.awards },
          tables,
        )
    }
}

// Says that each of the team's members has their own total of awards.
pub spec fn TeamPayout.gives_awards(self, team: Team, awards: [Won]) -> Bool {
  @name == team.name
    and @statements.size == team.members.size == awards.size
    and every i, statement in @statements {
      statement.member == team.members[i] and statement.share.awards == awards[i]
    }
}

// `awards` has each member's total of individual awards, in the roster's order.
internal fn Team.pay(self, prize: Won, awards: [Won], tables: Tables) -> TeamPayout {
  proved require awards.size == @members.size, prize + awards.sum() <= Int.max_value()

  spec after_fine = max(prize - @fine, 0)
  claim fails == @members.any(member => not tables.has(member.residence))
  claim if succeeds { result.name == @name }
  claim if succeeds {
    result.prize == prize and result.accounted_for() == prize + awards.sum()
  }

  // The fine comes first, and then the organization's cut.
  claim if succeeds {
    result.fine_collected == prize - after_fine
      and result.fine_collected + result.fine_uncollected == @fine
      and result.organization_cut == after_fine * @organization_percent.units / whole
      and result.roster_total == after_fine - result.organization_cut
  }

  // The games pot is what the fixed shares leave. The arena keeps it only if nobody's games count.
  spec has_games = @members.any(member => member.games > 0 and member.contract.game_percent > 0)
  claim if succeeds {
    result.games_pot == result.roster_total - result.statements.sum(each => each.share.fixed)
      and result.unallocated == if has_games { 0 } else { result.games_pot }
  }

  // Everyone has one statement, with their own share and awards, taxed together and charged one fee
  // by their own residence's table.
  claim if succeeds { result.statements.size == @members.size }
  claim if succeeds {
    every i, statement in result.statements {
      is_statement_of(
        statement,
        @members[i],
        Share { ..roster.divide(result.roster_total, @members).shares[i], awards: awards[i] },
        tables,
      )
    }
  }

  claim if succeeds { result.adds_awards_last(self, tables) }

  // Someone whose whole share is within their own table's threshold is paid all but the fee.
  claim if succeeds {
    every statement in result.statements {
      earned = statement.share.fixed + statement.share.for_games + statement.share.awards
      if tables.get(statement.member.residence) is some(own) and earned <= own.tax_free_up_to {
        statement.payment == max(earned - own.transfer_fee, 0)
      }
    }
  }

  fine_collected = min(@fine, prize)
  organization_cut = money.percent_of(prize - fine_collected, @organization_percent)
  roster_total = prize - fine_collected - organization_cut
  division = roster.divide(roster_total, @members)

  var statements = List<Statement>()
  for i, member in @members {
    invariant statements.size == i
    invariant every j, statement in statements {
      is_statement_of(
        statement,
        @members[j],
        Share { ..division.shares[j], awards: awards[j] },
        tables,
      )
    }

    rates = tables.get(member.residence)
      else fail UnknownResidence { team: @name, member: member.name, residence: member.residence }
    share = Share { ..division.shares[i], awards: awards[i] }
    gross = share.fixed + share.for_games + share.awards
    tax = rates.tax_on(gross)
    after_tax = gross - tax.income - tax.local

    // A fee takes no more than is left, or the person would owe the arena money.
    transfer_fee = min(rates.transfer_fee, after_tax)
    payment = after_tax - transfer_fee
    statements.push(Statement { member, share, tax, transfer_fee, payment })
  }

  TeamPayout {
    name: @name,
    prize,
    fine_collected,
    fine_uncollected: @fine - fine_collected,
    organization_cut,
    roster_total,
    games_pot: division.games_pot,
    unallocated: division.unallocated,
    statements,
  }
}

pub proof fn same_terms_pay_the_same(a: TeamPayout, b: TeamPayout, team: Team, tables: Tables) {
  require a.follows_terms(team, tables), b.follows_terms(team, tables), a.prize == b.prize
  require a.statements.size == b.statements.size
  require every i, statement in a.statements {
    statement.share.awards == b.statements[i].share.awards
  }

  claim a == b
}
