// Takes one team's prize through its fine and its organization's cut to its members' statements.
// Nothing here can see another team.
import json { Json }
import ./money { Percent, Won, whole }
import ./names { Name }
import ./people { Person }
import ./roster { ContractShare, Member, Roster }
import ./statement { Share, Statement }
import ./withholding { Tables }

pub data Team { name: Name, fine: Won = 0, organization_percent: Percent, members: Roster }

internal spec fn Team.person(self, member: Member) -> Person {
  Person { team: @name, name: member.name }
}

pub type TeamPayout {
  pub readonly name: Text,
  pub readonly prize: Won,
  pub readonly fine_collected: Won,
  pub readonly fine_uncollected: Won,  // What the prize couldn't cover. It's no part of the pool.
  pub readonly organization_cut: Won,
  pub readonly roster_total: Won,  // What's left for the players and coaches.
  pub readonly games_pot: Won,     // The part of that which fixed shares leave.
  pub readonly unallocated: Won,   // The games pot if nobody's games count, and otherwise 0.
  pub readonly statements: List<Statement>,
}
  claim @roster_total == @prize - @fine_collected - @organization_cut
  claim @statements.size > 0

pub TeamPayout is Json

pub data UnknownResidence { team: Text, member: Text, residence: Text }

pub UnknownResidence is Shown {
  fn text(self) -> Text {
    "there's no withholding table for \"{@residence}\", the residence of {@member} in {@team}"
  }
}

// All that's paid, withheld or retained out of the team's prize and its members' awards.
pub spec fn TeamPayout.accounted_for(self) -> Int {
  @statements.sum(each => each.payment + each.tax.income + each.tax.local + each.transfer_fee)
    + @organization_cut
    + @fine_collected
    + @unallocated
}

internal spec fn TeamPayout.person(self, statement: Statement) -> Person {
  Person { team: @name, name: statement.member.name }
}

// Each member's total of individual awards, in the roster's order.
pub spec fn TeamPayout.member_awards(self) -> [Won] { @statements.map(each => each.share.awards) }

// Says that, given its prize and its members' awards, all of the payout follows from the team's
// terms and the tables.
pub spec fn TeamPayout.is_worked_out_from(self, team: Team, tables: Tables) -> Bool {
  opaque

  @name == team.name
    and takes_fine_then_cut(self, team)
    and divides_the_rest(self, team.members)
    and uses_own_tables(@statements, tables)
}

spec fn takes_fine_then_cut(payout: TeamPayout, team: Team) -> Bool {
  after_fine = max(payout.prize - team.fine, 0)
  payout.fine_collected == payout.prize - after_fine
    and payout.fine_collected + payout.fine_uncollected == team.fine
    and payout.organization_cut == after_fine * team.organization_percent.units / whole
    and payout.roster_total == after_fine - payout.organization_cut
}

// Says that each member has one statement, with the share that their contract gives them.
spec fn divides_the_rest(payout: TeamPayout, members: Roster) -> Bool {
  division = roster.divide(payout.roster_total, members)
  payout.games_pot == division.games_pot
    and payout.unallocated == division.unallocated
    and payout.statements.size == members.size == division.shares.size
    and every i, each in payout.statements {
      each.member == members[i]
        and each.share.fixed == division.shares[i].fixed
        and each.share.for_games == division.shares[i].for_games
    }
}

spec fn uses_own_tables(statements: [Statement], tables: Tables) -> Bool {
  every each in statements {
    tables.get(each.member.residence) is some(rates) and each.follows_table(rates)
  }
}

// `awards` has each member's total of individual awards, in the roster's order.
internal fn Team.pay(self, prize: Won, awards: [Won], tables: Tables) -> TeamPayout {
  proved require awards.size == @members.size, prize + awards.sum() <= Int.max_value()
  claim fails == @members.any(member => not tables.has(member.residence))
  claim if succeeds { result.prize == prize and result.member_awards() == awards }
  claim if succeeds { result.is_worked_out_from(self, tables) }
  claim if succeeds { result.accounted_for() == prize + awards.sum() }

  fine_collected = min(@fine, prize)
  organization_cut = money.percent_of(prize - fine_collected, @organization_percent)
  roster_total = prize - fine_collected - organization_cut
  division = roster.divide(roster_total, @members)

  var statements = List<Statement>()
  for i, member in @members {
    invariant statements.size == i
    invariant uses_own_tables(statements, tables)
    invariant every j, each in statements {
      each.member == @members[j] and each.share == with_awards(division.shares[j], awards[j])
    }

    rates = tables.get(member.residence)
      else fail UnknownResidence { team: @name, member: member.name, residence: member.residence }
    statements.push(Statement(member, with_awards(division.shares[i], awards[i]), rates))
  }

  TeamPayout {
    name: @name,
    prize,
    fine_collected,
    fine_uncollected: @fine - fine_collected,
    organization_cut,
    roster_total,
    games_pot: division.games_pot,
    unallocated: division.unallocated,
    statements,
  }
}

fn with_awards(from_team: ContractShare, awards: Won) -> Share {
  Share { fixed: from_team.fixed, for_games: from_team.for_games, awards }
}

// `is_worked_out_from` leaves nothing in a payout open but its prize and its members' awards.
pub proof fn same_terms_pay_the_same(a: TeamPayout, b: TeamPayout, team: Team, tables: Tables) {
  require a.is_worked_out_from(team, tables), b.is_worked_out_from(team, tables)
  require a.prize == b.prize, a.member_awards() == b.member_awards()
  claim a == b
}
