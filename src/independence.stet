// Compares two tournaments, to show whose money a team's terms, an award or a fee can't change.
// `at` is a placing's position in the standings, `seat` a team's in it, and `row` a member's.
part of tournament

import ./team { same_terms_pay_the_same }
import ./withholding { differ_only_in_fees }

// One team's fine or contract never changes what another team receives. The two tournaments have
// the same pool, awards and tables, and one team has the same terms and the same seat in the same
// tie. Everything else about the other teams may differ.
pub proof fn other_teams_change_nothing(a: Tournament, b: Tournament, at: Size, seat: Size) {
  require a.base_prize == b.base_prize, a.merchandise == b.merchandise
  require a.place_amounts == b.place_amounts, a.place_percents == b.place_percents
  require a.awards == b.awards, identical(a.withholding, b.withholding)
  require at < a.standings.size, at < b.standings.size
  require a.standings[at].place == b.standings[at].place
  require seat < a.standings[at].teams.size == b.standings[at].teams.size
  require a.standings[at].teams[seat] == b.standings[at].teams[seat]

  claim if a.settle() returns first and b.settle() returns second {
    first.placings[at].teams[seat] == second.placings[at].teams[seat]
  }

  if a.settle() returns first and b.settle() returns second {
    team = a.standings[at].teams[seat]
    (one, other) = (first.placings[at].teams[seat], second.placings[at].teams[seat])
    prove one.is_worked_out_from(team, a.withholding)
    prove other.is_worked_out_from(team, a.withholding)
    prove has_awards(first.placings[at], first.awards)
    prove has_awards(second.placings[at], second.awards)
    prove every i, member in team.members {
      one.statements[i].member == member and other.statements[i].member == member
    }

    prove every i, member in team.members {
      one.statements[i].share.awards == other.statements[i].share.awards
    } by {
      wins_the_same(a, b, first.awards, second.awards, team.person(member))
    }

    same_terms_pay_the_same(one, other, team, a.withholding)
  }
}

// Says that the award is unchanged, or that the person wins it neither before nor after.
pub spec fn is_bystander(person: Person, before: Award, after: Award) -> Bool {
  before == after
    or not (before.is_won_by(person.team, person.name) or after.is_won_by(person.team, person.name))
}

// Who wins an award never changes what any other person or any organization receives. The two
// tournaments differ only in their awards, whose amounts are the same.
pub proof fn other_winners_change_nothing(
  a: Tournament,
  b: Tournament,
  at: Size,
  seat: Size,
  row: Size,
) {
  require identical(b, Tournament { ..a, awards: b.awards })
  require a.awards.map(award => award.amount) == b.awards.map(award => award.amount)
  require at < a.standings.size, seat < a.standings[at].teams.size
  require row < a.standings[at].teams[seat].members.size

  spec team = a.standings[at].teams[seat]
  spec person = team.person(team.members[row])
  spec is_unaffected = every i, award in a.awards { is_bystander(person, award, b.awards[i]) }

  claim if a.settle() returns first and b.settle() returns second {
    (one, other) = (first.placings[at].teams[seat], second.placings[at].teams[seat])
    one.organization_cut == other.organization_cut
      and if is_unaffected { one.statements[row] == other.statements[row] }
  }

  if a.settle() returns first and b.settle() returns second {
    (one, other) = (first.placings[at].teams[seat], second.placings[at].teams[seat])
    prove first.pool == second.pool
    prove one.prize == other.prize
    prove one.is_worked_out_from(team, a.withholding)
    prove other.is_worked_out_from(team, a.withholding)
    prove has_awards(first.placings[at], first.awards)
    prove has_awards(second.placings[at], second.awards)
    if is_unaffected {
      wins_the_same(a, b, first.awards, second.awards, person)
      prove one.statements[row].share == other.statements[row].share
    }
  }
}

// No fee is so large that it has a tournament refused, which would leave everyone unpaid.
pub proof fn fees_refuse_nothing(a: Tournament, b: Tournament) {
  require identical(b, Tournament { ..a, withholding: b.withholding })
  require differ_only_in_fees(a.withholding, b.withholding)

  claim if a.settle() returns _ { not (b.settle() fails _) }
}

// A fee changes nobody's share before tax, nobody's tax, no organization's cut, and nothing on the
// statement of someone with another residence. The two tournaments differ only in their fees.
pub proof fn fees_change_only_payments(
  a: Tournament,
  b: Tournament,
  at: Size,
  seat: Size,
  row: Size,
) {
  require identical(b, Tournament { ..a, withholding: b.withholding })
  require differ_only_in_fees(a.withholding, b.withholding)
  require at < a.standings.size, seat < a.standings[at].teams.size
  require row < a.standings[at].teams[seat].members.size

  spec team = a.standings[at].teams[seat]
  spec residence = team.members[row].residence
  spec has_same_fee = a.withholding.get(residence) == b.withholding.get(residence)

  claim if a.settle() returns first and b.settle() returns second {
    (one, other) = (first.placings[at].teams[seat], second.placings[at].teams[seat])
    first.awards == second.awards
      and one.prize == other.prize
      and one.fine_collected == other.fine_collected
      and one.organization_cut == other.organization_cut
      and one.roster_total == other.roster_total
      and one.statements[row].share == other.statements[row].share
      and one.statements[row].tax == other.statements[row].tax
      and if has_same_fee { one.statements[row] == other.statements[row] }
  }

  if a.settle() returns first and b.settle() returns second {
    (one, other) = (first.placings[at].teams[seat], second.placings[at].teams[seat])
    prove first.pool == second.pool
    prove first.awards == second.awards
    prove one.prize == other.prize
    prove one.is_worked_out_from(team, a.withholding)
    prove other.is_worked_out_from(team, b.withholding)
    prove has_awards(first.placings[at], first.awards)
    prove has_awards(second.placings[at], second.awards)
    prove one.statements[row].share == other.statements[row].share
  }
}
