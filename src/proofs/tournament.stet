// Shows that each winner's part reaches exactly one person in the standings, and nobody else.
part of tournament

import ../awards { WinnerPayout, is_listed }

spec fn won_in(payouts: [AwardPayout], placing: Placing) -> Int {
  claim result >= 0

  placing.teams.sum(team => won_by_members(payouts, team))
}

// What a part is worth to a person, which is nothing unless it's theirs.
spec fn worth_to(part: WinnerPayout, team: Str, name: Str) -> Int {
  if part.team == team and part.name == name { part.amount } else { 0 }
}

spec fn worth_to_team(part: WinnerPayout, team: Team) -> Int {
  team.members.sum(member => worth_to(part, team.name, member.name))
}

spec fn has_winner(team: Team, part: WinnerPayout) -> Bool {
  team.name == part.team and team.members.any(member => member.name == part.name)
}

// This is why a name can't be listed twice in a team: both would get the same part of an award.
proof fn reaches_one_member(part: WinnerPayout, team: Str, members: [Member]) {
  require members.all_distinct(member => names.key(member.name))
  claim members.sum(member => worth_to(part, team, member.name))
    == if team == part.team and members.any(member => member.name == part.name) {
      part.amount
    } else {
      0
    }

  if members.size > 0 { reaches_one_member(part, team, members[..members.size - 1]) }
}

proof fn reaches_one_team(part: WinnerPayout, teams: [Team]) {
  require has_distinct_names(teams)
  claim teams.sum(team => worth_to_team(part, team))
    == if teams.any(team => has_winner(team, part)) { part.amount } else { 0 }

  if teams.last() is some(last) {
    reaches_one_team(part, teams[..teams.size - 1])
    reaches_one_member(part, last.name, last.members)
  }
}

spec fn all_parts(payouts: [AwardPayout]) -> [WinnerPayout] {
  payouts.flat_map(award => award.winners)
}

proof fn total_won_by_parts(payouts: [AwardPayout], team: Str, name: Str) {
  claim total_won(payouts, team, name) == all_parts(payouts).sum(part => worth_to(part, team, name))

  if payouts.size > 0 { total_won_by_parts(payouts[..payouts.size - 1], team, name) }
}

proof fn team_total_by_parts(payouts: [AwardPayout], team: Team) {
  claim won_by_members(payouts, team) == all_parts(payouts).sum(part => worth_to_team(part, team))

  prove every member in team.members {
    total_won(payouts, team.name, member.name)
      == all_parts(payouts).sum(part => worth_to(part, team.name, member.name))
  } by {
    total_won_by_parts(payouts, team.name, member.name)
  }

  sum_by_rows_or_columns(
    team.members,
    all_parts(payouts),
    (member, part) => worth_to(part, team.name, member.name),
    member => total_won(payouts, team.name, member.name),
    part => worth_to_team(part, team),
  )
}

proof fn listed_in_a_team(standings: [Placing], part: WinnerPayout) {
  claim if is_listed(standings, part.team, part.name) {
    all_teams(standings).any(team => has_winner(team, part))
  }

  if standings.size > 0 { listed_in_a_team(standings[..standings.size - 1], part) }
}

proof fn sum_by_teams(payouts: [AwardPayout], standings: [Placing]) {
  claim standings.sum(placing => won_in(payouts, placing))
    == all_teams(standings).sum(team => won_by_members(payouts, team))

  if standings.size > 0 { sum_by_teams(payouts, standings[..standings.size - 1]) }
}

proof fn sum_by_parts(payouts: [AwardPayout]) {
  claim payouts.sum(award => award.winners.sum(part => part.amount))
    == all_parts(payouts).sum(part => part.amount)

  if payouts.size > 0 { sum_by_parts(payouts[..payouts.size - 1]) }
}

// What everyone in the standings has won adds up to what the awards gave out.
proof fn every_part_is_paid_once(payouts: [AwardPayout], standings: [Placing]) {
  require has_distinct_names(all_teams(standings))
  require every award in payouts {
    every part in award.winners { is_listed(standings, part.team, part.name) }
  }

  claim standings.sum(placing => won_in(payouts, placing))
    == payouts.sum(award => award.winners.sum(part => part.amount))

  sum_by_teams(payouts, standings)
  sum_by_parts(payouts)
  teams = all_teams(standings)
  parts = all_parts(payouts)
  prove every part in parts { teams.sum(team => worth_to_team(part, team)) == part.amount } by {
    // Some team has the winner, and no second team or member has the same name.
    listed_in_a_team(standings, part)
    reaches_one_team(part, teams)
  }

  prove every team in teams {
    won_by_members(payouts, team) == parts.sum(part => worth_to_team(part, team))
  } by {
    team_total_by_parts(payouts, team)
  }

  sum_by_rows_or_columns(
    teams,
    parts,
    (team, part) => worth_to_team(part, team),
    team => won_by_members(payouts, team),
    part => part.amount,
  )
}

proof fn has_one_spelling(standings: [Placing], part: WinnerPayout, team: Text, name: Text) {
  require has_distinct_names(all_teams(standings))
  require is_listed(standings, part.team, part.name), is_listed(standings, team, name)
  claim (names.key(part.team) == names.key(team) and names.key(part.name) == names.key(name))
    == (part.team == team and part.name == name)

  listed_in_a_team(standings, part)
  listed_in_a_team(standings, WinnerPayout { team, name, amount: 0 })
}

// Says that the parts in this person's name are those that the award gives to them.
spec fn is_spelled_right(payout: AwardPayout, award: Award, team: Text, name: Text) -> Bool {
  payout.winners.size == award.winners.size and every i, winner in award.winners {
    is_theirs =
      names.key(winner.team) == names.key(team) and names.key(winner.name) == names.key(name)
    worth_to(payout.winners[i], team, name)
      == if is_theirs { money.equal_share(award.amount, award.winners.size, i) } else { 0 }
  }
}

proof fn spells_right(
  payout: AwardPayout,
  award: Award,
  standings: [Placing],
  team: Text,
  name: Text,
) {
  require has_distinct_names(all_teams(standings)), is_listed(standings, team, name)
  require payout.pays_each_winner(award, standings)
  claim is_spelled_right(payout, award, team, name)

  prove every part in payout.winners {
    (names.key(part.team) == names.key(team) and names.key(part.name) == names.key(name))
      == (part.team == team and part.name == name)
  } by {
    has_one_spelling(standings, part, team, name)
  }
}

spec fn won_from(payout: AwardPayout, team: Text, name: Text) -> Int {
  payout.winners.sum(part => worth_to(part, team, name))
}

proof fn same_from_award(
  one: AwardPayout,
  other: AwardPayout,
  a: Award,
  b: Award,
  team: Text,
  name: Text,
) {
  require is_spelled_right(one, a, team, name), is_spelled_right(other, b, team, name)
  require a == b or not (a.is_won_by(team, name) or b.is_won_by(team, name))
  claim won_from(one, team, name) == won_from(other, team, name)
}

proof fn same_total(first: [AwardPayout], second: [AwardPayout], team: Text, name: Text) {
  require first.size == second.size
  require every i, one in first { won_from(one, team, name) == won_from(second[i], team, name) }
  claim total_won(first, team, name) == total_won(second, team, name)

  if first.size > 0 {
    same_total(first[..first.size - 1], second[..first.size - 1], team, name)
  }
}

spec fn pays_awards(payouts: [AwardPayout], event: Tournament) -> Bool {
  has_distinct_names(all_teams(event.standings))
    and payouts.size == event.awards.size
    and every i, payout in payouts { payout.pays_each_winner(event.awards[i], event.standings) }
}

// A person's total is the same in two tournaments, if they won none of the awards that differ.
proof fn wins_the_same(
  a: Tournament,
  b: Tournament,
  first: [AwardPayout],
  second: [AwardPayout],
  team: Text,
  name: Text,
) {
  require pays_awards(first, a), is_listed(a.standings, team, name)
  require pays_awards(second, b), is_listed(b.standings, team, name)
  require a.awards.size == b.awards.size
  require every i, award in a.awards {
    award == b.awards[i] or not (award.is_won_by(team, name) or b.awards[i].is_won_by(team, name))
  }

  claim total_won(first, team, name) == total_won(second, team, name)

  prove every i, one in first { won_from(one, team, name) == won_from(second[i], team, name) } by {
    spells_right(one, a.awards[i], a.standings, team, name)

    // The other standings may spell other people differently, but not this person.
    spells_right(second[i], b.awards[i], b.standings, team, name)
    same_from_award(one, second[i], a.awards[i], b.awards[i], team, name)
  }

  same_total(first, second, team, name)
}

proof fn totals_reach_shares(
  payout: PlacingPayout,
  placing: Placing,
  tables: Tables,
  won: [List<Won>],
  payouts: [AwardPayout],
) {
  require payout.pays_each_team(placing, tables), won.size == placing.teams.size
  require every i, own in won { winnings.are_totals_of(own, payouts, placing.teams[i]) }
  require every i, team in payout.teams { team.member_awards() == won[i] }
  claim has_awards(payout, payouts)
}
