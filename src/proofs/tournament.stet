// Shows that each winner's part reaches exactly one person in the standings, and nobody else.
part of tournament

import ../awards { WinnerPayout, is_listed }
import ../names
import ../roster { Member }
import ../team { Team }
import ../winnings { won_by_members }

spec fn won_in(payouts: [AwardPayout], placing: Placing) -> Int {
  claim result >= 0

  placing.teams.sum(team => won_by_members(payouts, team))
}

// What a part is worth to a person, which is nothing unless it's theirs.
spec fn worth_to(part: WinnerPayout, team: Str, name: Str) -> Int {
  if part.team == team and part.name == name { part.amount } else { 0 }
}

spec fn worth_to_team(part: WinnerPayout, team: Team) -> Int {
  team.members.sum(member => worth_to(part, team.name, member.name))
}

spec fn has_winner(team: Team, part: WinnerPayout) -> Bool {
  team.name == part.team and team.members.any(member => member.name == part.name)
}

// This is why a name can't be listed twice in a team: both would get the same part of an award.
proof fn reaches_one_member(part: WinnerPayout, team: Str, members: [Member]) {
  require members.all_distinct(member => names.key(member.name))
  claim members.sum(member => worth_to(part, team, member.name))
    == if team == part.team and members.any(member => member.name == part.name) {
      part.amount
    } else {
      0
    }

  if members.size > 0 { reaches_one_member(part, team, members[..members.size - 1]) }
}

proof fn reaches_one_team(part: WinnerPayout, teams: [Team]) {
  require has_distinct_names(teams)
  claim teams.sum(team => worth_to_team(part, team))
    == if teams.any(team => has_winner(team, part)) { part.amount } else { 0 }

  if teams.last() is some(last) {
    reaches_one_team(part, teams[..teams.size - 1])
    reaches_one_member(part, last.name, last.members)
  }
}

spec fn all_parts(payouts: [AwardPayout]) -> [WinnerPayout] {
  payouts.flat_map(award => award.winners)
}

proof fn total_won_by_parts(payouts: [AwardPayout], team: Str, name: Str) {
  claim total_won(payouts, team, name) == all_parts(payouts).sum(part => worth_to(part, team, name))

  if payouts.size > 0 { total_won_by_parts(payouts[..payouts.size - 1], team, name) }
}

proof fn team_total_by_parts(payouts: [AwardPayout], team: Team) {
  claim won_by_members(payouts, team) == all_parts(payouts).sum(part => worth_to_team(part, team))

  prove every member in team.members {
    total_won(payouts, team.name, member.name)
      == all_parts(payouts).sum(part => worth_to(part, team.name, member.name))
  } by {
    total_won_by_parts(payouts, team.name, member.name)
  }

  sum_by_rows_or_columns(
    team.members,
    all_parts(payouts),
    (member, part) => worth_to(part, team.name, member.name),
    member => total_won(payouts, team.name, member.name),
    part => worth_to_team(part, team),
  )
}

proof fn listed_in_a_team(standings: [Placing], part: WinnerPayout) {
  claim if is_listed(standings, part.team, part.name) {
    all_teams(standings).any(team => has_winner(team, part))
  }

  if standings.size > 0 { listed_in_a_team(standings[..standings.size - 1], part) }
}

proof fn sum_by_teams(payouts: [AwardPayout], standings: [Placing]) {
  claim standings.sum(placing => won_in(payouts, placing))
    == all_teams(standings).sum(team => won_by_members(payouts, team))

  if standings.size > 0 { sum_by_teams(payouts, standings[..standings.size - 1]) }
}

proof fn sum_by_parts(payouts: [AwardPayout]) {
  claim payouts.sum(award => award.winners.sum(part => part.amount))
    == all_parts(payouts).sum(part => part.amount)

  if payouts.size > 0 { sum_by_parts(payouts[..payouts.size - 1]) }
}

// What everyone in the standings has won adds up to what the awards gave out.
proof fn every_part_is_paid_once(payouts: [AwardPayout], standings: [Placing]) {
  require has_distinct_names(all_teams(standings))
  require every award in payouts {
    every part in award.winners { is_listed(standings, part.team, part.name) }
  }

  claim standings.sum(placing => won_in(payouts, placing))
    == payouts.sum(award => award.winners.sum(part => part.amount))

  sum_by_teams(payouts, standings)
  sum_by_parts(payouts)
  teams = all_teams(standings)
  parts = all_parts(payouts)
  prove every part in parts { teams.sum(team => worth_to_team(part, team)) == part.amount } by {
    // Some team has the winner, and no second team or member has the same name.
    listed_in_a_team(standings, part)
    reaches_one_team(part, teams)
  }

  prove every team in teams {
    won_by_members(payouts, team) == parts.sum(part => worth_to_team(part, team))
  } by {
    team_total_by_parts(payouts, team)
  }

  sum_by_rows_or_columns(
    teams,
    parts,
    (team, part) => worth_to_team(part, team),
    team => won_by_members(payouts, team),
    part => part.amount,
  )
}

proof fn totals_reach_shares(
  payout: PlacingPayout,
  placing: Placing,
  tables: Tables,
  won: [List<Won>],
  payouts: [AwardPayout],
) {
  require payout.pays_each_team(placing, tables), won.size == placing.teams.size
  require every i, own in won { winnings.are_totals_of(own, payouts, placing.teams[i]) }
  require every i, team in payout.teams { team.member_awards() == won[i] }
  claim has_awards(payout, payouts)
}
