// Shows that each winner's payout reaches exactly one person in the standings, and nobody else.
part of tournament

import ../awards { WinnerPayout, is_listed }
import ../names
import ../people { Person }
import ../roster { Member }
import ../team { Team }
import ../winnings { goes_to, won_by_members }

spec fn won_in(payouts: [AwardPayout], placing: Placing) -> Int {
  claim result >= 0

  placing.teams.sum(team => won_by_members(payouts, team))
}

// What a winner's payout is worth to a person, which is nothing unless it's theirs.
spec fn worth_to(winner: WinnerPayout, person: Person) -> Int {
  if goes_to(winner, person) { winner.amount } else { 0 }
}

spec fn worth_to_team(winner: WinnerPayout, team: Team) -> Int {
  team.members.sum(member => worth_to(winner, team.person(member)))
}

spec fn has_member(team: Team, person: Person) -> Bool {
  team.name == person.team and team.members.any(member => member.name == person.name)
}

// This is why a name can't be listed twice in a team: both would get the same winner's payout.
proof fn reaches_one_member(winner: WinnerPayout, team: Team, members: [Member]) {
  require members.all_distinct(member => names.key(member.name))
  claim members.sum(member => worth_to(winner, team.person(member)))
    == if team.name == winner.team and members.any(member => member.name == winner.name) {
      winner.amount
    } else {
      0
    }

  if members.size > 0 {
    reaches_one_member(winner, team, members[..members.size - 1])
  }
}

proof fn reaches_one_team(winner: WinnerPayout, teams: [Team]) {
  require has_distinct_names(teams)
  claim teams.sum(team => worth_to_team(winner, team))
    == if teams.any(team => has_member(team, winner.person())) { winner.amount } else { 0 }

  if teams.last() is some(last) {
    reaches_one_team(winner, teams[..teams.size - 1])
    reaches_one_member(winner, last, last.members)
  }
}

spec fn all_winners(payouts: [AwardPayout]) -> [WinnerPayout] {
  payouts.flat_map(award => award.winners)
}

proof fn total_won_by_winners(payouts: [AwardPayout], person: Person) {
  claim total_won(payouts, person) == all_winners(payouts).sum(winner => worth_to(winner, person))

  if payouts.size > 0 { total_won_by_winners(payouts[..payouts.size - 1], person) }
}

proof fn team_total_by_winners(payouts: [AwardPayout], team: Team) {
  claim won_by_members(payouts, team)
    == all_winners(payouts).sum(winner => worth_to_team(winner, team))

  prove every member in team.members {
    total_won(payouts, team.person(member))
      == all_winners(payouts).sum(winner => worth_to(winner, team.person(member)))
  } by {
    total_won_by_winners(payouts, team.person(member))
  }

  sum_by_rows_or_columns(
    team.members,
    all_winners(payouts),
    (member, winner) => worth_to(winner, team.person(member)),
    member => total_won(payouts, team.person(member)),
    winner => worth_to_team(winner, team),
  )
}

proof fn listed_in_a_team(standings: [Placing], person: Person) {
  claim if is_listed(standings, person) {
    all_teams(standings).any(team => has_member(team, person))
  }

  if standings.size > 0 { listed_in_a_team(standings[..standings.size - 1], person) }
}

proof fn sum_by_teams(payouts: [AwardPayout], standings: [Placing]) {
  claim standings.sum(placing => won_in(payouts, placing))
    == all_teams(standings).sum(team => won_by_members(payouts, team))

  if standings.size > 0 { sum_by_teams(payouts, standings[..standings.size - 1]) }
}

proof fn sum_by_winners(payouts: [AwardPayout]) {
  claim payouts.sum(award => award.winners.sum(winner => winner.amount))
    == all_winners(payouts).sum(winner => winner.amount)

  if payouts.size > 0 { sum_by_winners(payouts[..payouts.size - 1]) }
}

// What everyone in the standings has won adds up to what the awards gave out.
proof fn every_winner_is_paid_once(payouts: [AwardPayout], standings: [Placing]) {
  require has_distinct_names(all_teams(standings))
  require every award in payouts {
    every winner in award.winners { is_listed(standings, winner.person()) }
  }

  claim standings.sum(placing => won_in(payouts, placing))
    == payouts.sum(award => award.winners.sum(winner => winner.amount))

  sum_by_teams(payouts, standings)
  sum_by_winners(payouts)
  teams = all_teams(standings)
  winners = all_winners(payouts)
  prove every winner in winners {
    teams.sum(team => worth_to_team(winner, team)) == winner.amount
  } by {
    // Some team has the winner, and no second team or member has the same name.
    listed_in_a_team(standings, winner.person())
    reaches_one_team(winner, teams)
  }

  prove every team in teams {
    won_by_members(payouts, team) == winners.sum(winner => worth_to_team(winner, team))
  } by {
    team_total_by_winners(payouts, team)
  }

  sum_by_rows_or_columns(
    teams,
    winners,
    (team, winner) => worth_to_team(winner, team),
    team => won_by_members(payouts, team),
    winner => winner.amount,
  )
}

proof fn totals_reach_shares(
  payout: PlacingPayout,
  placing: Placing,
  tables: Tables,
  won: [List<Won>],
  payouts: [AwardPayout],
) {
  require payout.pays_each_team(placing, tables), won.size == placing.teams.size
  require every i, own in won { winnings.are_totals_of(own, payouts, placing.teams[i]) }
  require every i, team in payout.teams { team.member_awards() == won[i] }
  claim has_awards(payout, payouts)
}
