import ./samples { korea_at_3_percent, player, team_of }

// Pays teams that tied, and have these fines. Their organizations take the rest.
fn pay_tie(combined_prize: Won, fines: [Won]) -> List<TeamPayout> {
  teams = fines.map(fine => team_of("Tigers", [player("Dawn")], fine, organization_percent: 100))
  no_awards: List<List<Won>> = List.filled(teams.size, [0])
  Placing { place: 1, teams }.pay(combined_prize, no_awards, korea_at_3_percent).teams
}

test "the odd won of a tie go to the teams that are listed first" {
  expect pay_tie(101, [0, 0, 0]).map(team => team.prize) == [34, 34, 33]
  expect pay_tie(1, [0, 0, 0]).map(team => team.prize) == [1, 0, 0]
}

test "a fine that's larger than one team's part doesn't reach the team it tied with" {
  expect pay_tie(100, [80, 0]).map(team => (team.fine_collected, team.organization_cut))
    == [(50, 0), (0, 50)]
}
