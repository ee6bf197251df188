import ./roster { Member }
import ./withholding { Bracket, Table }

const tables: Tables = Map.of_pairs([("KR", Table { brackets: [Bracket { income_percent: 3 }] })])
const dawn = Member { name: "Dawn", role: :player, residence: "KR", games: 1 }

fn tie(fines: [Won]) -> Placing {
  teams =
    fines.map(fine => Team { name: "Tigers", fine, organization_percent: 100, members: [dawn] })
  Placing { place: 1, teams }
}

test "the odd won of a tie go to the teams that are listed first" {
  expect tie([0, 0, 0]).pay(101, [[0], [0], [0]], tables).teams.map(team => team.prize)
    == [34, 34, 33]
  expect tie([0, 0, 0]).pay(1, [[0], [0], [0]], tables).teams.map(team => team.prize) == [1, 0, 0]
}

test "a fine that's larger than one team's part doesn't reach the team it tied with" {
  payout = tie([80, 0]).pay(100, [[0], [0]], tables)
  expect payout.teams.map(team => (team.fine_collected, team.organization_cut))
    == [(50, 0), (0, 50)]
}
