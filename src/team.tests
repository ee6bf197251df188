import ./roster { Contract }
import ./withholding { Bracket, Table }

const tables: Tables = Map.of_pairs([
  ("KR", Table { brackets: [Bracket { income_percent: 3, local_percent: 0.3 }] }),
  ("US", Table { brackets: [Bracket { income_percent: 20, local_percent: 2 }] }),
])

fn tigers(fine: Won) -> Team {
  Team {
    name: "Tigers",
    fine,
    organization_percent: 20,
    members: [
      Member { name: "Haneul", role: :player, residence: "KR", games: 6 },
      Member { name: "Echo", role: :substitute, residence: "US", games: 3 },
      Member {
        name: "Park",
        role: :coach,
        residence: "KR",
        games: 0,
        contract: Contract { fixed_percent: 10 },
      },
    ],
  }
}

test "the fine comes first, then the cut, the shares and each person's tax" {
  payout = tigers(250_000).pay(1_500_000, tables)
  expect (payout.fine_collected, payout.fine_uncollected) == (250_000, 0)
  expect (payout.organization_cut, payout.roster_total) == (250_000, 1_000_000)
  expect (payout.games_pot, payout.unallocated) == (900_000, 0)
  expect payout.statements.map(each => (each.tax.income, each.tax.local, each.payment))
    == [(18_000, 1_800, 580_200), (60_000, 6_000, 234_000), (3_000, 300, 96_700)]
}

test "a fine takes no more than the prize, and everyone still has a statement" {
  payout = tigers(1_200).pay(1_000, tables)
  expect (payout.fine_collected, payout.fine_uncollected) == (1_000, 200)
  expect payout.organization_cut == 0
  expect payout.statements.map(statement => statement.payment) == [0, 0, 0]
}

test "a residence with no table is refused, even if there's nothing to pay" {
  var team = tigers(0)
  team.members[1].residence = "us"
  expect team.pay(each(0, 1_000), tables) fails UnknownResidence {
    team: "Tigers",
    member: "Echo",
    residence: "us",
  }
}
