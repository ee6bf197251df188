import ./samples {
  fees_and_payments, flat_table, player, players, taxes_and_payments, team_of, threshold_table,
}
import ./withholding { Tax }

const tables: Tables = Map.of_pairs([("KR", flat_table(3, 0.3)), ("US", flat_table(20, 2))])
const with_threshold: Tables = Map.of_pairs([("KR", threshold_table), ("US", flat_table(20, 2))])

fn tables_with_fee(plain: Tables, residence: Str, transfer_fee: Won) -> Tables {
  var charging = plain
  charging[residence].transfer_fee = transfer_fee
  charging
}

fn tigers(fine: Won) -> Team {
  echo = Member { ..player("Echo", games: 3, residence: "US"), role: :substitute }
  park = Member { ..player("Park", games: 0, fixed_percent: 10), role: :coach }
  team_of("Tigers", [player("Haneul", games: 6), echo, park], fine, organization_percent: 20)
}

fn cranes(frosts_residence: Str) -> Team {
  members = [player("Dawn", fixed_percent: 20), player("Frost", residence: frosts_residence)]
  team_of("Cranes", members, fine: 75_000, organization_percent: 20)
}

test "the fine comes first, then the cut, the shares and each person's tax" {
  payout = tigers(250_000).pay(1_500_000, [0, 0, 0], tables)
  expect (payout.fine_collected, payout.fine_uncollected) == (250_000, 0)
  expect (payout.organization_cut, payout.roster_total) == (250_000, 1_000_000)
  expect (payout.games_pot, payout.unallocated) == (900_000, 0)
  expect taxes_and_payments(payout)
    == [(18_000, 1_800, 580_200), (60_000, 6_000, 234_000), (3_000, 300, 96_700)]
}

test "a fine takes no more than the prize, and everyone still has a statement" {
  payout = tigers(1_200).pay(1_000, [0, 0, 0], tables)
  expect (payout.fine_collected, payout.fine_uncollected) == (1_000, 200)
  expect payout.organization_cut == 0
  expect payout.statements.map(statement => statement.payment) == [0, 0, 0]
}

test "a residence with no table is refused, even if there's nothing to pay" {
  var team = tigers(0)
  team.members[1].residence = "us"
  expect team.pay(each(0, 1_000), [0, 0, 0], tables) fails UnknownResidence {
    team: "Tigers",
    member: "Echo",
    residence: "us",
  }
}

test "an odd won can take a share over the threshold, and make its payment smaller" {
  members = List.filled_by(5, i => player("Player {i}", games: 5))
  payout = team_of("Cranes", members).pay(1_250_001, [0; 5], with_threshold)
  expect payout.statements[0].share == Share { fixed: 0, for_games: 250_001 }
  expect taxes_and_payments(payout)[0] == (10_000, 1_000, 239_001)
  expect taxes_and_payments(payout)[each(1..5)] == (0, 0, 250_000)
}

test "the threshold is for a person's two shares together, after the fine and the cut" {
  payout = cranes("KR").pay(700_000, [0, 0], with_threshold)
  expect payout.statements[0].share == Share { fixed: 100_000, for_games: 200_000 }
  expect taxes_and_payments(payout) == [(12_000, 1_200, 286_800), (0, 0, 200_000)]
}

test "one residence's threshold doesn't spare a teammate who lives elsewhere" {
  payout = cranes("US").pay(700_000, [0, 0], with_threshold)
  expect taxes_and_payments(payout) == [(12_000, 1_200, 286_800), (40_000, 4_000, 156_000)]
}

test "no fine, cut or teammate's contract takes any of an award" {
  var team = tigers(5_000)
  team.organization_percent = 100
  payout = team.pay(1_000, [0, 10_000, 0], tables)
  expect (payout.fine_collected, payout.fine_uncollected, payout.organization_cut)
    == (1_000, 4_000, 0)
  expect taxes_and_payments(payout) == [(0, 0, 0), (2_000, 200, 7_800), (0, 0, 0)]
}

test "a fee comes off after tax, and is charged even if no tax was withheld" {
  team = team_of("Cranes", players(["Dawn", "Frost"]))
  payout = team.pay(500_001, [0, 0], tables_with_fee(with_threshold, "KR", 500))
  expect payout.statements.map(each => each.share.for_games) == [250_001, 250_000]
  expect taxes_and_payments(payout) == [(10_000, 1_000, 238_501), (0, 0, 249_500)]
  expect payout.statements.map(each => each.transfer_fee) == [500, 500]
}

test "a fee takes no more than tax leaves, and no teammate pays the rest" {
  (fee, collected, payment) = each(
    (233_999, 233_999, 1),
    (234_000, 234_000, 0),
    (234_001, 234_000, 0),
    (Int.max_value(), 234_000, 0),
  )

  payout = tigers(250_000).pay(1_500_000, [0, 0, 0], tables_with_fee(tables, "US", fee))
  expect payout.statements[1].tax == Tax { income: 60_000, local: 6_000 }
  expect fees_and_payments(payout) == [(0, 580_200), (collected, payment), (0, 96_700)]
}

test "after a fine of the whole prize, only an award's winner pays a fee" {
  payout = tigers(1_200).pay(1_000, [10_000, 0, 0], tables_with_fee(tables, "KR", 500))
  expect fees_and_payments(payout) == [(500, 9_170), (0, 0), (0, 0)]
}
