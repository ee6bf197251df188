import sim
import tasks { StopReport }
import ./awards { Winner }
import ./money { Percent }
import ./samples {
  final_of, final_won_by, flat_table, player, players, taxes_and_payments, team_of, team_prizes,
  threshold_table,
}
import ./team { TeamPayout }
import ./withholding { Table }

test "without ties, each team has its place's prize" {
  expect team_prizes(final_of([(1, 1), (2, 1), (3, 1), (4, 1), (5, 1)]).settle())
    == [500, 250, 150, 100, 0]
}

test "tied teams share the prizes for the places that they occupy" {
  expect team_prizes(final_of([(1, 1), (2, 1), (3, 2)]).settle()) == [500, 250, 125, 125]
  expect team_prizes(final_of([(1, 2), (3, 2)]).settle()) == [375, 375, 125, 125]
  expect team_prizes(final_of([(1, 1), (2, 3)]).settle()) == [500, 167, 167, 166]
}

test "a tie may run past the last paid place" {
  expect team_prizes(final_of([(1, 3), (4, 3), (7, 1)]).settle()) == [300, 300, 300, 34, 33, 33, 0]
}

test "the prizes for empty places are unawarded" {
  expect final_of([(1, 2)]).settle().unawarded == 250
  expect final_of([(1, 4)]).settle().unawarded == 0
  expect final_of([]).settle().unawarded == 1_000
}

test "places that overlap, leave a gap or are out of order are refused" {
  expect final_of([(1, 2), (2, 1)]).settle() fails WrongPlace { given: 2, expected: 3 }
  expect final_of([(1, 1), (1, 1)]).settle() fails WrongPlace { given: 1, expected: 2 }
  expect final_of([(1, 1), (3, 1)]).settle() fails WrongPlace { given: 3, expected: 2 }
  expect final_of([(2, 1), (1, 1)]).settle() fails WrongPlace { given: 2, expected: 1 }
}

// Settles a tournament that a caller has changed after building it.
fn settle_with(percents: List<Percent>, members: List<Member>) -> Settlement {
  tasks.isolated(() => {
    var event = final_of([(1, 1)])
    event.place_percents = percents
    event.standings[0].teams[0].members = members
    event.settle()
  })
}

test "a caller's code can't settle rising percents, or a team with no members" {
  expect settle_with([60, 40], [player("Dawn")]).unawarded == 400

  sim.allow_panics(2)
  expect settle_with([40, 60], [player("Dawn")]) fails StopReport { reason: :panic, .. }
  expect settle_with([60, 40], []) fails StopReport { reason: :panic, .. }
}

test "each team's payment to one person is taxed by itself, with its own threshold" {
  park = Member { ..player("Park"), role: :coach }
  var event = final_of([(1, 2)])
  event.withholding["KR"] = Table { ..flat_table(20), tax_free_up_to: 375 }

  for edit team in event.standings[0].teams {
    team.organization_percent = 0
    team.members = [park]
  }

  expect event.settle().placings[0].teams.map(team => team.statements[0].payment) == [375, 375]
}

// Dawn and Frost share a prize of 400,000, and Dawn wins the award.
fn cranes_with_award(amount: Won) -> TeamPayout {
  Tournament {
    name: "Final",
    base_prize: 400_000 + amount,
    place_amounts: [400_000],
    awards: [Award { name: "MVP", amount, winners: [Winner { team: "Cranes", name: "Dawn" }] }],
    withholding: Map.of_pairs([("KR", threshold_table)]),
    standings: [Placing { place: 1, teams: [team_of("Cranes", players(["Dawn", "Frost"]))] }],
  }.settle().placings[0].teams[0]
}

test "an award and a share are taxed as one sum, with one threshold" {
  expect taxes_and_payments(cranes_with_award(50_000)) == [(0, 0, 250_000), (0, 0, 200_000)]
  expect taxes_and_payments(cranes_with_award(50_001))
    == [(10_000, 1_000, 239_001), (0, 0, 200_000)]
}

test "a settlement that was written before there were awards can still be read" {
  settlement = final_of([(1, 2)]).settle()
  written = json.encode(settlement).replace(`,"awards":0`, "").replace(`,"awards":[]`, "")
  expect not written.contains("awards")
  expect json.decode<Settlement>(written) == settlement
}

test "a settlement that was written before there were transfer fees can still be read" {
  settlement = final_of([(1, 2)]).settle()
  written = json.encode(settlement).replace(`,"transfer_fee":0`, "")
  expect not written.contains("transfer_fee")
  expect json.decode<Settlement>(written) == settlement
}
