import ./placing { Placing }
import ./roster { Contract, Member }
import ./team { Team }
import ./tournament { Tournament }
import ./withholding { Bracket, Table }

test "each kind of amount is added to its own total" {
  contract = Contract { fixed_percent: 25 }
  coach = Member { name: "Park", role: :coach, residence: "US", games: 0, contract }
  tigers = Team { name: "Tigers", fine: 3_000, organization_percent: 20, members: [coach] }
  rates = Table { brackets: [Bracket { income_percent: 20, local_percent: 2 }] }
  event = Tournament {
    name: "Final",
    base_prize: 20_000,
    place_percents: [50, 30, 20],
    withholding: Map.of_pairs([("US", rates)]),
    standings: [
      Placing { place: 1, teams: [tigers, Team { ..tigers, name: "Cranes", fine: 5_500 }] },
    ],
  }

  expect Totals(event.settle()) == Totals {
    to_members: 780 + 390,
    to_organizations: 1_000 + 500,
    income_tax: 200 + 100,
    local_tax: 20 + 10,
    fines: 3_000 + 5_500,
    unallocated: 3_000 + 1_500,
    unawarded: 4_000,
  }
}
