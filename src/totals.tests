import ./placing { Placing }
import ./roster { Member }
import ./samples { flat_table, player, team_of }
import ./tournament { Tournament }

test "each kind of amount is added to its own total" {
  coach = Member { ..player("Park", 0, "US", fixed_percent: 25), role: :coach }
  tigers = team_of("Tigers", [coach], fine: 3_000, organization_percent: 20)
  cranes = team_of("Cranes", [coach], fine: 5_500, organization_percent: 20)
  event = Tournament {
    name: "Final",
    base_prize: 20_000,
    place_percents: [50, 30, 20],
    withholding: Map.of_pairs([("US", flat_table(20, 2))]),
    standings: [Placing { place: 1, teams: [tigers, cranes] }],
  }

  expect Totals(event.settle()) == Totals {
    to_members: 780 + 390,
    to_organizations: 1_000 + 500,
    income_tax: 200 + 100,
    local_tax: 20 + 10,
    fines: 3_000 + 5_500,
    unallocated: 3_000 + 1_500,
    unawarded: 4_000,
  }
}
