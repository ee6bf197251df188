// Writes the arena's view: where the pool came from, each team's part, and where all of it goes.
import ../awards { AwardPayout }
import ../placing { PlacingPayout }
import ../totals { Totals }
import ../tournament { Settlement }
import ./columns
import ./layout { amounts, heading, places }

pub fn summary(settlement: Settlement) -> Text {
  pool = settlement.pool
  totals = Totals(settlement)
  sources = amounts([
    ("Base prize", pool.base_prize),
    ("From merchandise", pool.from_merchandise),
    ("Pool", pool.total),
  ])

  var destinations: List<(Text, Int)> = [
    ("Paid to players and coaches", totals.to_members),
    ("Paid to organizations", totals.to_organizations),
    ("Withheld: income tax", totals.income_tax),
    ("Withheld: local tax", totals.local_tax),
    ("Retained: fines", totals.fines),
    ("Retained: unallocated games pots", totals.unallocated),
    ("Retained: unawarded prizes", totals.unawarded),
  ]

  if totals.transfer_fees > 0 {
    destinations.push(("Retained: transfer fees", totals.transfer_fees))
  }

  awards = if settlement.awards.is_empty() { "" } else { award_table(settlement.awards) + "\n" }
  heading("{settlement.name}: prize payouts, in won")
    + "{sources}\n{team_table(settlement.placings)}\n{awards}Where the pool goes\n"
    + amounts(destinations)
}

fn team_table(placings: [PlacingPayout]) -> Text {
  var rows: List<List<Text>> = [
    [
      "Place", "Team", "Prize", "Fine", "Organization", "Members", "Unallocated",
      "Uncollected fine",
    ],
  ]

  for placing in placings {
    for team in placing.teams {
      figures: List<Int> = [
        team.prize,
        team.fine_collected,
        team.organization_cut,
        team.roster_total - team.unallocated,
        team.unallocated,
        team.fine_uncollected,
      ]

      rows.push([places(placing), team.name] + figures.map(figure => figure.with_commas()))
    }
  }

  columns.lay_out(rows, [:left, :left, :right, :right, :right, :right, :right, :right])
}

fn award_table(awards: [AwardPayout]) -> Text {
  var rows: List<List<Text>> = [["Award", "Team", "Winner", "Amount"]]
  for award in awards {
    if award.winners.is_empty() {
      rows.push([award.name, "", "not awarded", award.amount.with_commas()])
    }

    for winner in award.winners {
      rows.push([award.name, winner.team, winner.name, winner.amount.with_commas()])
    }
  }

  columns.lay_out(rows, [:left, :left, :left, :right])
}
