// The people, teams, tables and tournaments that tests start from, and ways to read the payouts.
import ./money { Percent, Won }
import ./placing { Placing }
import ./roster { Contract, Member }
import ./team { Team, TeamPayout }
import ./tournament { Settlement, Tournament }
import ./withholding { Bracket, RoundingUnit, Table, Tables }

pub fn player(
  name: Str,
  games: u32 = 1,
  residence: Str = "KR",
  fixed_percent: Percent = 0,
  game_percent: Percent = 100,
) -> Member {
  Member {
    name,
    role: :player,
    residence,
    games,
    contract: Contract { fixed_percent, game_percent },
  }
}

pub fn players(names: [Str]) -> List<Member> { names.map(name => player(name)) }

pub fn team_of(
  name: Str,
  members: [Member],
  fine: Won = 0,
  organization_percent: Percent = 0,
) -> Team {
  Team { name, fine, organization_percent, members }
}

pub fn flat_table(
  income_percent: Percent,
  local_percent: Percent = 0,
  round_down_to: RoundingUnit = 1,
) -> Table {
  Table { brackets: [Bracket { income_percent, local_percent }], round_down_to }
}

pub const threshold_table = Table { ..flat_table(4, 0.4, 10), tax_free_up_to: 250_000 }

pub const korea_at_3_percent: Tables = Map.of_pairs([("KR", flat_table(3))])

// The four places' prizes are 500, 250, 150 and 100.
pub fn final_with(standings: [Placing]) -> Tournament {
  Tournament {
    name: "Final",
    base_prize: 1_000,
    place_percents: [50, 25, 15, 10],
    withholding: korea_at_3_percent,
    standings,
  }
}

pub fn final_won_by(team: Team) -> Tournament { final_with([Placing { place: 1, teams: [team] }]) }

// Each pair is a place, and the number of teams that finished in it. A team is named for its
// position, such as "0-1", and its organization takes all of its prize.
pub fn final_of(places: [(Int, Size)]) -> Tournament {
  final_with(List.filled_by(places.size, at => {
    (place, count) = places[at]
    teams = List.filled_by(count, seat => {
      team_of("{at}-{seat}", [player("Dawn")], organization_percent: 100)
    })

    Placing { place, teams }
  }))
}

pub fn team_prizes(settlement: Settlement) -> List<Won> {
  settlement.placings.flat_map(placing => placing.teams.map(team => team.prize))
}

// Each member's income tax, local tax and payment.
pub fn taxes_and_payments(payout: TeamPayout) -> List<(Won, Won, Won)> {
  payout.statements.map(each => (each.tax.income, each.tax.local, each.payment))
}

pub fn fees_and_payments(payout: TeamPayout) -> List<(Won, Won)> {
  payout.statements.map(each => (each.transfer_fee, each.payment))
}
