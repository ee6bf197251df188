// The library's entry point: `settle` takes a tournament from its pool to everyone's payment.
import json { Json }
import ./awards { Award, AwardMistake, AwardPayout }
import ./money { Won }
import ./names
import ./placing { Placing, PlacingPayout }
import ./prizes { Merchandise, PlaceAmounts, PlacePercents, Pool, PoolMismatch, PoolTooLarge }
import ./roster { Member }
import ./team { Team, UnknownResidence }
import ./winnings { Winnings, total_won }
import ./withholding { Tables }

pub data Tournament {
  name: Text,
  base_prize: Won,
  merchandise: Merchandise = Merchandise { sales: 0, percent: 0 },
  place_amounts: PlaceAmounts = [],
  place_percents: PlacePercents? = none,  // Needed unless the amounts in won use up the pool.
  awards: List<Award> = [],
  withholding: Tables,
  standings: List<Placing>,  // From first place to last.
}

pub Tournament is Json { null_is_none = false }

// Unknown fields are refused, since a misspelled "fine" would otherwise be no fine at all.
pub fn Tournament.from_json(source: [u8]) -> Tournament fails json.Error {
  json.decode_strict<Tournament>(source)
}

pub type Settlement {
  pub readonly name: Text,
  pub readonly pool: Pool,
  pub readonly placings: List<PlacingPayout>,
  pub readonly awards: List<AwardPayout> = [],
  pub readonly unawarded: Won,  // For places that no team occupies, and awards that nobody won.
}
  claim @accounted_for() == @pool.total

pub Settlement is Json

pub data WrongPlace { given: Int, expected: Int }

pub WrongPlace is Shown {
  fn text(self) -> Text {
    "the standings have place {@given} where place {@expected} comes next"
  }
}

pub type ListedTwice = team(Text) | member(team: Text, name: Text)

pub ListedTwice is Shown {
  fn text(self) -> Text {
    match self {
      :team(name) => "{name} is listed twice in the standings"
      :member(team, name) => "{name} is listed twice in {team}"
    }
  }
}

// All that's paid, withheld or retained.
pub spec fn Settlement.accounted_for(self) -> Int {
  @placings.sum(placing => placing.accounted_for()) + @unawarded
}

// Says that the placing's teams equally share the prizes for the places that they occupy.
pub spec fn is_payout_of(
  payout: PlacingPayout,
  placing: Placing,
  pool: Pool,
  tables: Tables,
) -> Bool {
  start = min(placing.place - 1, pool.place_prizes.size)
  end = min(placing.place - 1 + placing.teams.size, pool.place_prizes.size)
  placing.place >= 1
    and payout.combined_prize == pool.place_prizes[start..end].sum()
    and payout.is_shared_equally()
    and payout.pays_each_team(placing, tables)
}

// Says that a placing comes straight after the teams ahead of it, and all its people have a table.
pub spec fn is_payable(placing: Placing, ahead: [Placing], tables: Tables) -> Bool {
  placing.place == ahead.sum(other => other.teams.size) + 1
    and placing.teams.all(team => team.members.all(member => tables.has(member.residence)))
}

pub spec fn all_teams(standings: [Placing]) -> [Team] {
  standings.flat_map(placing => placing.teams)
}

// Says that no team is listed twice in the standings, and nobody twice in one team.
pub spec fn has_distinct_names(teams: [Team]) -> Bool {
  teams.all_distinct(team => names.key(team.name))
    and every team in teams { team.members.all_distinct(member => names.key(member.name)) }
}

internal fn Tournament.pool(self) -> Pool {
  for_awards = @awards.map(award => award.amount)
  Pool(@base_prize, @merchandise, @place_amounts, @place_percents, for_awards)
}

pub fn Tournament.settle(self) -> Settlement
    fails ListedTwice | PoolTooLarge | PoolMismatch | AwardMistake | WrongPlace | UnknownResidence {
  claim never panics
  claim terminates

  // Nothing is refused without one of these reasons.
  claim succeeds
    == (@pool() returns _
      and has_distinct_names(all_teams(@standings))
      and awards.are_valid(@awards, @standings)
      and every i, placing in @standings { is_payable(placing, @standings[..i], @withholding) })

  claim if succeeds { result.pool == @pool() }

  claim if succeeds { result.name == @name }
  claim if succeeds { result.placings.size == @standings.size }
  claim if succeeds {
    every i, payout in result.placings {
      is_payout_of(payout, @standings[i], result.pool, @withholding)
    }
  }

  claim if succeeds { result.awards.size == @awards.size }
  claim if succeeds {
    every i, payout in result.awards {
      payout.pays_each_winner(@awards[i], @standings) and payout.is_shared_equally()
    }
  }

  if listed_twice(@standings) is some(mistake) { fail mistake }
  pool = @pool()
  award_payouts = awards.pay(@awards, @standings)
  winnings = Winnings(award_payouts)

  var placings = List<PlacingPayout>(), teams_ahead: Size = 0
  for i, placing in @standings {
    invariant placings.size == i
    invariant teams_ahead == @standings[..i].sum(other => other.teams.size)
    invariant every j in 0..i { is_payable(@standings[j], @standings[..j], @withholding) }
    invariant every j, payout in placings {
      is_payout_of(payout, @standings[j], pool, @withholding)
    }

    invariant placings.sum(payout => payout.accounted_for()) + pool.prizes_after(teams_ahead).sum()
      == pool.total

    if placing.place != teams_ahead + 1 {
      fail WrongPlace { given: placing.place, expected: teams_ahead + 1 }
    }

    combined_prize = pool.prizes_after(teams_ahead).first_items(placing.teams.size).sum()
    won = placing.teams.map(team => winnings.totals_in(team))
    placings.push(placing.pay(combined_prize, won, @withholding))
    teams_ahead += placing.teams.size
  }

  unawarded = pool.prizes_after(teams_ahead).sum() + award_payouts.sum(award => award.unawarded())
  Settlement { name: @name, pool, placings, awards: award_payouts, unawarded }
}

// A row that was pasted twice would be paid twice, out of other people's money.
fn listed_twice(standings: [Placing]) -> ListedTwice? {
  claim (result is none) == has_distinct_names(all_teams(standings))

  // Their names all fitted in one Set, so counting the teams can't overflow.
  claim if result is none { standings.sum(placing => placing.teams.size) <= 1 << 48 }

  var team_names = Set<Text>()
  for at, placing in standings {
    invariant team_names.keys() == all_teams(standings[..at]).map(team => names.key(team.name))
    invariant has_distinct_names(all_teams(standings[..at]))
    invariant team_names.size == standings[..at].sum(done => done.teams.size)

    spec ahead = all_teams(standings[..at])
    prove all_teams(standings) == ahead + placing.teams + all_teams(standings[at + 1..])
    prove all_teams(standings[..at + 1]) == ahead + placing.teams
    for seat, team in placing.teams {
      invariant team_names.keys()
        == (ahead + placing.teams[..seat]).map(seen => names.key(seen.name))
      invariant has_distinct_names(ahead + placing.teams[..seat])

      prove all_teams(standings)[ahead.size + seat] == team
      if not team_names.add(names.key(team.name)) { return :team(team.name) }
      if repeated_member(team.members) is some(name) { return :member(team.name, name) }
    }
  }

  none
}

fn repeated_member(members: [Member]) -> Text? {
  claim (result is none) == members.all_distinct(member => names.key(member.name))

  var member_names = Set<Text>()
  for i, member in members {
    invariant member_names.keys() == members[..i].map(seen => names.key(seen.name))

    if not member_names.add(names.key(member.name)) { return member.name }
  }

  none
}

// One team's fine or contract never changes what another team receives. The two tournaments have
// the same pool, awards and tables, and one team has the same terms and the same seat in the same
// tie. Everything else about the other teams may differ.
pub proof fn other_teams_change_nothing(a: Tournament, b: Tournament, at: Size, seat: Size) {
  require a.base_prize == b.base_prize, a.merchandise == b.merchandise
  require a.place_amounts == b.place_amounts, a.place_percents == b.place_percents
  require a.awards == b.awards, identical(a.withholding, b.withholding)
  require at < a.standings.size, at < b.standings.size
  require a.standings[at].place == b.standings[at].place
  require seat < a.standings[at].teams.size == b.standings[at].teams.size
  require a.standings[at].teams[seat] == b.standings[at].teams[seat]

  claim if a.settle() returns first and b.settle() returns second {
    first.placings[at].teams[seat] == second.placings[at].teams[seat]
  }
}
