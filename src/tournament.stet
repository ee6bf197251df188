// The library's entry point: `settle` takes a tournament from its pool to everyone's payment.
part independence, proofs/independence, proofs/tournament

import json { Json }
import ./awards { Award, AwardMistake, AwardPayout }
import ./json_mistakes
import ./money { Won }
import ./placing { Placing, PlacingPayout }
import ./prizes { Merchandise, PlaceAmounts, PlacePercents, Pool, PoolMismatch, PoolTooLarge }
import ./repeated_names { ListedTwice, all_teams, has_distinct_names, listed_twice }
import ./team { UnknownResidence }
import ./winnings { Winnings, total_won }
import ./withholding { Tables }

pub data Tournament {
  name: Text,
  base_prize: Won,
  merchandise: Merchandise = Merchandise { sales: 0, percent: 0 },
  place_amounts: PlaceAmounts = [],
  place_percents: PlacePercents? = none,  // Needed unless the amounts in won use up the pool.
  awards: List<Award> = [],
  withholding: Tables,
  standings: List<Placing>,  // From first place to last.
}

pub Tournament is Json { null_is_none = false }

// Unknown fields are refused, since a misspelled "fine" would otherwise be no fine at all.
pub fn Tournament.from_json(source: [u8]) -> Tournament fails json.Error {
  json.decode_strict<Tournament>(source) catch e { fail json_mistakes.with_residence(e, source) }
}

pub type Settlement {
  pub readonly name: Text,
  pub readonly pool: Pool,
  pub readonly placings: List<PlacingPayout>,
  pub readonly awards: List<AwardPayout> = [],
  pub readonly unawarded: Won,  // For places that no team occupies, and awards that nobody won.
}
  claim @accounted_for() == @pool.total
  claim @pool.place_prizes.sum() + @awards.sum(award => award.amount) == @pool.total
  // allow(slow-guard): only reading a settlement back would test this, and no command does that.
  claim every placing in @placings { has_awards(placing, @awards) }

pub Settlement is Json

pub data WrongPlace { given: Int, expected: Int }

pub WrongPlace is Shown {
  fn text(self) -> Text {
    "the standings have place {@given} where place {@expected} comes next"
  }
}

// All that's paid, withheld or retained.
pub spec fn Settlement.accounted_for(self) -> Int {
  @placings.sum(placing => placing.accounted_for()) + @unawarded
}

// Says that each person's share has all of their parts of the awards, and nobody else's.
pub spec fn has_awards(placing: PlacingPayout, payouts: [AwardPayout]) -> Bool {
  every team in placing.teams {
    every statement in team.statements {
      statement.share.awards == total_won(payouts, team.person(statement))
    }
  }
}

// Says that the placing's teams equally share the prizes for the places that they occupy.
pub spec fn is_payout_of(
  payout: PlacingPayout,
  placing: Placing,
  pool: Pool,
  tables: Tables,
) -> Bool {
  start = min(placing.place - 1, pool.place_prizes.size)
  end = min(placing.place - 1 + placing.teams.size, pool.place_prizes.size)
  placing.place >= 1
    and payout.combined_prize == pool.place_prizes[start..end].sum()
    and payout.is_shared_equally()
    and payout.pays_each_team(placing, tables)
}

// Says that a placing comes straight after the teams ahead of it, and all its people have a table.
pub spec fn is_payable(placing: Placing, ahead: [Placing], tables: Tables) -> Bool {
  placing.place == ahead.sum(other => other.teams.size) + 1
    and placing.teams.all(team => team.members.all(member => tables.has(member.residence)))
}

pub fn Tournament.settle(self) -> Settlement
    fails ListedTwice | PoolTooLarge | PoolMismatch | AwardMistake | WrongPlace | UnknownResidence {
  claim never panics
  claim terminates

  spec set_aside = @awards.map(award => award.amount)

  // Nothing is refused without one of these reasons.
  claim succeeds
    == (Pool(@base_prize, @merchandise, @place_amounts, @place_percents, set_aside) returns _
      and has_distinct_names(all_teams(@standings))
      and awards.are_valid(@awards, @standings)
      and every i, placing in @standings { is_payable(placing, @standings[..i], @withholding) })

  claim if succeeds {
    result.pool == Pool(@base_prize, @merchandise, @place_amounts, @place_percents, set_aside)
  }

  claim if succeeds { result.name == @name }
  claim if succeeds { result.placings.size == @standings.size }
  claim if succeeds {
    every i, payout in result.placings {
      is_payout_of(payout, @standings[i], result.pool, @withholding)
    }
  }

  claim if succeeds {
    awards.pay(@awards, @standings) returns paid and result.awards == paid
  }

  claim if succeeds { result.awards.size == @awards.size }
  claim if succeeds {
    every i, payout in result.awards {
      payout.pays_each_winner(@awards[i], @standings) and payout.is_shared_equally()
    }
  }

  if listed_twice(@standings) is some(mistake) { fail mistake }
  award_amounts = @awards.map(award => award.amount)
  pool = Pool(@base_prize, @merchandise, @place_amounts, @place_percents, award_amounts)
  award_payouts = awards.pay(@awards, @standings)
  winnings = Winnings(award_payouts)
  proof every_winner_is_paid_once(award_payouts, @standings)
  prove pool.place_prizes.sum()
      + @standings.sum(placing => won_in(award_payouts, placing))
      + award_payouts.sum(award => award.unawarded())
    == pool.total

  var placings = List<PlacingPayout>(), teams_ahead: Size = 0
  for i, placing in @standings {
    invariant placings.size == i
    invariant teams_ahead == @standings[..i].sum(other => other.teams.size)
    invariant every j in 0..i { is_payable(@standings[j], @standings[..j], @withholding) }
    invariant every j, payout in placings {
      is_payout_of(payout, @standings[j], pool, @withholding)
    }

    invariant placings.sum(payout => payout.accounted_for()) + pool.prizes_after(teams_ahead).sum()
      == pool.place_prizes.sum() + @standings[..i].sum(done => won_in(award_payouts, done))
    invariant every payout in placings { has_awards(payout, award_payouts) }

    if placing.place != teams_ahead + 1 {
      fail WrongPlace { given: placing.place, expected: teams_ahead + 1 }
    }

    combined_prize = pool.combined_prize(teams_ahead, placing.teams.size)
    won = winnings.totals(placing.teams)

    prove won.sum(own => own.sum()) == won_in(award_payouts, placing)
    prove combined_prize + won.sum(own => own.sum()) <= Int.max_value()
    prove every j, team in placing.teams { won[j].size == team.members.size }
    placings.push(placing.pay(combined_prize, won, @withholding))
    proof totals_reach_shares(placings[i], placing, @withholding, won, award_payouts)
    teams_ahead += placing.teams.size
  }

  unawarded = total_unawarded(pool.prizes_after(teams_ahead), award_payouts)
  Settlement { name: @name, pool, placings, awards: award_payouts, unawarded }
}

fn total_unawarded(empty_places: [Won], payouts: [AwardPayout]) -> Won {
  proved require empty_places.sum() + payouts.sum(award => award.unawarded()) <= Int.max_value()

  empty_places.sum() + payouts.sum(award => award.unawarded())
}
