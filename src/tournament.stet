// The library's entry point: `settle` takes a tournament from its pool to everyone's payment.
part proofs/tournament

import json { Json }
import ./awards { Award, AwardMistake, AwardPayout }
import ./json_mistakes
import ./money { Won }
import ./names
import ./placing { Placing, PlacingPayout }
import ./prizes { Merchandise, PlaceAmounts, PlacePercents, Pool, PoolMismatch, PoolTooLarge }
import ./repeated_names { ListedTwice, all_teams, has_distinct_names, listed_twice }
import ./roster { Member }
import ./team { Team, UnknownResidence, same_terms_pay_the_same }
import ./winnings { Winnings, total_won, won_by_members }
import ./withholding { Tables, differ_only_in_fees }

pub data Tournament {
  name: Text,
  base_prize: Won,
  merchandise: Merchandise = Merchandise { sales: 0, percent: 0 },
  place_amounts: PlaceAmounts = [],
  place_percents: PlacePercents? = none,  // Needed unless the amounts in won use up the pool.
  awards: List<Award> = [],
  withholding: Tables,
  standings: List<Placing>,  // From first place to last.
}

pub Tournament is Json { null_is_none = false }

// Unknown fields are refused, since a misspelled "fine" would otherwise be no fine at all.
pub fn Tournament.from_json(source: [u8]) -> Tournament fails json.Error {
  json.decode_strict<Tournament>(source) catch e { fail json_mistakes.with_residence(e, source) }
}

pub type Settlement {
  pub readonly name: Text,
  pub readonly pool: Pool,
  pub readonly placings: List<PlacingPayout>,
  pub readonly awards: List<AwardPayout> = [],
  pub readonly unawarded: Won,  // For places that no team occupies, and awards that nobody won.
}
  claim @accounted_for() == @pool.total
  claim @pool.place_prizes.sum() + @awards.sum(award => award.amount) == @pool.total
  // allow(slow-guard): only reading a settlement back would test this, and no command does that.
  claim every placing in @placings { has_awards(placing, @awards) }

pub Settlement is Json

pub data WrongPlace { given: Int, expected: Int }

pub WrongPlace is Shown {
  fn text(self) -> Text {
    "the standings have place {@given} where place {@expected} comes next"
  }
}

// All that's paid, withheld or retained.
pub spec fn Settlement.accounted_for(self) -> Int {
  @placings.sum(placing => placing.accounted_for()) + @unawarded
}

// Says that each person's share has all of their parts of the awards, and nobody else's.
pub spec fn has_awards(placing: PlacingPayout, payouts: [AwardPayout]) -> Bool {
  every team in placing.teams {
    every statement in team.statements {
      statement.share.awards == total_won(payouts, team.name, statement.member.name)
    }
  }
}

// Says that the placing's teams equally share the prizes for the places that they occupy.
pub spec fn is_payout_of(
  payout: PlacingPayout,
  placing: Placing,
  pool: Pool,
  tables: Tables,
) -> Bool {
  start = min(placing.place - 1, pool.place_prizes.size)
  end = min(placing.place - 1 + placing.teams.size, pool.place_prizes.size)
  placing.place >= 1
    and payout.combined_prize == pool.place_prizes[start..end].sum()
    and payout.is_shared_equally()
    and payout.pays_each_team(placing, tables)
}

// Says that a placing comes straight after the teams ahead of it, and all its people have a table.
pub spec fn is_payable(placing: Placing, ahead: [Placing], tables: Tables) -> Bool {
  placing.place == ahead.sum(other => other.teams.size) + 1
    and placing.teams.all(team => team.members.all(member => tables.has(member.residence)))
}

pub fn Tournament.settle(self) -> Settlement
    fails ListedTwice | PoolTooLarge | PoolMismatch | AwardMistake | WrongPlace | UnknownResidence {
  claim never panics
  claim terminates

  spec set_aside = @awards.map(award => award.amount)

  // Nothing is refused without one of these reasons.
  claim succeeds
    == (Pool(@base_prize, @merchandise, @place_amounts, @place_percents, set_aside) returns _
      and has_distinct_names(all_teams(@standings))
      and awards.are_valid(@awards, @standings)
      and every i, placing in @standings { is_payable(placing, @standings[..i], @withholding) })

  claim if succeeds {
    result.pool == Pool(@base_prize, @merchandise, @place_amounts, @place_percents, set_aside)
  }

  claim if succeeds { result.name == @name }
  claim if succeeds { result.placings.size == @standings.size }
  claim if succeeds {
    every i, payout in result.placings {
      is_payout_of(payout, @standings[i], result.pool, @withholding)
    }
  }

  claim if succeeds {
    awards.pay(@awards, @standings) returns paid and result.awards == paid
  }

  claim if succeeds { result.awards.size == @awards.size }
  claim if succeeds {
    every i, payout in result.awards {
      payout.pays_each_winner(@awards[i], @standings) and payout.is_shared_equally()
    }
  }

  if listed_twice(@standings) is some(mistake) { fail mistake }
  award_amounts = @awards.map(award => award.amount)
  pool = Pool(@base_prize, @merchandise, @place_amounts, @place_percents, award_amounts)
  award_payouts = awards.pay(@awards, @standings)
  winnings = Winnings(award_payouts)
  proof every_part_is_paid_once(award_payouts, @standings)
  prove pool.place_prizes.sum()
      + @standings.sum(placing => won_in(award_payouts, placing))
      + award_payouts.sum(award => award.unawarded())
    == pool.total

  var placings = List<PlacingPayout>(), teams_ahead: Size = 0
  for i, placing in @standings {
    invariant placings.size == i
    invariant teams_ahead == @standings[..i].sum(other => other.teams.size)
    invariant every j in 0..i { is_payable(@standings[j], @standings[..j], @withholding) }
    invariant every j, payout in placings {
      is_payout_of(payout, @standings[j], pool, @withholding)
    }

    invariant placings.sum(payout => payout.accounted_for()) + pool.prizes_after(teams_ahead).sum()
      == pool.place_prizes.sum() + @standings[..i].sum(done => won_in(award_payouts, done))
    invariant every payout in placings { has_awards(payout, award_payouts) }

    if placing.place != teams_ahead + 1 {
      fail WrongPlace { given: placing.place, expected: teams_ahead + 1 }
    }

    combined_prize = pool.combined_prize(teams_ahead, placing.teams.size)
    won = winnings.totals(placing.teams)

    prove won.sum(own => own.sum()) == won_in(award_payouts, placing)
    prove combined_prize + won.sum(own => own.sum()) <= Int.max_value()
    prove every j, team in placing.teams { won[j].size == team.members.size }
    placings.push(placing.pay(combined_prize, won, @withholding))
    proof totals_reach_shares(placings[i], placing, @withholding, won, award_payouts)
    teams_ahead += placing.teams.size
  }

  unawarded = total_unawarded(pool.prizes_after(teams_ahead), award_payouts)
  Settlement { name: @name, pool, placings, awards: award_payouts, unawarded }
}

fn total_unawarded(empty_places: [Won], payouts: [AwardPayout]) -> Won {
  proved require empty_places.sum() + payouts.sum(award => award.unawarded()) <= Int.max_value()

  empty_places.sum() + payouts.sum(award => award.unawarded())
}

// One team's fine or contract never changes what another team receives. The two tournaments have
// the same pool, awards and tables, and one team has the same terms and the same seat in the same
// tie. Everything else about the other teams may differ.
pub proof fn other_teams_change_nothing(a: Tournament, b: Tournament, at: Size, seat: Size) {
  require a.base_prize == b.base_prize, a.merchandise == b.merchandise
  require a.place_amounts == b.place_amounts, a.place_percents == b.place_percents
  require a.awards == b.awards, identical(a.withholding, b.withholding)
  require at < a.standings.size, at < b.standings.size
  require a.standings[at].place == b.standings[at].place
  require seat < a.standings[at].teams.size == b.standings[at].teams.size
  require a.standings[at].teams[seat] == b.standings[at].teams[seat]

  claim if a.settle() returns first and b.settle() returns second {
    first.placings[at].teams[seat] == second.placings[at].teams[seat]
  }

  if a.settle() returns first and b.settle() returns second {
    team = a.standings[at].teams[seat]
    (one, other) = (first.placings[at].teams[seat], second.placings[at].teams[seat])
    prove one.is_worked_out_from(team, a.withholding)
    prove other.is_worked_out_from(team, a.withholding)
    prove has_awards(first.placings[at], first.awards)
    prove has_awards(second.placings[at], second.awards)
    prove every i, member in team.members {
      one.statements[i].member == member and other.statements[i].member == member
    }

    prove every i, member in team.members {
      one.statements[i].share.awards == other.statements[i].share.awards
    } by {
      wins_the_same(a, b, first.awards, second.awards, team.name, member.name)
    }

    same_terms_pay_the_same(one, other, team, a.withholding)
  }
}

// Who wins an award never changes what any other person or any organization receives. The two
// tournaments differ only in their awards, whose amounts are the same.
pub proof fn other_winners_change_nothing(
  a: Tournament,
  b: Tournament,
  at: Size,
  seat: Size,
  row: Size,
) {
  require identical(b, Tournament { ..a, awards: b.awards })
  require a.awards.map(award => award.amount) == b.awards.map(award => award.amount)
  require at < a.standings.size, seat < a.standings[at].teams.size
  require row < a.standings[at].teams[seat].members.size

  spec team = a.standings[at].teams[seat]
  spec name = team.members[row].name
  spec is_bystander = every i, award in a.awards {
    award == b.awards[i]
      or not (award.is_won_by(team.name, name) or b.awards[i].is_won_by(team.name, name))
  }

  claim if a.settle() returns first and b.settle() returns second {
    (one, other) = (first.placings[at].teams[seat], second.placings[at].teams[seat])
    one.organization_cut == other.organization_cut
      and if is_bystander { one.statements[row] == other.statements[row] }
  }

  if a.settle() returns first and b.settle() returns second {
    prove first.pool == second.pool
    prove first.placings[at].teams[seat].prize == second.placings[at].teams[seat].prize
    prove first.placings[at].teams[seat].is_worked_out_from(team, a.withholding)
    prove second.placings[at].teams[seat].is_worked_out_from(team, a.withholding)
    prove has_awards(first.placings[at], first.awards)
    prove has_awards(second.placings[at], second.awards)
    if is_bystander {
      wins_the_same(a, b, first.awards, second.awards, team.name, name)
      prove first.placings[at].teams[seat].statements[row].share.awards
        == second.placings[at].teams[seat].statements[row].share.awards
    }
  }
}

// No fee is so large that it has a tournament refused, which would leave everyone unpaid.
pub proof fn fees_refuse_nothing(a: Tournament, b: Tournament) {
  require identical(b, Tournament { ..a, withholding: b.withholding })
  require differ_only_in_fees(a.withholding, b.withholding)

  claim if a.settle() returns _ { not (b.settle() fails _) }

  prove every residence: Text { a.withholding.has(residence) == b.withholding.has(residence) }
  prove every i, placing in a.standings {
    is_payable(placing, a.standings[..i], a.withholding)
      == is_payable(placing, a.standings[..i], b.withholding)
  }
}

// A fee changes nobody's share before tax, nobody's tax, no organization's cut, and nothing on the
// statement of someone with another residence. The two tournaments differ only in their fees.
pub proof fn fees_change_only_payments(
  a: Tournament,
  b: Tournament,
  at: Size,
  seat: Size,
  row: Size,
) {
  require identical(b, Tournament { ..a, withholding: b.withholding })
  require differ_only_in_fees(a.withholding, b.withholding)
  require at < a.standings.size, seat < a.standings[at].teams.size
  require row < a.standings[at].teams[seat].members.size

  spec team = a.standings[at].teams[seat]
  spec residence = team.members[row].residence
  spec has_same_fee = a.withholding.get(residence) == b.withholding.get(residence)

  claim if a.settle() returns first and b.settle() returns second {
    (one, other) = (first.placings[at].teams[seat], second.placings[at].teams[seat])
    first.awards == second.awards
      and one.prize == other.prize
      and one.fine_collected == other.fine_collected
      and one.organization_cut == other.organization_cut
      and one.roster_total == other.roster_total
      and one.statements[row].share == other.statements[row].share
      and one.statements[row].tax == other.statements[row].tax
      and if has_same_fee { one.statements[row] == other.statements[row] }
  }

  if a.settle() returns first and b.settle() returns second {
    prove first.pool == second.pool
    prove first.awards == second.awards
    prove first.placings[at].teams[seat].prize == second.placings[at].teams[seat].prize
    prove first.placings[at].teams[seat].is_worked_out_from(team, a.withholding)
    prove second.placings[at].teams[seat].is_worked_out_from(team, b.withholding)
    prove has_awards(first.placings[at], first.awards)
    prove has_awards(second.placings[at], second.awards)
    prove first.placings[at].teams[seat].statements[row].share
      == second.placings[at].teams[seat].statements[row].share
  }
}
