// Shows that what a person wins depends only on the awards that name them.
part of tournament

proof fn has_one_spelling(standings: [Placing], part: WinnerPayout, team: Text, name: Text) {
  require has_distinct_names(all_teams(standings))
  require is_listed(standings, part.team, part.name), is_listed(standings, team, name)
  claim (names.key(part.team) == names.key(team) and names.key(part.name) == names.key(name))
    == (part.team == team and part.name == name)

  listed_in_a_team(standings, part)
  listed_in_a_team(standings, WinnerPayout { team, name, amount: 0 })
}

// Says that the parts in this person's name are those that the award gives to them.
spec fn is_spelled_right(payout: AwardPayout, award: Award, team: Text, name: Text) -> Bool {
  payout.winners.size == award.winners.size and every i, winner in award.winners {
    is_theirs =
      names.key(winner.team) == names.key(team) and names.key(winner.name) == names.key(name)
    worth_to(payout.winners[i], team, name)
      == if is_theirs { money.equal_share(award.amount, award.winners.size, i) } else { 0 }
  }
}

proof fn spells_right(
  payout: AwardPayout,
  award: Award,
  standings: [Placing],
  team: Text,
  name: Text,
) {
  require has_distinct_names(all_teams(standings)), is_listed(standings, team, name)
  require payout.pays_each_winner(award, standings)
  claim is_spelled_right(payout, award, team, name)

  prove every part in payout.winners {
    (names.key(part.team) == names.key(team) and names.key(part.name) == names.key(name))
      == (part.team == team and part.name == name)
  } by {
    has_one_spelling(standings, part, team, name)
  }
}

spec fn won_from(payout: AwardPayout, team: Text, name: Text) -> Int {
  payout.winners.sum(part => worth_to(part, team, name))
}

proof fn same_from_award(
  one: AwardPayout,
  other: AwardPayout,
  a: Award,
  b: Award,
  team: Text,
  name: Text,
) {
  require is_spelled_right(one, a, team, name), is_spelled_right(other, b, team, name)
  require a == b or not (a.is_won_by(team, name) or b.is_won_by(team, name))
  claim won_from(one, team, name) == won_from(other, team, name)
}

proof fn same_total(first: [AwardPayout], second: [AwardPayout], team: Text, name: Text) {
  require first.size == second.size
  require every i, one in first { won_from(one, team, name) == won_from(second[i], team, name) }
  claim total_won(first, team, name) == total_won(second, team, name)

  if first.size > 0 {
    same_total(first[..first.size - 1], second[..first.size - 1], team, name)
  }
}

spec fn pays_awards(payouts: [AwardPayout], event: Tournament) -> Bool {
  has_distinct_names(all_teams(event.standings))
    and payouts.size == event.awards.size
    and every i, payout in payouts { payout.pays_each_winner(event.awards[i], event.standings) }
}

// A person's total is the same in two tournaments, if they won none of the awards that differ.
proof fn wins_the_same(
  a: Tournament,
  b: Tournament,
  first: [AwardPayout],
  second: [AwardPayout],
  team: Text,
  name: Text,
) {
  require pays_awards(first, a), is_listed(a.standings, team, name)
  require pays_awards(second, b), is_listed(b.standings, team, name)
  require a.awards.size == b.awards.size
  require every i, award in a.awards {
    award == b.awards[i] or not (award.is_won_by(team, name) or b.awards[i].is_won_by(team, name))
  }

  claim total_won(first, team, name) == total_won(second, team, name)

  prove every i, one in first { won_from(one, team, name) == won_from(second[i], team, name) } by {
    spells_right(one, a.awards[i], a.standings, team, name)

    // The other standings may spell other people differently, but not this person.
    spells_right(second[i], b.awards[i], b.standings, team, name)
    same_from_award(one, second[i], a.awards[i], b.awards[i], team, name)
  }

  same_total(first, second, team, name)
}
