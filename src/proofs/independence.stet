// Shows that what a person wins depends only on the awards that name them.
part of tournament

import ../people { is_same_person }

proof fn has_one_spelling(standings: [Placing], a: Person, b: Person) {
  require has_distinct_names(all_teams(standings))
  require is_listed(standings, a), is_listed(standings, b)
  claim is_same_person(a, b) == (a == b)

  // Each is in some team, and no two teams or teammates share a name.
  listed_in_a_team(standings, a)
  listed_in_a_team(standings, b)
}

// What's paid under this exact spelling is what the award gives to the person under any.
proof fn spells_right(payout: AwardPayout, award: Award, standings: [Placing], person: Person) {
  require has_distinct_names(all_teams(standings)), is_listed(standings, person)
  require payout.pays_each_winner(award, standings)
  claim every i, winner in award.winners {
    worth_to(payout.winners[i], person)
      == if is_same_person(winner.person(), person) {
        money.equal_share(award.amount, award.winners.size, i)
      } else {
        0
      }
  }

  prove every winner in payout.winners {
    is_same_person(winner.person(), person) == goes_to(winner, person)
  } by {
    has_one_spelling(standings, winner.person(), person)
  }
}

spec fn won_from(payout: AwardPayout, person: Person) -> Int {
  payout.winners.sum(winner => worth_to(winner, person))
}

spec fn pays_awards(payouts: [AwardPayout], event: Tournament) -> Bool {
  has_distinct_names(all_teams(event.standings))
    and payouts.size == event.awards.size
    and every i, payout in payouts { payout.pays_each_winner(event.awards[i], event.standings) }
}

proof fn same_from_award(
  a: Tournament,
  b: Tournament,
  first: [AwardPayout],
  second: [AwardPayout],
  person: Person,
  at: Size,
) {
  require pays_awards(first, a), is_listed(a.standings, person)
  require pays_awards(second, b), is_listed(b.standings, person)
  require at < a.awards.size == b.awards.size, is_bystander(person, a.awards[at], b.awards[at])
  claim won_from(first[at], person) == won_from(second[at], person)

  spells_right(first[at], a.awards[at], a.standings, person)

  // The other standings may spell other people differently, but not this person.
  spells_right(second[at], b.awards[at], b.standings, person)

  // If the award has changed, the person gets none of it in either tournament.
  if a.awards[at] != b.awards[at] {
    prove every winner in first[at].winners { worth_to(winner, person) == 0 }
    prove every winner in second[at].winners { worth_to(winner, person) == 0 }
  }
}

proof fn same_total(first: [AwardPayout], second: [AwardPayout], person: Person) {
  require first.size == second.size
  require every i, one in first { won_from(one, person) == won_from(second[i], person) }
  claim total_won(first, person) == total_won(second, person)

  if first.size > 0 {
    same_total(first[..first.size - 1], second[..first.size - 1], person)
  }
}

// A person's total is the same in two tournaments, if they won none of the awards that differ.
proof fn wins_the_same(
  a: Tournament,
  b: Tournament,
  first: [AwardPayout],
  second: [AwardPayout],
  person: Person,
) {
  require pays_awards(first, a), is_listed(a.standings, person)
  require pays_awards(second, b), is_listed(b.standings, person)
  require a.awards.size == b.awards.size
  require every i, award in a.awards { is_bystander(person, award, b.awards[i]) }

  claim total_won(first, person) == total_won(second, person)

  prove every i, one in first { won_from(one, person) == won_from(second[i], person) } by {
    same_from_award(a, b, first, second, person, i)
  }

  same_total(first, second, person)
}
