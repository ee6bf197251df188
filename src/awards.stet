// Finds each award's winners in the standings, and shares the award among them.
import ./money { Won }
import ./names { Name }
import ./people { Identity, Person, identify, is_same_person }
import ./placing { Placing }
import ./team { Team }

// A member of a team in the standings.
pub data Winner { team: Text, name: Text }

pub data Award { name: Name, amount: Won, winners: List<Winner> }

// What one winner gets of an award, before tax. The names are spelled as in the standings.
pub data WinnerPayout { team: Text, name: Text, amount: Won }

pub data AwardPayout { name: Text, amount: Won, winners: List<WinnerPayout> }

// The arena retains an award that nobody won.
internal fn AwardPayout.unawarded(self) -> Won {
  if @winners.is_empty() { @amount } else { 0 }
}

pub type AwardMistake =
  | repeated_award(Text)
  | unknown_winner(award: Text, winner: Winner)
  | repeated_winner(award: Text, winner: Winner)

pub AwardMistake is Shown {
  fn text(self) -> Text {
    match self {
      :repeated_award(award) => "{award} is listed twice in the awards"
      :unknown_winner(award, winner) =>
        "there's nobody named {winner.name} in a team named {winner.team} to win the award {award}"
      :repeated_winner(award, winner) =>
        "{winner.name} of {winner.team} is listed twice in the award {award}"
    }
  }
}

internal spec fn Winner.person(self) -> Person { Person { team: @team, name: @name } }

internal spec fn WinnerPayout.person(self) -> Person { Person { team: @team, name: @name } }

// Says that the standings have this person, however the names are typed.
pub spec fn Winner.is_found_in(self, standings: [Placing]) -> Bool {
  any placing in standings {
    any team in placing.teams {
      any member in team.members { is_same_person(team.person(member), @person()) }
    }
  }
}

// Says that the standings have this person, with exactly this spelling.
pub spec fn is_listed(standings: [Placing], person: Person) -> Bool {
  any placing in standings {
    any team in placing.teams {
      any member in team.members { team.person(member) == person }
    }
  }
}

pub spec fn Award.has_valid_winners(self, standings: [Placing]) -> Bool {
  @winners.all_distinct(winner => winner.person().identity())
    and every winner in @winners { winner.is_found_in(standings) }
}

pub spec fn Award.is_won_by(self, team: Str, name: Str) -> Bool {
  any winner in @winners { is_same_person(winner.person(), Person { team, name }) }
}

pub spec fn are_valid(awards: [Award], standings: [Placing]) -> Bool {
  awards.all_distinct(award => names.key(award.name))
    and every award in awards { award.has_valid_winners(standings) }
}

pub spec fn WinnerPayout.is_paid_to(self, winner: Winner, standings: [Placing]) -> Bool {
  is_same_person(@person(), winner.person()) and is_listed(standings, @person())
}

// Says that the payout goes to the award's own winners, in their order.
pub spec fn AwardPayout.pays_each_winner(self, award: Award, standings: [Placing]) -> Bool {
  @name == award.name
    and @amount == award.amount
    and @winners.size == award.winners.size
    and every i, paid in @winners {
      paid.is_paid_to(award.winners[i], standings)
        and paid.amount == money.equal_share(award.amount, award.winners.size, i)
    }
}

// Says that any winners get all of the award, equally to within one won, and that the odd won go to
// those listed first.
pub spec fn AwardPayout.is_shared_equally(self) -> Bool {
  (@winners.is_empty() or @winners.sum(winner => winner.amount) == @amount)
    and every a in @winners {
      every b in @winners { a.amount - b.amount <= 1 }
    }
    and every i in 1..@winners.size { @winners[i - 1].amount >= @winners[i].amount }
}

internal fn pay(awards: [Award], standings: [Placing]) -> List<AwardPayout> {
  claim succeeds == are_valid(awards, standings)
  claim if succeeds { result.size == awards.size }
  claim if succeeds {
    every i, payout in result {
      payout.pays_each_winner(awards[i], standings) and payout.is_shared_equally()
    }
  }

  claim if succeeds {
    result.sum(award => award.winners.sum(winner => winner.amount))
        + result.sum(award => award.unawarded())
      == awards.sum(award => award.amount)
  }

  // Comparing names is slow, so a tournament without awards shouldn't pay for a directory.
  if awards.is_empty() { return [] }
  directory = directory_of(standings)

  var award_names = Set<Text>(), payouts = List<AwardPayout>()
  for i, award in awards {
    invariant award_names.keys() == awards[..i].map(seen => names.key(seen.name))
    invariant payouts.size == i
    invariant every j in 0..i { awards[j].has_valid_winners(standings) }
    invariant every j, payout in payouts {
      payout.pays_each_winner(awards[j], standings) and payout.is_shared_equally()
    }

    if not award_names.add(names.key(award.name)) { fail AwardMistake.repeated_award(award.name) }
    payouts.push(award.pay(directory, proof_only(standings)))
  }

  payouts
}

fn Award.pay(self, directory: Directory, standings: ProofOnly<[Placing]>) -> AwardPayout {
  proved require is_directory_of(directory, standings)
  claim succeeds == @has_valid_winners(standings)
  claim if succeeds { result.pays_each_winner(self, standings) }
  claim if succeeds { result.is_shared_equally() }

  var identities = Set<Identity>(), winners = List<WinnerPayout>()
  for i, winner in @winners {
    invariant identities.keys() == @winners[..i].map(seen => seen.person().identity())
    invariant winners.size == i
    invariant every j, paid in winners { paid.is_paid_to(@winners[j], standings) }
    invariant every j, paid in winners {
      paid.amount == money.equal_share(@amount, @winners.size, j)
    }

    invariant i == 0
      or winners.sum(paid => paid.amount)
        == @amount / @winners.size * i + min(i, @amount % @winners.size)

    identity = identify(winner.team, winner.name)
    person = directory.get(identity) else fail AwardMistake.unknown_winner(@name, winner)
    if not identities.add(identity) { fail AwardMistake.repeated_winner(@name, winner) }
    amount = money.equal_share(@amount, @winners.size, i)
    winners.push(WinnerPayout { team: person.team, name: person.name, amount })
  }

  AwardPayout { name: @name, amount: @amount, winners }
}

// Everyone as they're spelled in the standings.
type Directory = Map<Identity, Person>

spec fn has_no_stranger(directory: Directory, standings: [Placing]) -> Bool {
  every identity, person in directory {
    identity == person.identity() and is_listed(standings, person)
  }
}

spec fn has_team(directory: Directory, team: Team) -> Bool {
  every member in team.members { directory.has(team.person(member).identity()) }
}

spec fn is_directory_of(directory: Directory, standings: [Placing]) -> Bool {
  has_no_stranger(directory, standings)
    and standings.all(placing => placing.teams.all(team => has_team(directory, team)))
}

fn directory_of(standings: [Placing]) -> Directory {
  claim is_directory_of(result, standings)

  var directory: Directory = Map()
  for at, placing in standings {
    for seat, team in placing.teams {
      invariant every i in 0..at {
        every done in standings[i].teams { has_team(directory, done) }
      }

      invariant every i in 0..seat { has_team(directory, placing.teams[i]) }

      spec before = directory
      for row, member in team.members {
        invariant has_no_stranger(directory, standings)
        invariant every identity, _ in before { directory.has(identity) }
        invariant every i in 0..row { directory.has(team.person(team.members[i]).identity()) }

        directory[identify(team.name, member.name)] = Person { team: team.name, name: member.name }
      }
    }
  }

  directory
}
