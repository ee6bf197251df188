// Looks up what each person won, without searching every award for them.
import ./awards { AwardPayout, WinnerPayout }
import ./money { Won }
import ./people { Person }
import ./team { Team }

// What a person won of one award, which is one line of their statement.
pub data Part { award: Text, amount: Won }

// Names are spelled as in the standings.
pub type Winnings {
  pub readonly awards: ProofOnly<List<AwardPayout>>,
  by_person: Map<Person, List<Part>>,
}
  claim every person: Person {
    (@by_person.get(person) else []) == parts_won(@awards, person)
  }

// Reading a settlement back runs this for each winner with each member, so it copies no name.
pub spec fn goes_to(winner: WinnerPayout, person: Person) -> Bool {
  winner.team == person.team and winner.name == person.name
}

// A person's part of each award that they won, in the awards' order.
pub spec fn parts_won(awards: [AwardPayout], person: Person) -> [Part] {
  awards.flat_map(award => parts_among(award.winners, award.name, person))
}

pub spec fn parts_among(winners: [WinnerPayout], award: Text, person: Person) -> [Part] {
  winners
    .filter(winner => goes_to(winner, person))
    .map(winner => Part { award, amount: winner.amount })
}

pub spec fn total_won(awards: [AwardPayout], person: Person) -> Int {
  opaque

  claim result >= 0

  awards.sum(award => {
    award.winners.sum(winner => if goes_to(winner, person) { winner.amount } else { 0 })
  })
}

pub spec fn won_by_members(awards: [AwardPayout], team: Team) -> Int {
  claim result >= 0

  team.members.sum(member => total_won(awards, team.person(member)))
}

pub spec fn are_totals_of(totals: [Won], awards: [AwardPayout], team: Team) -> Bool {
  totals.size == team.members.size
    and every i, total in totals { total == total_won(awards, team.person(team.members[i])) }
}

pub fn Winnings.new(awards: [AwardPayout]) -> Winnings {
  claim result.awards == awards

  var by_person = Map<Person, List<Part>>()
  for at, award in awards {
    invariant every person: Person {
      (by_person.get(person) else []) == parts_won(awards[..at], person)
    }

    spec before = by_person
    for i, winner in award.winners {
      invariant every person: Person {
        (by_person.get(person) else [])
          == (before.get(person) else []) + parts_among(award.winners[..i], award.name, person)
      }

      edit parts = by_person.get_or_insert(Person { team: winner.team, name: winner.name }, [])
      parts.push(Part { award: award.name, amount: winner.amount })
    }
  }

  Winnings { awards: proof_only(awards), by_person }
}

pub fn Winnings.parts(self, person: Person) -> [Part] {
  claim result == parts_won(@awards, person)
  claim result.sum(part => part.amount) == total_won(@awards, person)

  proof parts_add_up(@awards, person)
  @by_person.get(person) else []
}

// A list for each team, with each member's total.
pub fn Winnings.totals(self, teams: [Team]) -> List<List<Won>> {
  proved require teams.sum(team => won_by_members(@awards, team)) <= Int.max_value()
  claim result.size == teams.size
  claim result.sum(own => own.sum()) == teams.sum(team => won_by_members(@awards, team))
  claim every i, own in result { are_totals_of(own, @awards, teams[i]) }

  teams.map(team => @totals_in(team))
}

fn Winnings.totals_in(self, team: Team) -> List<Won> {
  proved require won_by_members(@awards, team) <= Int.max_value()
  claim result.sum() == won_by_members(@awards, team)
  claim are_totals_of(result, @awards, team)

  prove every member in team.members { total_won(@awards, team.person(member)) <= Int.max_value() }

  team.members.map(member => {
    parts = @parts(Person { team: team.name, name: member.name })

    // Without this step, the prover doesn't reliably find that the sum can't overflow.
    prove parts.sum(part => part.amount) <= Int.max_value()
    Won(parts.sum(part => part.amount))
  })
}

proof fn parts_add_up(awards: [AwardPayout], person: Person) {
  claim parts_won(awards, person).sum(part => part.amount) == total_won(awards, person)

  if awards.last() is some(last) { parts_add_up(awards[..awards.size - 1], person) }
}
