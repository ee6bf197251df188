// Looks up what each person won, without searching every award for them.
import ./awards { AwardPayout, Winner, WinnerPayout }
import ./money { Won }
import ./team { Team }

// One person's part of an award.
pub data Part { award: Text, amount: Won }

// Names are spelled as in the standings.
pub type Winnings {
  pub readonly awards: ProofOnly<List<AwardPayout>>,
  by_winner: Map<Winner, List<Part>>,
}
  claim every person: Winner {
    (@by_winner.get(person) else []) == parts_won(@awards, person.team, person.name)
  }

// A person's part of each award that they won, in the awards' order.
pub spec fn parts_won(awards: [AwardPayout], team: Str, name: Str) -> [Part] {
  awards.flat_map(award => parts_among(award.winners, award.name, team, name))
}

pub spec fn parts_among(winners: [WinnerPayout], award: Text, team: Str, name: Str) -> [Part] {
  winners
    .filter(winner => winner.team == team and winner.name == name)
    .map(winner => Part { award, amount: winner.amount })
}

pub spec fn total_won(awards: [AwardPayout], team: Str, name: Str) -> Int {
  opaque

  claim result >= 0

  awards.sum(award => {
    award.winners.sum(winner => if winner.team == team and winner.name == name {
      winner.amount
    } else {
      0
    })
  })
}

pub spec fn won_by_members(awards: [AwardPayout], team: Team) -> Int {
  claim result >= 0

  team.members.sum(member => total_won(awards, team.name, member.name))
}

pub spec fn are_totals_of(totals: [Won], awards: [AwardPayout], team: Team) -> Bool {
  totals.size == team.members.size
    and every i, total in totals { total == total_won(awards, team.name, team.members[i].name) }
}

pub fn Winnings.new(awards: [AwardPayout]) -> Winnings {
  claim result.awards == awards

  var by_winner = Map<Winner, List<Part>>()
  for at, award in awards {
    invariant every person: Winner {
      (by_winner.get(person) else []) == parts_won(awards[..at], person.team, person.name)
    }

    spec before = by_winner
    for i, winner in award.winners {
      invariant every person: Winner {
        (by_winner.get(person) else [])
          == (before.get(person) else [])
            + parts_among(award.winners[..i], award.name, person.team, person.name)
      }

      edit parts = by_winner.get_or_insert(Winner { team: winner.team, name: winner.name }, [])
      parts.push(Part { award: award.name, amount: winner.amount })
    }
  }

  Winnings { awards: proof_only(awards), by_winner }
}

pub fn Winnings.parts(self, team: Str, name: Str) -> [Part] {
  claim result == parts_won(@awards, team, name)
  claim result.sum(part => part.amount) == total_won(@awards, team, name)

  proof parts_add_up(@awards, team, name)
  @by_winner.get(Winner { team, name }) else []
}

// A list for each team, with each member's total.
pub fn Winnings.totals(self, teams: [Team]) -> List<List<Won>> {
  proved require teams.sum(team => won_by_members(@awards, team)) <= Int.max_value()
  claim result.size == teams.size
  claim result.sum(own => own.sum()) == teams.sum(team => won_by_members(@awards, team))
  claim every i, own in result { are_totals_of(own, @awards, teams[i]) }

  teams.map(team => @totals_in(team))
}

fn Winnings.totals_in(self, team: Team) -> List<Won> {
  proved require won_by_members(@awards, team) <= Int.max_value()
  claim result.sum() == won_by_members(@awards, team)
  claim are_totals_of(result, @awards, team)

  prove every member in team.members {
    total_won(@awards, team.name, member.name) <= Int.max_value()
  }

  team.members.map(member => {
    parts = @parts(team.name, member.name)

    // Without this step, the prover doesn't reliably find that the sum can't overflow.
    prove parts.sum(part => part.amount) <= Int.max_value()
    Won(parts.sum(part => part.amount))
  })
}

proof fn parts_add_up(awards: [AwardPayout], team: Str, name: Str) {
  claim parts_won(awards, team, name).sum(part => part.amount) == total_won(awards, team, name)

  if awards.last() is some(last) { parts_add_up(awards[..awards.size - 1], team, name) }
}
