// Looks up what each person won, without searching every award for them.
import ./awards { AwardPayout, Winner }
import ./money { Won }
import ./team { Team }

// One person's part of an award.
pub data Part { award: Text, amount: Won }

// Names are spelled as in the standings.
pub type Winnings { by_winner: Map<Winner, List<Part>> }

// A person's part of each award that they won, in the awards' order.
pub spec fn parts_won(awards: [AwardPayout], team: Str, name: Str) -> [Part] {
  awards.flat_map(award => {
    award.winners
      .filter(winner => winner.team == team and winner.name == name)
      .map(winner => Part { award: award.name, amount: winner.amount })
  })
}

pub spec fn total_won(awards: [AwardPayout], team: Str, name: Str) -> Int {
  parts_won(awards, team, name).sum(part => part.amount)
}

pub fn Winnings.new(awards: [AwardPayout]) -> Winnings {
  claim every person: Winner {
    result.parts(person.team, person.name) == parts_won(awards, person.team, person.name)
  }

  var by_winner = Map<Winner, List<Part>>()
  for award in awards {
    for winner in award.winners {
      edit parts = by_winner.get_or_insert(Winner { team: winner.team, name: winner.name }, [])
      parts.push(Part { award: award.name, amount: winner.amount })
    }
  }

  Winnings { by_winner }
}

pub fn Winnings.parts(self, team: Str, name: Str) -> [Part] {
  @by_winner.get(Winner { team, name }) else []
}

// Each member's total, in the roster's order.
pub fn Winnings.totals_in(self, team: Team) -> List<Won> {
  team.members.map(member => Won(@parts(team.name, member.name).sum(part => part.amount)))
}
