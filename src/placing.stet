// Shares a prize among the teams that finished level.
import ./money { Won }
import ./team { Team, TeamPayout }
import ./withholding { Tables }

pub type Teams = List<Team> where it.size > 0, "needs at least one team"

// One team, or several that tied. They occupy a place each, starting with `place`.
pub data Placing { place: Int, teams: Teams }

pub data PlacingPayout { place: Int, combined_prize: Won, teams: List<TeamPayout> }

pub spec fn PlacingPayout.accounted_for(self) -> Int { @teams.sum(team => team.accounted_for()) }

// Says that the teams share the whole of the combined prize equally, to within one won, and that
// the odd won go to those listed first.
pub spec fn PlacingPayout.is_shared_equally(self) -> Bool {
  @teams.sum(team => team.prize) == @combined_prize
    and every a in @teams {
      every b in @teams { a.prize - b.prize <= 1 }
    }
    and every i in 1..@teams.size { @teams[i - 1].prize >= @teams[i].prize }
}

// Says that each team's payout comes from its own terms, its part of the prize, its members'
// awards and the tables alone.
pub spec fn PlacingPayout.pays_each_team(self, placing: Placing, tables: Tables) -> Bool {
  @place == placing.place and @teams.size == placing.teams.size and every i, team in placing.teams {
    @teams[i].prize == money.equal_share(@combined_prize, @teams.size, i)
      and @teams[i].is_worked_out_from(team, tables)
  }
}

// `awards` has a list for each team, with each member's total of individual awards.
internal fn Placing.pay(
  self,
  combined_prize: Won,
  awards: [List<Won>],
  tables: Tables,
) -> PlacingPayout {
  proved require awards.size == @teams.size
  proved require every i, team in @teams { awards[i].size == team.members.size }
  proved require combined_prize + awards.sum(own => own.sum()) <= Int.max_value()
  claim succeeds == @teams.all(team => team.members.all(member => tables.has(member.residence)))
  claim if succeeds { result.combined_prize == combined_prize }
  claim if succeeds {
    result.accounted_for() == combined_prize + awards.sum(own => own.sum())
  }

  claim if succeeds { result.is_shared_equally() }
  claim if succeeds { result.pays_each_team(self, tables) }
  claim if succeeds {
    every i, team in result.teams { team.member_awards() == awards[i] }
  }

  spec least = combined_prize / @teams.size
  var teams = List<TeamPayout>()
  for i, team in @teams {
    invariant teams.size == i
    invariant teams.sum(paid => paid.prize) == least * i + min(i, combined_prize % @teams.size)
    invariant teams.sum(paid => paid.accounted_for())
      == teams.sum(paid => paid.prize) + awards[..i].sum(own => own.sum())
    invariant every j, paid in teams { paid.member_awards() == awards[j] }
    invariant every j, paid in teams {
      paid.prize == money.equal_share(combined_prize, @teams.size, j)
    }

    invariant every j, paid in teams { paid.is_worked_out_from(@teams[j], tables) }

    teams.push(team.pay(money.equal_share(combined_prize, @teams.size, i), awards[i], tables))
  }

  PlacingPayout { place: @place, combined_prize, teams }
}
