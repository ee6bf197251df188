// Finds a team that's listed twice in the standings, or a person who's listed twice in a team.
import ./names
import ./placing { Placing }
import ./roster { Member }
import ./team { Team }

pub type ListedTwice = team(Text) | member(team: Text, name: Text)

pub ListedTwice is Shown {
  fn text(self) -> Text {
    match self {
      :team(name) => "{name} is listed twice in the standings"
      :member(team, name) => "{name} is listed twice in {team}"
    }
  }
}

pub spec fn all_teams(standings: [Placing]) -> [Team] {
  standings.flat_map(placing => placing.teams)
}

// Says that no team is listed twice in the standings, and nobody twice in one team.
pub spec fn has_distinct_names(teams: [Team]) -> Bool {
  teams.all_distinct(team => names.key(team.name))
    and every team in teams { team.members.all_distinct(member => names.key(member.name)) }
}

// A row that was pasted twice would be paid twice, out of other people's money.
internal fn listed_twice(standings: [Placing]) -> ListedTwice? {
  claim (result is none) == has_distinct_names(all_teams(standings))

  // Their names all fitted in one Set, so counting the teams can't overflow.
  claim if result is none { standings.sum(placing => placing.teams.size) <= 1 << 48 }

  var team_names = Set<Text>()
  for at, placing in standings {
    invariant team_names.keys() == all_teams(standings[..at]).map(team => names.key(team.name))
    invariant has_distinct_names(all_teams(standings[..at]))
    invariant team_names.size == standings[..at].sum(done => done.teams.size)

    spec ahead = all_teams(standings[..at])
    prove all_teams(standings) == ahead + placing.teams + all_teams(standings[at + 1..])
    prove all_teams(standings[..at + 1]) == ahead + placing.teams
    for seat, team in placing.teams {
      invariant team_names.keys()
        == (ahead + placing.teams[..seat]).map(seen => names.key(seen.name))
      invariant has_distinct_names(ahead + placing.teams[..seat])

      prove all_teams(standings)[ahead.size + seat] == team
      if not team_names.add(names.key(team.name)) { return :team(team.name) }
      if repeated_member(team.members) is some(name) { return :member(team.name, name) }
    }
  }

  none
}

fn repeated_member(members: [Member]) -> Text? {
  claim (result is none) == members.all_distinct(member => names.key(member.name))

  var member_names = Set<Text>()
  for i, member in members {
    invariant member_names.keys() == members[..i].map(seen => names.key(seen.name))

    if not member_names.add(names.key(member.name)) { return member.name }
  }

  none
}
