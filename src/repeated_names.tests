import ./samples { final_of, final_won_by, player, players, team_of }

test "a team that's listed twice is refused, however it's typed" {
  var event = final_of([(1, 1), (2, 1)])
  event.standings[0].teams[0].name = "Tigers"
  event.standings[1].teams[0].name = "TIGERS "
  expect event.settle() fails ListedTwice.team("TIGERS ")
}

test "a member who's listed twice is refused, however the name is typed" {
  wide_space = "\u{3000}"
  as_separate_letters = "\u{1112}\u{1161}\u{1102}\u{1173}\u{11af}"
  again = each("Dawn", "dawn ", " DAWN", "하늘{wide_space}", as_separate_letters)
  event = final_won_by(team_of("Tigers", players(["Dawn", "하늘", "Frost", again])))
  expect listed_twice(event.standings) == :member("Tigers", again)
}

test "a name may appear in two teams, but not twice in one" {
  member = player("김민준")
  var event = final_of([(1, 2)])
  for edit team in event.standings[0].teams { team.members = [member] }
  expect event.settle().placings[0].teams.map(team => team.statements.size) == [1, 1]

  event.standings[0].teams[1].members = [member, member]
  expect event.settle() fails ListedTwice.member("0-1", "김민준")
}
