import ./samples { player }

// Names make no difference to a division.
fn member(games: u32, fixed_percent: Percent = 0, game_percent: Percent = 100) -> Member {
  player("Haneul", games, fixed_percent: fixed_percent, game_percent: game_percent)
}

fn totals(amount: Won, members: Roster) -> List<Int> {
  divide(amount, members).shares.map(share => share.fixed + share.for_games)
}

test "players share by games played" {
  expect totals(1_000, [member(10), member(7), member(3), member(0)]) == [500, 350, 150, 0]
}

test "a substitute's games count at the contract's rate" {
  expect totals(1_200, [member(10), member(4, game_percent: 50)]) == [1_000, 200]
}

test "fixed shares come first, and a member can have both kinds" {
  coach = member(0, fixed_percent: 10)
  captain = member(5, fixed_percent: 20)
  expect totals(1_000, [coach, captain, member(5)]) == [100, 550, 350]
}

test "fixed shares of 100% leave not even an odd won for games" {
  half = member(0, fixed_percent: 50)
  expect totals(101, [member(9), half, half]) == [0, 51, 50]
}

test "the games pot is unallocated if nobody's games count" {
  members: Roster = [member(0, fixed_percent: 10), member(0), member(3, game_percent: 0)]
  expect totals(1_000, members) == [100, 0, 0]
  expect divide(1_000, members).unallocated == 900
  expect divide(1_000, [member(0)]).unallocated == 1_000
}

test "the largest amount, with the most games" {
  most = Int.max_value()
  veteran = member(u32.max_value())
  expect totals(most, List.filled(49, veteran)) == List.filled(49, most / 49)
}
