test "a percentage is exact, and rounds down" {
  expect percent_of(1_000_000, 3.3) == 33_000
  expect percent_of(199, 50) == 99
  expect percent_of(100_000_000, 0.000001) == 1
  expect percent_of(Int.max_value(), 100) == Int.max_value()
}

test "odd won go to the largest remainder, and then to the earliest" {
  expect split(100, [1, 2]) == [33, 67]
  expect split(100, [1, 1, 1]) == [34, 33, 33]
  expect split(1, [0, 1, 1]) == [0, 1, 0]
}

test "the largest amount can be split by the largest weights" {
  most = Int.max_value()
  expect split(most, [most, most]) == [most / 2 + 1, most / 2]
}

test "equal shares are a split by equal weights" (amount: Won, others: u8) {
  count = Int(others) + 1
  shares = List.filled_by(count, position => equal_share(amount, count, position))
  expect shares == split(amount, List.filled(count, 1))
}
