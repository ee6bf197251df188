const no_sales = Merchandise { sales: 0, percent: 0 }

test "the pool is the base prize and a share of the sales, rounded down" {
  pool = Pool(1_000, Merchandise { sales: 403, percent: 25 }, [60, 30, 10])
  expect (pool.from_merchandise, pool.total) == (100, 1_100)
  expect pool.place_prizes == [660, 330, 110]
}

test "rounding the places' prizes loses nothing" {
  expect Pool(101, no_sales, [50, 25, 25]).place_prizes == [51, 25, 25]
  expect Pool(0, no_sales, [50, 50]).place_prizes == [0, 0]
}

test "places past the table have no prize" {
  pool = Pool(100, no_sales, [70, 30])
  expect pool.prizes_after(1) == [30]
  expect pool.prizes_after(each(2, 3)).is_empty()
}

test "a pool that's too large to count is refused" {
  most = Int.max_value()
  one_won = Merchandise { sales: 1, percent: 100 }
  expect Pool(most - 1, one_won, [100]).place_prizes == [most]
  expect Pool(most, one_won, [100]) fails PoolTooLarge {}
}
