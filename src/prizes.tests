const no_sales = Merchandise { sales: 0, percent: 0 }

test "the pool is the base prize and a share of the sales, rounded down" {
  pool = Pool(1_000, Merchandise { sales: 403, percent: 25 }, [], [60, 30, 10], [])
  expect (pool.from_merchandise, pool.total) == (100, 1_100)
  expect pool.place_prizes == [660, 330, 110]
}

test "rounding the places' prizes loses nothing" {
  expect Pool(101, no_sales, [], [50, 25, 25], []).place_prizes == [51, 25, 25]
  expect Pool(0, no_sales, [], [50, 50], []).place_prizes == [0, 0]
}

test "places past the table have no prize" {
  pool = Pool(100, no_sales, [], [70, 30], [])
  expect pool.prizes_after(1) == [30]
  expect pool.prizes_after(each(2, 3)).is_empty()
}

test "a pool that's too large to count is refused" {
  most = Int.max_value()
  one_won = Merchandise { sales: 1, percent: 100 }
  expect Pool(most - 1, one_won, [], [100], []).place_prizes == [most]
  expect Pool(most, one_won, [], [100], []) fails PoolTooLarge {}
}

type Cut = Int where 0 <= it <= 100

// Cuts 100% into pieces, and returns them from the largest to the smallest.
fn falling_percents(cuts: [Cut]) -> List<Percent> {
  ends = [Cut(0)] + cuts.sorted() + [Cut(100)]
  List.filled_by(cuts.size + 1, i => Percent(ends[i + 1] - ends[i])).sorted().reversed()
}

test "no place wins even one won more than a higher one" (total: Won, cuts: List<Cut>) {
  expect Pool(total, no_sales, [], falling_percents(cuts), []).place_prizes.reversed().is_sorted()
}

test "two percents that were swapped are refused, unless equal" (cuts: List<Cut>, a: u8, b: u8) {
  var percents = falling_percents(cuts)
  (first, second) = (a % percents.size, b % percents.size)
  percents.swap(first, second)
  expect (PlacePercents.of(percents) is none) == (percents[first] != percents[second])
}

test "either the amounts or the percents may cover more places" {
  expect Pool(100, no_sales, [30, 20, 10], [100], []).place_prizes == [70, 20, 10]
  expect Pool(100, no_sales, [60], [50, 25, 25], []).place_prizes == [80, 10, 10]
}

test "percents may be given when there's nothing left for them to split" {
  expect Pool(100, no_sales, [50, 50], [50, 25, 25], []).place_prizes == [50, 50, 0]
}

test "without percents, the amounts have to use up the pool to the won" {
  expect Pool(0, no_sales, [], none, []).place_prizes == []
  expect Pool(100, no_sales, [60, 40], none, []).place_prizes == [60, 40]
  expect Pool(101, no_sales, [60, 40], none, []) fails PoolMismatch.left_over(1)
  expect Pool(99, no_sales, [60, 40], none, []) fails PoolMismatch.short(1)
}

test "amounts never put a place above a higher one" (won: List<u32>, rest: u32, cuts: List<Cut>) {
  amounts = won.map(amount => Won(amount)).sorted().reversed()
  pool = Pool(amounts.sum() + rest, no_sales, amounts, falling_percents(cuts), [])
  expect pool.place_prizes.reversed().is_sorted()
}
