// Builds the prize pool, and the prize for each place.
import json { Json }
import ./money { Percent, Won, is_proportional, whole }

// `percent` of the sales goes into the pool.
pub data Merchandise { sales: Won, percent: Percent }

// Each place's percent of what the amounts in won leave of the pool, starting with first place. If
// two were swapped by mistake, a team would win more than one that beat it.
pub type PlacePercents = List<Percent>
  where it.sum(percent => i128(percent.units)) == whole, "must add up to 100",
    never_rises(it), "a percent can't be larger than the one before it"

fn never_rises(percents: [Percent]) -> Bool {
  every i in 1..percents.size { percents[i] <= percents[i - 1] }
}

// The prize that's announced in won for each place, starting with first place.
pub type PlaceAmounts = List<Won>
  where (every i in 1..it.size { it[i] <= it[i - 1] }),
    "an amount can't be larger than the one before it"

pub type Pool {
  pub readonly base_prize: Won,
  pub readonly from_merchandise: Won,
  pub readonly total: Won,
  pub readonly place_prizes: List<Won>,
}
  claim @total == @base_prize + @from_merchandise
  claim @place_prizes.sum() <= @total  // The rest is for awards.

pub Pool is Json

pub data PoolTooLarge {}

pub PoolTooLarge is Shown {
  fn text(self) -> Text { "the pool is more than {Int.max_value().with_commas()} won" }
}

// The place amounts and awards need more than the pool has, or leave a rest that has no percents.
pub type PoolMismatch = short(i128) | left_over(Won)

pub PoolMismatch is Shown {
  fn text(self) -> Text {
    match self {
      :short(won) =>
        "the pool is {won.text().with_commas()} won short of the place amounts and awards"
      :left_over(won) =>
        "the pool has {won.with_commas()} won left over, and no place_percents to split it"
    }
  }
}

internal fn Pool.new(
  base_prize: Won,
  merchandise: Merchandise,
  amounts: PlaceAmounts,
  percents: PlacePercents?,
  awards: [Won],
) -> Pool {
  spec exact_total = base_prize + merchandise.sales * merchandise.percent.units / whole
  spec exact_rest = exact_total - amounts.sum() - awards.sum()
  claim fails
    == (exact_total > Int.max_value() or exact_rest < 0 or (exact_rest > 0 and percents is none))
  claim if fails PoolMismatch.short(won) { won == -exact_rest > 0 }
  claim if fails PoolMismatch.left_over(won) { won == exact_rest > 0 }
  claim if succeeds {
    result.base_prize == base_prize and result.total == exact_total
  }

  claim if succeeds { result.place_prizes.sum() + awards.sum() == result.total }

  // A place's prize is its amount and its percent of the rest. Either list may be the longer.
  spec units = if percents is some(given) { given.map(percent => percent.units) } else { [] }
  claim if succeeds { result.place_prizes.size == max(amounts.size, units.size) }
  claim if succeeds {
    every i, prize in result.place_prizes {
      is_proportional(prize - (amounts.get(i) else 0), exact_rest, units.get(i) else 0, whole)
    }
  }

  // No place wins less than was announced.
  claim if succeeds {
    every i, amount in amounts { result.place_prizes[i] >= amount }
  }

  // No place wins more than the one above it, unless by an odd won. Only a test rules that out.
  claim if succeeds {
    every i in 1..result.place_prizes.size {
      result.place_prizes[i] <= result.place_prizes[i - 1] + 1
    }
  }

  from_merchandise = money.percent_of(merchandise.sales, merchandise.percent)
  total = base_prize.checked_add(from_merchandise) else fail PoolTooLarge {}
  announced = amounts.sum(amount => i128(amount)) + awards.sum(amount => i128(amount))
  if announced > total { fail PoolMismatch.short(announced - total) }

  place_prizes = add_by_place(amounts, split_rest(Won(total - announced), percents))
  Pool { base_prize, from_merchandise, total, place_prizes }
}

fn split_rest(rest: Won, percents: PlacePercents?) -> List<Won> {
  claim if succeeds {
    every i in 1..result.size { result[i] <= result[i - 1] + 1 }
  }

  if percents is some(given) {
    return money.split(rest, given.map(percent => percent.units))
  }

  if rest > 0 { fail PoolMismatch.left_over(rest) }
  []
}

// A place that's past the end of one list has only what the other gives it.
fn add_by_place(amounts: [Won], parts: [Won]) -> List<Won> {
  proved require amounts.sum() + parts.sum() <= Int.max_value()
  claim result.sum() == amounts.sum() + parts.sum()

  List.filled_by(
    max(amounts.size, parts.size),
    i => (amounts.get(i) else 0) + (parts.get(i) else 0),
  )
}

// Returns the prizes for the places after the first `ahead`. A place past the table has no prize.
pub fn Pool.prizes_after(self, ahead: Size) -> [Won] {
  claim result.sum() <= @place_prizes.sum() <= @total

  @place_prizes[min(ahead, @place_prizes.size)..]
}

// Adds up the prizes for `count` places, after the first `ahead`.
internal fn Pool.combined_prize(self, ahead: Size, count: Size) -> Won {
  claim never panics
  claim terminates

  @prizes_after(ahead).first_items(count).sum()
}
