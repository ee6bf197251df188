// Builds the prize pool, and the prize for each place.
import json { Json }
import ./money { Percent, Won, is_proportional, whole }

// `percent` of the sales goes into the pool.
pub data Merchandise { sales: Won, percent: Percent }

// Each place's percent of the pool, starting with first place. If two were swapped by mistake, a
// team would win more than one that beat it.
pub type PlacePercents = List<Percent>
  where it.sum(percent => i128(percent.units)) == whole, "must add up to 100",
    never_rises(it), "a percent can't be larger than the one before it"

fn never_rises(percents: [Percent]) -> Bool {
  every i in 1..percents.size { percents[i] <= percents[i - 1] }
}

pub type Pool {
  pub readonly base_prize: Won,
  pub readonly from_merchandise: Won,
  pub readonly total: Won,
  pub readonly place_prizes: List<Won>,
}
  claim @total == @base_prize + @from_merchandise
  claim @place_prizes.sum() == @total

pub Pool is Json

pub data PoolTooLarge {}

pub PoolTooLarge is Shown {
  fn text(self) -> Text { "the pool is more than {Int.max_value().with_commas()} won" }
}

internal fn Pool.new(base_prize: Won, merchandise: Merchandise, percents: PlacePercents) -> Pool {
  spec exact_total = base_prize + merchandise.sales * merchandise.percent.units / whole
  claim fails == (exact_total > Int.max_value())
  claim if succeeds {
    result.base_prize == base_prize and result.total == exact_total
  }

  claim if succeeds { result.place_prizes.size == percents.size }
  claim if succeeds {
    every i, prize in result.place_prizes {
      is_proportional(prize, result.total, percents[i].units, whole)
    }
  }

  // No place wins more than the one above it, unless by an odd won. Only a test rules that out.
  claim if succeeds {
    every i in 1..percents.size { result.place_prizes[i] <= result.place_prizes[i - 1] + 1 }
  }

  from_merchandise = money.percent_of(merchandise.sales, merchandise.percent)
  total = base_prize.checked_add(from_merchandise) else fail PoolTooLarge {}
  place_prizes = money.split(total, percents.map(percent => percent.units))
  Pool { base_prize, from_merchandise, total, place_prizes }
}

// Returns the prizes for the places after the first `ahead`. A place past the table has no prize.
pub fn Pool.prizes_after(self, ahead: Size) -> [Won] {
  claim result.sum() <= @total

  @place_prizes[min(ahead, @place_prizes.size)..]
}
