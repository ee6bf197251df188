// Amounts of won, percentages, and the ways to divide an amount without losing any of it.
import decimal

pub type Won = Int where 0 <= it, "can't be negative"

// An exact percentage, so 3.3 is 3.3%.
pub type Percent = Decimal(6) where 0 <= it <= 100, "must be from 0 to 100"

// The `units` of 100%.
pub const whole = 100_000_000

// Rounds down to a whole won.
pub fn percent_of(amount: Won, percent: Percent) -> Won {
  claim result == amount * percent.units / whole
  claim result <= amount

  // The other claims share `whole` with the code, so this one checks its value.
  claim if percent == 100 { result == amount }

  amount.mul_div(percent.units, whole, :floor) else never
}

// Says that `share` is less than one won from exactly `amount * weight / total_weight`.
pub spec fn is_proportional(share: Int, amount: Int, weight: Int, total_weight: Int) -> Bool {
  (share - 1) * total_weight < amount * weight < (share + 1) * total_weight
}

// Divides an amount in proportion to the weights. Odd won go to the shares that lost the most by
// rounding down, and to the earlier of two that lost the same.
pub fn split(amount: Won, weights: [Int]) -> List<Won> {
  proved require weights.all(weight => weight >= 0), weights.sum() > 0
  claim result.size == weights.size
  claim result.sum() == amount
  claim every i, share in result { is_proportional(share, amount, weights[i], weights.sum()) }

  shares = decimal.split_by_weights(amount, weights) else panic("some weight is positive")
  shares.map(share => Won(share))
}

// Returns one of `count` equal shares. Odd won go to the earliest positions.
pub fn equal_share(amount: Won, count: Size, position: Size) -> Won {
  require position < count
  claim is_proportional(result, amount, 1, count)

  amount / count + if position < amount % count { 1 } else { 0 }
}
