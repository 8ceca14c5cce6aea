// Exact amounts and percentages. All the amounts in one call are in the policy's currency.

part proofs/money

import decimal

// Francs and cents, or any other currency with two decimal places.
pub type Money = Decimal(2)
pub type Amount = Money where it >= 0

// A percentage with two decimal places, so that 12.5 is an eighth.
pub type Percent = Decimal(2)
pub type Rate = Percent where 0 <= it <= 100

// That percentage of a number of cents, as claims state it.
pub spec fn exact_percent(cents: Int, rate: Rate) -> Int { (cents * rate.units + 5000) / 10_000 }

const hundred_percent: Percent = 100

// Returns that percentage of the amount, to the nearest cent. Half a cent is rounded up.
pub fn percent_of(amount: Amount, rate: Rate) -> Amount {
  claim result <= amount
  claim result.units == exact_percent(amount.units, rate)

  amount.mul_div_decimal(rate, hundred_percent, :half_up) else never
}

// True if the shares add up to the total, and each is less than a cent from its exact proportion.
pub spec fn is_pro_rata(total: Int, dues: [Int], shares: [Int]) -> Bool {
  whole = dues.sum()
  shares.size == dues.size and shares.sum() == total and every i, due in dues {
    if total == 0 {
      shares[i] == 0
    } else {
      (shares[i] - 1) * whole < total * due < (shares[i] + 1) * whole
    }
  }
}

// The shares down to the last spare cent, which `is_pro_rata` leaves open. A claim needs these to
// say what would have been due if a term had been left out.
pub spec fn exact_shares(total: Int, dues: [Int]) -> [Int] {
  opaque

  shares = standard_shares(total, dues.filter(due => due > 0))
  range_list(0, dues.size).map(i => {
    if dues[i] > 0 { shares.get(dues[..i].count(due => due > 0)) else 0 } else { 0 }
  })
}

// What the standard routine gives. It's asked only about the amounts that are above zero.
spec fn standard_shares(total: Int, dues: [Int]) -> [Int] {
  opaque

  if not (0 < total <= Int.max_value()) { return dues.map(_ => 0) }

  // The standard routine is code, so it can be given only numbers that fit in 64 bits.
  weights =
    range_list(0, dues.size).map(i => if 0 <= dues[i] <= Int.max_value() { dues[i] } else { 0 })
  decimal.split_by_weights(total, weights) else dues.map(_ => 0)
}

pub spec fn is_shared_out(total: Int, dues: [Int], shares: [Int]) -> Bool {
  is_pro_rata(total, dues, shares) and shares == exact_shares(total, dues)
}

// Shares `total` in proportion to `dues`, to the cent. Each share is rounded down, and the cents
// that are left go to the shares that lost the most by that, or in a tie to the earlier one.
pub fn share_pro_rata(total: Amount, dues: [Amount]) -> List<Amount> {
  proved require total.units <= dues.sum(due => due.units)
  claim result.size == dues.size
  claim every i, due in dues { result[i] <= due }
  claim is_pro_rata(total.units, dues.map(due => due.units), result.map(share => share.units))
  claim if dues.all(due => due > 0) {
    is_shared_out(total.units, dues.map(due => due.units), result.map(share => share.units))
  } by {
    all_take_part(total.units, dues.map(due => due.units))
  }

  if total == 0 { return List.filled(dues.size, Amount(0)) }

  weights = dues.map(due => due.units)
  shares = decimal.split_by_weights(total.units, weights) else panic("something is due")
  shares.map(share => Amount(Money.units(share)))
}
