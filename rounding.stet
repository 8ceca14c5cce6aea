// Rounds each payment to a multiple of 0.05, once all the terms have been applied.

part of terms

const smallest_coin: Amount = 0.05

// Does nothing unless the policy has a rounding clause.
pub fn round_payments(edit lines: [ObjectSettlement], policy: Policy) {
  clause = policy.rounding_clause else return
  for edit line in lines { line.round_to(line.paid - odd_cents(line.paid), clause) }
}

// The part of the amount that no coin can pay.
fn odd_cents(amount: Amount) -> Amount { Money.units(amount.units % smallest_coin.units) }
