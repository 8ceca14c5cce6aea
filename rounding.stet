// Rounds each payment to a multiple of 0.05, once all the terms have been applied.

part of terms

const smallest_coin: Amount = 0.05

// The payments partway through rounding.
data Tally {
  payments: List<Amount>,
  // For each term, the sum of the payments in its scope.
  totals: List<Amount>,
  // For each line on which something is due, the positions of the terms that cover it.
  covering: List<List<Size>>,
}

// Rounds every payment down, which can exceed nothing, and then raises those that were nearer to
// the next multiple, as far as there's room. It does nothing if the policy has no rounding clause.
pub fn round_payments(edit lines: [ObjectSettlement], policy: Policy) {
  clause = policy.rounding_clause else return

  var tally = Tally(lines, policy.terms)
  tally.raise_those_with(0.04, lines, policy.terms)
  tally.raise_those_with(0.03, lines, policy.terms)
  for row, payment in tally.payments { lines[row].round_to(payment, clause) }
}

// The part of the amount that no coin can pay.
fn odd_cents(amount: Amount) -> Amount { Money.units(amount.units % smallest_coin.units) }

// Starts with every payment rounded down.
fn Tally.new(lines: [ObjectSettlement], terms: [Term]) -> Tally {
  index = index_of(lines)
  payments = lines.map(line => Amount(line.paid - odd_cents(line.paid)))
  var totals = List<Amount>(), covering = List.filled(lines.size, List<Size>())
  for position, term in terms {
    rows = rows_due(term.scope, lines, index)
    totals.push(rows.map(row => payments[row]).sum())
    for row in rows { covering[row].push(position) }
  }

  Tally { payments, totals, covering }
}

// Raises each payment that lost just those odd cents, if there's room for it when its turn comes.
fn Tally.raise_those_with(edit self, odd: Amount, lines: [ObjectSettlement], terms: [Term]) {
  for row, line in lines {
    if odd_cents(line.paid) == odd and @has_room(row, line, terms) { @raise(row) }
  }
}

// True if one more coin for that line would pass neither its capped loss nor any limit.
fn Tally.has_room(self, row: Size, line: ObjectSettlement, terms: [Term]) -> Bool {
  payment = @payments[row]
  line.capped_loss() - payment >= smallest_coin and @covering[row].all(k => match terms[k].kind {
    :deductible => true
    :limit | :yearly_limit => terms[k].amount - @totals[k] >= smallest_coin
    :limit_per_object => terms[k].amount - payment >= smallest_coin
  })
}

fn Tally.raise(edit self, row: Size) {
  @payments[row] += smallest_coin
  for k in @covering[row] { @totals[k] += smallest_coin }
}
