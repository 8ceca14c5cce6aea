// Rounds each payment to a multiple of 0.05, once all the terms have been applied.

part of terms

const smallest_coin: Amount = 0.05

// The payments partway through rounding.
data Tally {
  payments: List<Amount>,
  // For each limit that may hold a payment down, the sum of the payments in its scope.
  totals: List<Amount>,
  // For each line, the positions of those limits that cover it.
  covering: List<List<Size>>,
}

// Rounds every payment down, which can exceed nothing, and then raises those that were nearer to
// the next multiple, as far as there's room. It does nothing if the policy has no rounding clause.
pub fn round_payments(edit lines: [ObjectSettlement], policy: Policy) {
  clause = policy.rounding_clause else return

  wanted = lines.map(line => wanted_for(line))
  var tally = Tally(lines, wanted, policy.terms)
  tally.raise_those_short_of(0.01, lines, wanted, policy.terms)
  tally.raise_those_short_of(0.02, lines, wanted, policy.terms)
  for row, payment in tally.payments { lines[row].round_to(payment, clause) }
}

fn rounded_down(amount: Amount) -> Amount {
  amount - Money.units(amount.units % smallest_coin.units)
}

// The nearest multiple to what the terms left, or the one below if that's above the capped loss.
fn wanted_for(line: ObjectSettlement) -> Amount {
  low = rounded_down(line.paid)
  if line.paid - low >= 0.03 and line.capped_loss() - low >= smallest_coin {
    low + smallest_coin
  } else {
    low
  }
}

// Starts with every payment rounded down. It tracks just the limits that the wanted payments would
// exceed, since no other can hold one down.
fn Tally.new(lines: [ObjectSettlement], wanted: [Amount], terms: [Term]) -> Tally {
  index = index_of(lines)
  var tally = Tally {
    payments: lines.map(line => rounded_down(line.paid)),
    totals: List.filled(terms.size, Amount(0)),
    covering: List.filled(lines.size, List<Size>()),
  }

  for position, term in terms {
    if term.kind is :deductible { continue }
    rows = rows_where(term.scope, index, wanted, payment => payment > 0)
    if exceeds(term, rows.map(row => wanted[row])) {
      tally.totals[position] = rows.map(row => tally.payments[row]).sum()
      for row in rows { tally.covering[row].push(position) }
    }
  }

  tally
}

fn exceeds(term: Term, payments: [Amount]) -> Bool {
  match term.kind {
    :deductible => false
    :limit | :yearly_limit => payments.sum() > term.amount
    :limit_per_object => payments.any(payment => payment > term.amount)
  }
}

// Raises each payment that the terms left just so far short of the wanted one, if there's room for
// it when its turn comes.
fn Tally.raise_those_short_of(
  edit self,
  gap: Amount,
  lines: [ObjectSettlement],
  wanted: [Amount],
  terms: [Term],
) {
  for row, line in lines {
    if wanted[row] - line.paid == gap and @has_room(row, terms) { @raise(row) }
  }
}

// True if one more coin for that line would pass no limit.
fn Tally.has_room(self, row: Size, terms: [Term]) -> Bool {
  @covering[row].all(k => {
    used = if is_group_limit(terms[k].kind) { @totals[k] } else { @payments[row] }
    terms[k].amount - used >= smallest_coin
  })
}

fn Tally.raise(edit self, row: Size) {
  @payments[row] += smallest_coin
  for k in @covering[row] { @totals[k] += smallest_coin }
}
