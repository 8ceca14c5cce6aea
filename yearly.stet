// Works out what an event leaves of the yearly limits.

part of terms

// Returns what the lines leave of each term's amount, or none if the term isn't a yearly limit.
pub fn limits_left(lines: [ObjectSettlement], policy: Policy) -> List<Amount?> {
  index = index_of(lines)
  var left = List<Amount?>()
  for term in policy.terms {
    if term.kind is :yearly_limit {
      left.push(term.amount - paid_in(term.scope, lines, index))
    } else {
      left.push(none)
    }
  }

  left
}

fn paid_in(scope: Scope, lines: [ObjectSettlement], index: Index) -> Amount {
  rows = rows_due(scope, lines, index)
  payments = rows.map(row => lines[row].paid)
  payments.sum()
}
