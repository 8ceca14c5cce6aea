// Works out what an event leaves of the yearly limits.

part of terms

// True if that's what is left of a yearly limit once so many cents are paid, or none for another
// term.
pub spec fn is_left_of(left: Amount?, term: Term, paid: Int) -> Bool {
  if term.kind is :yearly_limit {
    left is some(amount) and amount.units == term.amount.units - paid
  } else {
    left is none
  }
}

// Returns what the lines leave of each term's amount, or none if the term isn't a yearly limit.
pub fn limits_left(lines: [ObjectSettlement], policy: Policy) -> List<Amount?> {
  proved require have_a_total(lines) and every line in lines { line.adds_up() }
  proved require policy.is_valid() and lines.size == policy.objects.size
  proved require every i, line in lines { line.object == policy.objects[i].id }
  proved require every term in policy.terms { is_within(lines, term) }
  claim result.size == policy.terms.size
  claim every k, term in policy.terms { is_left_of(result[k], term, paid_under(lines, term.scope)) }

  index = index_of(lines)
  var left = List<Amount?>()
  for term in policy.terms {
    if term.kind is :yearly_limit {
      left.push(term.amount - paid_in(term.scope, lines, index))
    } else {
      left.push(none)
    }
  }

  left
}

fn paid_in(scope: Scope, lines: [ObjectSettlement], index: Index) -> Amount {
  proved require is_index_of(index, lines) and is_indexed(scope, index)
  proved require have_a_total(lines) and every line in lines { line.adds_up() }
  claim result.units == paid_under(lines, scope)

  rows = rows_due(scope, lines, index)
  payments = rows.map(row => lines[row].paid)
  proof dues_fit(lines, scope, rows, payments)
  payments.sum()
}
