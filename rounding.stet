// Rounds each payment to a multiple of 0.05, once all the terms have been applied.

part proofs/rounding

import ./lookup { Index, covers_same_rows, in_scope, index_of, is_index_of, is_indexed, rows_where }
import ./money { Amount, Money, are_ascending, picked, sum_is_picked }
import ./policy { Clause, Policy, Scope, Term, is_group_limit }
import ./settlement { ObjectSettlement, have_a_total, paid_under, shows_change }
import ./terms { is_within }

const smallest_coin: Amount = 0.05

// The payments partway through rounding.
data Tally {
  payments: List<Amount>,
  // For each limit that may hold a payment down, the sum of the payments in its scope.
  totals: List<Amount>,
  // For each line, the positions of those limits that cover it.
  covering: List<List<Size>>,
}

// True if 0.05 more for the line's object would be above its capped loss, or exceed a limit.
pub spec fn is_held_down(line: ObjectSettlement, lines: [ObjectSettlement], terms: [Term]) -> Bool {
  line.paid.units + 5 > line.due_before(0) or any term in terms {
    term.scope.covers(line.object) and match term.kind {
      :deductible => false
      :limit | :yearly_limit => paid_under(lines, term.scope) + 5 > term.amount.units
      :limit_per_object => line.paid.units + 5 > term.amount.units
    }
  }
}

// True if each line shows its rounding under the policy's clause, and none has any without one.
// Under one, each payment is the nearest multiple of 0.05, or the one below if it's held down.
pub spec fn are_rounded(lines: [ObjectSettlement], policy: Policy) -> Bool {
  every line in lines {
    change = line.rounded_by()
    shows_change(line.rounding, change, policy.rounding_clause)
      and if policy.rounding_clause is not none {
        line.paid.units % 5 == 0
          and (-2 <= change <= 2
            or (-4 <= change <= -3 and is_held_down(line, lines, policy.terms)))
      }
  }
}

// Rounds every payment down, which can exceed nothing, and then raises those that were nearer to
// the next multiple, as far as there's room. It does nothing if the policy has no rounding clause.
pub fn round_payments(edit lines: [ObjectSettlement], policy: Policy) {
  proved require have_a_total(lines) and policy.is_valid() and lines.size == policy.objects.size
  proved require every i, line in lines { line.object == policy.objects[i].id }
  proved require every line in lines { line.adds_up() and line.rounding is none }
  proved require every term in policy.terms { is_within(lines, term) }
  claim lines.size == old lines.size
  claim every i, line in lines { line.has_working_of((old lines)[i]) and line.adds_up() }
  claim every line in lines { line.paid.units <= line.due_before(0) }
  claim every term in policy.terms { is_within(lines, term) }
  claim are_rounded(lines, policy)

  clause = policy.rounding_clause else return

  wanted = lines.map(line => wanted_for(line))
  var tally = Tally(lines, index_of(lines), wanted, policy.terms)
  tally.raise_those_short_of(0.01, lines, wanted, policy.terms)
  spec halfway = tally.payments
  tally.raise_those_short_of(0.02, lines, wanted, policy.terms)
  proof final_stays(halfway, tally.payments, lines, wanted, policy.terms)
  pay(edit lines, tally.payments, clause)
  proof tally_is_paid(old lines, lines, tally.payments, wanted, policy)
}

fn pay(edit lines: [ObjectSettlement], payments: [Amount], clause: Clause) {
  proved require payments.size == lines.size
  proved require every i, line in lines {
    payments[i] <= line.assessed and line.adds_up() and line.rounding is none
  }

  claim every i, line in lines { is_paid(line, (old lines)[i], payments[i], clause) }

  for row, payment in payments { lines[row].round_to(payment, clause) }
}

fn rounded_down(amount: Amount) -> Amount {
  claim result.units == floor_of(amount)

  amount - Money.units(amount.units % smallest_coin.units)
}

// The nearest multiple to what the terms left, or the one below if that's above the capped loss.
fn wanted_for(line: ObjectSettlement) -> Amount {
  proved require line.adds_up() and line.rounding is none
  claim is_wanted(result, line)

  low = rounded_down(line.paid)
  if line.paid - low >= 0.03 and line.capped_loss() - low >= smallest_coin {
    low + smallest_coin
  } else {
    low
  }
}

// Starts with every payment rounded down. It tracks just the limits that the wanted payments would
// exceed, since no other can hold one down.
fn Tally.new(lines: [ObjectSettlement], index: Index, wanted: [Amount], terms: [Term]) -> Tally {
  proved require are_wanted(wanted, lines) and is_index_of(index, lines)
  proved require every term in terms { is_indexed(term.scope, index) and is_within(lines, term) }
  claim result.is_sound(lines, wanted, terms)
  claim every i, line in lines { result.payments[i].units == floor_of(line.paid) }

  var tally = Tally {
    payments: lines.map(line => rounded_down(line.paid)),
    totals: List.filled(terms.size, Amount(0)),
    covering: List.filled(lines.size, List<Size>()),
  }

  for position, term in terms {
    invariant tally.is_between(lines, wanted) and tally.tracks(lines, wanted, terms, position)
    invariant every i, line in lines { tally.payments[i].units == floor_of(line.paid) }

    if term.kind is :deductible { continue }

    proof covers_same_rows(term.scope, lines, index)
    rows = rows_where(term.scope, index, wanted, payment => payment > 0)
    highest = rows.map(row => wanted[row])
    proof rows_add_up(wanted, wanted, lines, term.scope, rows)
    if exceeds(term, highest) {
      prove is_tight(term, wanted, lines)
      proof rows_add_up(tally.payments, wanted, lines, term.scope, rows)
      tally.track(position, rows)
    } else {
      prove not is_tight(term, wanted, lines)
    }
  }

  prove every term in terms { allows(term, tally.payments, lines) } by {
    less_is_allowed(term, lines.map(line => line.paid), tally.payments, lines)
  }

  tally
}

// Tracks the limit at that position, which covers those rows.
fn Tally.track(edit self, position: Size, rows: [Size]) {
  proved require position < @totals.size and @covering.size == @payments.size
  proved require are_ascending(rows, @payments.size)
  proved require sum_of_rows(@payments, rows) <= Int.max_value()
  claim @payments == old @payments
    and @covering.size == old @covering.size
    and @totals.size == old @totals.size
  claim every k, total in @totals {
    total.units == if k == position { sum_of_rows(@payments, rows) } else { (old @totals)[k].units }
  }

  claim every i, positions in @covering {
    positions
      == if any row in rows { row == i } {
        (old @covering)[i] + [position]
      } else {
        (old @covering)[i]
      }
  }

  @totals[position] = rows.map(row => @payments[row]).sum()
  for row in rows { @covering[row].push(position) }
}

fn exceeds(term: Term, payments: [Amount]) -> Bool {
  proved require payments.sum(payment => payment.units) <= Int.max_value()

  match term.kind {
    :deductible => false
    :limit | :yearly_limit => payments.sum() > term.amount
    :limit_per_object => payments.any(payment => payment > term.amount)
  }
}

// Raises each payment that the terms left just so far short of the wanted one, if there's room for
// it when its turn comes.
fn Tally.raise_those_short_of(
  edit self,
  gap: Amount,
  lines: [ObjectSettlement],
  wanted: [Amount],
  terms: [Term],
) {
  proved require gap > 0 and are_wanted(wanted, lines) and @is_sound(lines, wanted, terms)
  proved require every i, line in lines {
    if wanted[i].units - line.paid.units == gap.units { @payments[i].units == floor_of(line.paid) }
  }

  claim @is_sound(lines, wanted, terms)
  claim every i, line in lines {
    if wanted[i].units - line.paid.units == gap.units {
      is_final(@payments, lines, wanted, terms, i)
    } else {
      @payments[i] == (old @payments)[i]
    }
  }

  claim every i, payment in @payments { payment >= (old @payments)[i] }

  for row, line in lines {
    // No limit is exceeded at any point, so nothing that's raised has to be lowered again.
    invariant @is_sound(lines, wanted, terms)
    invariant every i, other in lines {
      if i < row and wanted[i].units - other.paid.units == gap.units {
        is_final(@payments, lines, wanted, terms, i)
      } else {
        @payments[i] == (old @payments)[i]
      }
    }

    if wanted[row] - line.paid != gap { continue }

    spec earlier = self
    proof room_is_found(self, lines, wanted, terms, row)
    if @has_room(row, terms) {
      @raise(row)
      proof raise_is_sound(earlier, self, lines, wanted, terms, row)
    }
  }
}

// True if one more coin for that line would pass no limit.
fn Tally.has_room(self, row: Size, terms: [Term]) -> Bool {
  proved require @has_row(row) and @totals.size == terms.size
  claim result == @shows_room(row, terms)

  @covering[row].all(k => {
    used = if is_group_limit(terms[k].kind) { @totals[k] } else { @payments[row] }
    terms[k].amount - used >= smallest_coin
  })
}

fn Tally.raise(edit self, row: Size) {
  proved require @can_count(row)
  claim @is_raised(old self, row)

  @payments[row] += smallest_coin
  for k in @covering[row] { @totals[k] += smallest_coin }
}
