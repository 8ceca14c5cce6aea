// Why rounding exceeds no limit, and holds down only what it has to.

part of rounding

spec fn floor_of(amount: Amount) -> Int { amount.units - amount.units % 5 }

// True if that's the nearest multiple, or the one below where the nearest is above the capped loss.
spec fn is_wanted(payment: Amount, line: ObjectSettlement) -> Bool {
  low = floor_of(line.paid)
  goes_up = line.paid.units - low >= 3 and low + 5 <= line.due_before(0)
  payment.units == (if goes_up { low + 5 } else { low })
    and payment.units <= line.due_before(0) <= line.assessed.units
}

spec fn are_wanted(wanted: [Amount], lines: [ObjectSettlement]) -> Bool {
  have_a_total(lines)
    and wanted.size == lines.size
    and every i, line in lines { is_wanted(wanted[i], line) }
}

// As `paid_under`, if the lines were paid these amounts.
spec fn sum_in(payments: [Amount], lines: [ObjectSettlement], scope: Scope) -> Int {
  require payments.size == lines.size

  in_scope(payments.map(payment => payment.units), lines, scope).sum()
}

spec fn sum_of_rows(payments: [Amount], rows: [Size]) -> Int {
  rows.sum(row => payments.get(row)?.units else 0)
}

// As `is_within`, if the lines were paid these amounts.
spec fn allows(term: Term, payments: [Amount], lines: [ObjectSettlement]) -> Bool {
  require payments.size == lines.size

  match term.kind {
    :deductible => true
    :limit | :yearly_limit => sum_in(payments, lines, term.scope) <= term.amount.units
    :limit_per_object => every i, line in lines {
      if term.scope.covers(line.object) { payments[i] <= term.amount }
    }
  }
}

// True if the wanted payments would exceed the term's limit.
spec fn is_tight(term: Term, wanted: [Amount], lines: [ObjectSettlement]) -> Bool {
  require wanted.size == lines.size

  not allows(term, wanted, lines)
}

// True if 0.05 more for the line at `i` would exceed the term's limit.
spec fn blocks(term: Term, payments: [Amount], lines: [ObjectSettlement], i: Int) -> Bool {
  require 0 <= i < payments.size == lines.size

  term.scope.covers(lines[i].object) and match term.kind {
    :deductible => false
    :limit | :yearly_limit => sum_in(payments, lines, term.scope) + 5 > term.amount.units
    :limit_per_object => payments[i].units + 5 > term.amount.units
  }
}

// True if the payment at `i` is the wanted one, or a limit leaves it no room.
spec fn is_final(
  payments: [Amount],
  lines: [ObjectSettlement],
  wanted: [Amount],
  terms: [Term],
  i: Int,
) -> Bool {
  require 0 <= i < lines.size and payments.size == lines.size == wanted.size

  payments[i] == wanted[i] or any term in terms { blocks(term, payments, lines, i) }
}

// True if each payment is either rounded down or the wanted one.
spec fn Tally.is_between(self, lines: [ObjectSettlement], wanted: [Amount]) -> Bool {
  @payments.size == lines.size == wanted.size and every i, line in lines {
    @payments[i] <= wanted[i]
      and (@payments[i].units == floor_of(line.paid) or @payments[i] == wanted[i])
  }
}

// True if it tracks just the tight limits before position `end`, with their true totals.
spec fn Tally.tracks(
  self,
  lines: [ObjectSettlement],
  wanted: [Amount],
  terms: [Term],
  end: Int,
) -> Bool {
  @payments.size == @covering.size == lines.size == wanted.size
    and 0 <= end <= terms.size == @totals.size
    and (every k in 0..end {
      if is_tight(terms[k], wanted, lines) {
        @totals[k].units == sum_in(@payments, lines, terms[k].scope)
      }
    })
    and every i, positions in @covering {
      are_ascending(positions, end) and every k in 0..end {
        (is_tight(terms[k], wanted, lines)
            and terms[k].scope.covers(lines[i].object)
            and wanted[i] > 0)
          == any position in positions { position == k }
      }
    }
}

spec fn Tally.is_sound(self, lines: [ObjectSettlement], wanted: [Amount], terms: [Term]) -> Bool {
  @is_between(lines, wanted)
    and @tracks(lines, wanted, terms, terms.size)
    and every term in terms { allows(term, @payments, lines) }
}

spec fn Tally.has_row(self, row: Size) -> Bool {
  row < @payments.size == @covering.size and are_ascending(@covering[row], @totals.size)
}

// True if, going by its own totals, the limits that it tracks have room for 0.05 more in that row.
spec fn Tally.shows_room(self, row: Size, terms: [Term]) -> Bool {
  require @has_row(row) and @totals.size == terms.size

  every k in @covering[row] {
    used = if terms[k].kind is :limit | :yearly_limit { @totals[k] } else { @payments[row] }
    used.units + 5 <= terms[k].amount.units
  }
}

// True if 0.05 more in that row overflows nothing.
spec fn Tally.can_count(self, row: Size) -> Bool {
  @has_row(row)
    and @payments[row].units + 5 <= Int.max_value()
    and every k in @covering[row] { @totals[k].units + 5 <= Int.max_value() }
}

// True if `payments` is `earlier` with 0.05 more in that row.
spec fn has_coin_more(payments: [Amount], earlier: [Amount], row: Size) -> Bool {
  row < payments.size == earlier.size and every i, payment in payments {
    payment.units == earlier[i].units + if i == row { 5 } else { 0 }
  }
}

spec fn Tally.is_raised(self, earlier: Tally, row: Size) -> Bool {
  earlier.has_row(row)
    and has_coin_more(@payments, earlier.payments, row)
    and @covering == earlier.covering
    and @totals.size == earlier.totals.size
    and every k, total in @totals {
      total.units
        == earlier.totals[k].units
          + if any position in @covering[row] { position == k } { 5 } else { 0 }
    }
}

// True if `line` is `earlier`, rounded to that payment.
spec fn is_paid(
  line: ObjectSettlement,
  earlier: ObjectSettlement,
  payment: Amount,
  clause: Clause?,
) -> Bool {
  line.has_working_of(earlier)
    and line.adds_up()
    and line.paid == payment
    and shows_change(line.rounding, payment.units - earlier.paid.units, clause)
}

proof fn rows_add_up(
  payments: [Amount],
  wanted: [Amount],
  lines: [ObjectSettlement],
  scope: Scope,
  rows: [Size],
) {
  require are_wanted(wanted, lines) and are_ascending(rows, lines.size)
  require payments.size == lines.size and every i, payment in payments { payment <= wanted[i] }
  require every i, line in lines {
    (scope.covers(line.object) and wanted[i] > 0) == any row in rows { row == i }
  }

  claim sum_of_rows(payments, rows) == sum_in(payments, lines, scope) <= Int.max_value()

  spec cents = in_scope(payments.map(payment => payment.units), lines, scope)
  sum_is_picked(cents, rows)
  prove picked(cents, rows) == rows.map(row => payments.get(row)?.units else 0)
  sum_fits(payments, lines, scope)
}

proof fn sum_fits(payments: [Amount], lines: [ObjectSettlement], scope: Scope) {
  require have_a_total(lines) and payments.size == lines.size
  require every i, line in lines { payments[i] <= line.assessed }
  claim sum_in(payments, lines, scope) <= Int.max_value()

  spec cents = in_scope(payments.map(payment => payment.units), lines, scope)
  prove cents.sum() <= lines.map(line => line.assessed.units).sum()
}

proof fn less_is_allowed(term: Term, higher: [Amount], lower: [Amount], lines: [ObjectSettlement]) {
  require lower.size == higher.size == lines.size
    and every i, payment in lower { payment <= higher[i] }
  claim if allows(term, higher, lines) { allows(term, lower, lines) }
}

proof fn coin_is_counted(
  earlier: [Amount],
  payments: [Amount],
  lines: [ObjectSettlement],
  scope: Scope,
  row: Size,
) {
  require has_coin_more(payments, earlier, row) and payments.size == lines.size
  claim sum_in(payments, lines, scope)
    == sum_in(earlier, lines, scope) + if scope.covers(lines[row].object) { 5 } else { 0 }
}

// A payment that's short of the wanted one leaves that much room under the wanted ones' sum.
proof fn sum_is_short(
  payments: [Amount],
  wanted: [Amount],
  lines: [ObjectSettlement],
  scope: Scope,
  row: Size,
) {
  require row < lines.size and payments.size == wanted.size == lines.size
  require every i, payment in payments { payment <= wanted[i] }
  require payments[row].units + 5 == wanted[row].units and scope.covers(lines[row].object)
  claim sum_in(payments, lines, scope) + 5 <= sum_in(wanted, lines, scope)

  spec low = in_scope(payments.map(payment => payment.units), lines, scope)
  spec high = in_scope(wanted.map(payment => payment.units), lines, scope)
  prove low[..row].sum() <= high[..row].sum() and low[row + 1..].sum() <= high[row + 1..].sum()
}

proof fn room_is_found(
  tally: Tally,
  lines: [ObjectSettlement],
  wanted: [Amount],
  terms: [Term],
  row: Size,
) {
  require are_wanted(wanted, lines) and tally.is_sound(lines, wanted, terms)
  require row < lines.size and tally.payments[row] < wanted[row]
  claim tally.can_count(row)
  claim tally.shows_room(row, terms) or is_final(tally.payments, lines, wanted, terms, row)

  prove every k in tally.covering[row] { tally.totals[k].units + 5 <= Int.max_value() } by {
    sum_is_short(tally.payments, wanted, lines, terms[k].scope, row)
    sum_fits(wanted, lines, terms[k].scope)
  }
}

// A tight limit was checked for room, and any other allows even the wanted payments.
proof fn raise_is_sound(
  earlier: Tally,
  tally: Tally,
  lines: [ObjectSettlement],
  wanted: [Amount],
  terms: [Term],
  row: Size,
) {
  require are_wanted(wanted, lines) and earlier.is_sound(lines, wanted, terms)
  require tally.is_raised(earlier, row) and earlier.payments[row] < wanted[row]
  require earlier.shows_room(row, terms)
  claim tally.is_sound(lines, wanted, terms)

  prove every k, term in terms {
    allows(term, tally.payments, lines)
      and if is_tight(term, wanted, lines) {
        tally.totals[k].units == sum_in(tally.payments, lines, term.scope)
      }
  } by {
    coin_is_counted(earlier.payments, tally.payments, lines, term.scope, row)
    less_is_allowed(term, wanted, tally.payments, lines)
  }
}

// Raising other payments never makes room for one that had none.
proof fn final_stays(
  earlier: [Amount],
  payments: [Amount],
  lines: [ObjectSettlement],
  wanted: [Amount],
  terms: [Term],
) {
  require earlier.size == payments.size == lines.size == wanted.size
  require every i, payment in payments { earlier[i] <= payment <= wanted[i] }
  claim every i in 0..lines.size {
    if is_final(earlier, lines, wanted, terms, i) { is_final(payments, lines, wanted, terms, i) }
  }
}

proof fn sum_is_paid(
  earlier: [ObjectSettlement],
  lines: [ObjectSettlement],
  payments: [Amount],
  scope: Scope,
) {
  require lines.size == earlier.size == payments.size
  require every i, line in lines {
    line.object == earlier[i].object and line.paid == payments[i]
  }

  claim sum_in(payments, earlier, scope) == paid_under(lines, scope)
}

proof fn tally_is_paid(
  earlier: [ObjectSettlement],
  lines: [ObjectSettlement],
  payments: [Amount],
  wanted: [Amount],
  policy: Policy,
) {
  require lines.size == earlier.size == payments.size and are_wanted(wanted, earlier)
  require policy.rounding_clause is not none
  require every i, line in lines {
    is_paid(line, earlier[i], payments[i], policy.rounding_clause)
  }

  require every i, payment in payments {
    payment.units == floor_of(earlier[i].paid) or payment == wanted[i]
  }

  require every i in 0..lines.size { is_final(payments, earlier, wanted, policy.terms, i) }
  require every term in policy.terms { allows(term, payments, earlier) }
  claim every term in policy.terms { is_within(lines, term) }
  claim are_rounded(lines, policy)

  prove every term in policy.terms {
    sum_in(payments, earlier, term.scope) == paid_under(lines, term.scope)
  } by {
    sum_is_paid(earlier, lines, payments, term.scope)
  }
}
