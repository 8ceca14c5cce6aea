// Why a term can skip the lines on which nothing is due, and why applying it leaves true what was
// shown for the earlier ones.

part of terms

// True if `line` is `earlier` with the amount taken off by that term.
spec fn is_cut(
  line: ObjectSettlement,
  earlier: ObjectSettlement,
  amount: Amount,
  term: Term,
  position: Size,
) -> Bool {
  reduction = Reduction { clause: term.clause, term: position, amount }
  line.continues(earlier)
    and line.paid.units == earlier.paid.units - amount.units
    and line.unpaid.units == earlier.unpaid.units + amount.units
    and line.reductions
      == if amount > 0 { earlier.reductions + [reduction] } else { earlier.reductions }
}

// True if the lines are `earlier` with each cut taken off the line in its row.
spec fn are_cut(
  lines: [ObjectSettlement],
  earlier: [ObjectSettlement],
  rows: [Size],
  cuts: [Amount],
  term: Term,
  position: Size,
) -> Bool {
  lines.size == earlier.size
    and cuts.size == rows.size
    and (every i, row in rows {
      row < lines.size and is_cut(lines[row], earlier[row], cuts[i], term, position)
    })
    and every i, line in lines {
      line == earlier[i] or any row in rows { row == i }
    }
}

// True if the terms before that position saw and took the same amounts on both lines.
spec fn has_same_past(line: ObjectSettlement, earlier: ObjectSettlement, position: Int) -> Bool {
  every k in 0..position {
    line.cut_by(k) == earlier.cut_by(k) and line.due_before(k) == earlier.due_before(k)
  }
}

// True if the line records what the term at that position saw and took, and keeps its past.
spec fn is_recorded(line: ObjectSettlement, earlier: ObjectSettlement, position: Int) -> Bool {
  line.continues(earlier)
    and has_same_past(line, earlier, position)
    and line.due_before(position) == earlier.paid.units
    and line.cut_by(position) == earlier.paid.units - line.paid.units
}

proof fn cut_is_recorded(
  line: ObjectSettlement,
  earlier: ObjectSettlement,
  amount: Amount,
  policy: Policy,
  position: Size,
) {
  require position < policy.terms.size and earlier.adds_up() and earlier.cites(policy, position)
  require is_cut(line, earlier, amount, policy.terms[position], position)
  claim is_recorded(line, earlier, position)
}

proof fn cuts_are_recorded(
  earlier: [ObjectSettlement],
  lines: [ObjectSettlement],
  rows: [Size],
  cuts: [Amount],
  policy: Policy,
  position: Size,
) {
  require position < policy.terms.size
  require every line in earlier {
    line.adds_up() and line.cites(policy, position) and line.is_in_order()
  }

  require are_rows_due(rows, policy.terms[position].scope, earlier)
  require are_cut(lines, earlier, rows, cuts, policy.terms[position], position)
  claim every i, line in lines { is_recorded(line, earlier[i], position) }
  claim every line in lines {
    line.adds_up() and line.cites(policy, position + 1) and line.is_in_order()
  }

  prove every i, row in rows { is_recorded(lines[row], earlier[row], position) } by {
    cut_is_recorded(lines[row], earlier[row], cuts[i], policy, position)
  }
}

proof fn dues_fit(lines: [ObjectSettlement], scope: Scope, rows: [Size], dues: [Amount]) {
  require have_a_total(lines) and every line in lines { line.adds_up() }
  require are_rows_due(rows, scope, lines)
  require dues.size == rows.size and every i, row in rows { dues[i] == lines[row].paid }
  claim dues.sum(due => due.units) <= Int.max_value()

  spec all_dues = lines.map(line => if scope.covers(line.object) { line.paid.units } else { 0 })
  sum_is_picked(all_dues, rows)
  prove picked(all_dues, rows) == dues.map(due => due.units)
}

// A term that's applied to the rows on which something is due has been applied to all the lines.
proof fn term_is_applied(
  earlier: [ObjectSettlement],
  lines: [ObjectSettlement],
  rows: [Size],
  dues: [Amount],
  cuts: [Amount],
  term: Term,
  position: Size,
  is_chosen: Bool,
) {
  require lines.size <= Size.max_items() and are_rows_due(rows, term.scope, earlier)
  require dues.size == rows.size and every i, row in rows { dues[i] == earlier[row].paid }
  require is_right_cut(term, dues.map(due => due.units), cuts.map(cut => cut.units), is_chosen)
  require are_cut(lines, earlier, rows, cuts, term, position)
  require every i, line in lines { is_recorded(line, earlier[i], position) }

  spec all_dues = dues_before(lines, term.scope, position)
  spec all_cuts = cuts_at(lines, position)

  claim is_right_cut(term, all_dues, all_cuts, is_chosen) and is_within(lines, term)
  claim all_dues.sum() == dues.sum(due => due.units)
  claim all_cuts.sum() == cuts.sum(cut => cut.units)

  prove picked(all_dues, rows) == dues.map(due => due.units)
  prove picked(all_cuts, rows) == cuts.map(cut => cut.units)
  cuts_spread(term, all_dues, all_cuts, rows, is_chosen)
  limit_is_met(lines, term, all_dues, all_cuts, is_chosen)
}

proof fn cuts_spread(term: Term, dues: [Int], cuts: [Int], rows: [Size], is_chosen: Bool) {
  require cuts.size == dues.size and are_ascending(rows, dues.size)
  require every i, due in dues {
    if any row in rows { row == i } { due > 0 } else { due == 0 and cuts[i] == 0 }
  }

  require is_right_cut(term, picked(dues, rows), picked(cuts, rows), is_chosen)
  claim is_right_cut(term, dues, cuts, is_chosen)
  claim dues.sum() == picked(dues, rows).sum() and cuts.sum() == picked(cuts, rows).sum()

  // The rows hold all that's due and all that's cut, so the term sees the same amounts either way.
  sum_is_picked(dues, rows)
  sum_is_picked(cuts, rows)
  prove every i, row in rows {
    picked(dues, rows)[i] == dues[row] and picked(cuts, rows)[i] == cuts[row]
  }

  if term.kind is not :limit_per_object { shares_spread(cuts.sum(), dues, cuts, rows) }
}

proof fn past_is_kept(
  earlier: [ObjectSettlement],
  lines: [ObjectSettlement],
  scope: Scope,
  k: Int,
  position: Int,
) {
  require lines.size == earlier.size and 0 <= k < position
  require every i, line in lines {
    line.continues(earlier[i]) and has_same_past(line, earlier[i], position)
  }

  claim dues_before(lines, scope, k) == dues_before(earlier, scope, k)
  claim cuts_at(lines, k) == cuts_at(earlier, k)
}

proof fn limit_is_met(
  lines: [ObjectSettlement],
  term: Term,
  dues: [Int],
  cuts: [Int],
  is_chosen: Bool,
) {
  require dues.size == lines.size and is_right_cut(term, dues, cuts, is_chosen)
  require every i, line in lines {
    dues[i] - cuts[i] == if term.scope.covers(line.object) { line.paid.units } else { 0 }
  }

  claim is_within(lines, term)
}

proof fn limit_stays_met(earlier: [ObjectSettlement], lines: [ObjectSettlement], term: Term) {
  require lines.size == earlier.size and is_within(earlier, term)
  require every i, line in lines { line.continues(earlier[i]) }
  claim is_within(lines, term)
}

// Until the deductible's turn, what's due in a run is just what the limits leave.
proof fn due_is_left_by_limits(
  run: [ObjectSettlement],
  lines: [ObjectSettlement],
  terms: [Term],
  steps: [Step],
  deductible: Size?,
  k: Int,
) {
  require run.size == lines.size <= Size.max_items()
  require steps.size == terms.size and 0 <= k < terms.size
  require every i, line in run {
    line.object == lines[i].object and line.due_before(0) == lines[i].due_before(0)
  }

  require every j, term in terms { was_applied(run, term, j, steps[j], deductible == j) }
  require if deductible is some(position) { k <= position }
  claim every i, line in run { line.due_before(k) == left_with(lines, terms, none, k)[i] }
  claim dues_before(run, terms[k].scope, k)
    == in_scope(left_with(lines, terms, none, k), lines, terms[k].scope)

  if k > 0 {
    due_is_left_by_limits(run, lines, terms, steps, deductible, k - 1)
    limits_go_on(run, lines, terms, k)
  }
}

// If a run has followed the limits so far, it still does after a term that takes no deductible.
proof fn limits_go_on(run: [ObjectSettlement], lines: [ObjectSettlement], terms: [Term], k: Int) {
  require run.size == lines.size <= Size.max_items() and 0 < k <= terms.size

  spec term = terms[k - 1]
  spec left = left_with(lines, terms, none, k - 1)

  require every i, line in run { line.due_before(k - 1) == left[i] }
  require is_right_cut(term, in_scope(left, lines, term.scope), cuts_at(run, k - 1), false)

  claim every i, line in run { line.due_before(k) == left_with(lines, terms, none, k)[i] }

  prove every line in run {
    line.due_before(k) == line.due_before(k - 1) - line.cut_by(k - 1)
  }
}

// If even the largest deductible takes nothing, then nothing was due in any one's scope.
proof fn largest_is_borne(lines: [ObjectSettlement], terms: [Term], steps: [Step], chosen: Size?) {
  require lines.size <= Size.max_items() and steps.size == terms.size
  require every line in lines { line.adds_up() }
  require every k, term in terms { was_applied(lines, term, k, steps[k], steps[k].cut > 0) }
  require every j, term in terms {
    if term.kind is :deductible {
      chosen is some(k)
        and k < terms.size
        and terms[k].kind is :deductible
        and would_take(lines, terms, j) <= steps[k].cut.units
    }
  }

  claim bears_a_deductible(lines, terms, steps)

  if every k, term in terms { term.kind is not :deductible or steps[k].cut == 0 } {
    prove every k, term in terms {
      if term.kind is :deductible and term.amount > 0 {
        every line in lines { line.paid == 0 or not term.scope.covers(line.object) }
      }
    } by {
      due_is_left_by_limits(lines, lines, terms, steps, none, k)
      unpaid_if_not_due(lines, term.scope, k)
    }
  }
}

proof fn unpaid_if_not_due(lines: [ObjectSettlement], scope: Scope, k: Int) {
  require every line in lines { line.adds_up() }
  require dues_before(lines, scope, k).sum() <= 0
  claim every line in lines { line.paid == 0 or not scope.covers(line.object) }
}
