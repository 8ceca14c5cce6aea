// Why applying one term leaves true what was shown for the earlier ones.

part of terms

// True if `line` is `earlier` with the amount taken off by that term.
spec fn is_cut(
  line: ObjectSettlement,
  earlier: ObjectSettlement,
  amount: Amount,
  term: Term,
  position: Size,
) -> Bool {
  reduction = Reduction { clause: term.clause, term: position, amount }
  line.continues(earlier)
    and line.paid.units == earlier.paid.units - amount.units
    and line.unpaid.units == earlier.unpaid.units + amount.units
    and line.reductions
      == if amount > 0 { earlier.reductions + [reduction] } else { earlier.reductions }
}

// True if the terms before that position saw and took the same amounts on both lines.
spec fn has_same_past(line: ObjectSettlement, earlier: ObjectSettlement, position: Int) -> Bool {
  every k in 0..position {
    line.cut_by(k) == earlier.cut_by(k) and line.due_before(k) == earlier.due_before(k)
  }
}

proof fn cut_is_recorded(
  line: ObjectSettlement,
  earlier: ObjectSettlement,
  amount: Amount,
  policy: Policy,
  position: Size,
) {
  require position < policy.terms.size and earlier.adds_up() and earlier.cites(policy, position)
  require is_cut(line, earlier, amount, policy.terms[position], position)
  claim has_same_past(line, earlier, position)
  claim line.cut_by(position) == amount.units and line.due_before(position) == earlier.paid.units
}

proof fn past_is_kept(
  earlier: [ObjectSettlement],
  lines: [ObjectSettlement],
  scope: Scope,
  k: Int,
  position: Int,
) {
  require lines.size == earlier.size and 0 <= k < position
  require every i, line in lines {
    line.continues(earlier[i]) and has_same_past(line, earlier[i], position)
  }

  claim dues_before(lines, scope, k) == dues_before(earlier, scope, k)
  claim cuts_at(lines, k) == cuts_at(earlier, k)
}

proof fn limit_is_met(
  lines: [ObjectSettlement],
  term: Term,
  dues: [Amount],
  cuts: [Amount],
  is_chosen: Bool,
) {
  require dues.size == cuts.size == lines.size and lines.size <= Size.max_items()
  require is_right_cut(term, dues.map(due => due.units), cuts.map(cut => cut.units), is_chosen)
  require every i, line in lines {
    dues[i].units - cuts[i].units
      == if term.scope.covers(line.object) { line.paid.units } else { 0 }
  }

  claim is_within(lines, term)
}

proof fn limit_stays_met(earlier: [ObjectSettlement], lines: [ObjectSettlement], term: Term) {
  require lines.size == earlier.size and is_within(earlier, term)
  require every i, line in lines { line.continues(earlier[i]) }
  claim is_within(lines, term)
}

// Until the deductible's turn, what's due in a run is just what the limits leave.
proof fn due_is_left_by_limits(
  run: [ObjectSettlement],
  lines: [ObjectSettlement],
  terms: [Term],
  steps: [Step],
  deductible: Size?,
  k: Int,
) {
  require run.size == lines.size <= Size.max_items()
  require steps.size == terms.size and 0 <= k < terms.size
  require every i, line in run {
    line.object == lines[i].object and line.due_before(0) == lines[i].due_before(0)
  }

  require every j, term in terms { was_applied(run, term, j, steps[j], deductible == j) }
  require if deductible is some(position) { k <= position }
  claim every i, line in run { line.due_before(k) == left_by_limits(lines, terms, k)[i] }
  claim dues_before(run, terms[k].scope, k)
    == in_scope(left_by_limits(lines, terms, k), lines, terms[k].scope)

  if k > 0 {
    due_is_left_by_limits(run, lines, terms, steps, deductible, k - 1)
    limits_go_on(run, lines, terms, k)
  }
}

// If a run has followed the limits so far, it still does after a term that takes no deductible.
proof fn limits_go_on(run: [ObjectSettlement], lines: [ObjectSettlement], terms: [Term], k: Int) {
  require run.size == lines.size <= Size.max_items() and 0 < k <= terms.size

  spec term = terms[k - 1]
  spec left = left_by_limits(lines, terms, k - 1)

  require every i, line in run { line.due_before(k - 1) == left[i] }
  require is_right_cut(term, in_scope(left, lines, term.scope), cuts_at(run, k - 1), false)

  claim every i, line in run { line.due_before(k) == left_by_limits(lines, terms, k)[i] }

  prove every line in run {
    line.due_before(k) == line.due_before(k - 1) - line.cut_by(k - 1)
  }
}

// If even the largest deductible takes nothing, then nothing was due in any one's scope.
proof fn largest_is_borne(lines: [ObjectSettlement], terms: [Term], steps: [Step], chosen: Size?) {
  require lines.size <= Size.max_items() and steps.size == terms.size
  require every line in lines { line.adds_up() }
  require every k, term in terms { was_applied(lines, term, k, steps[k], steps[k].cut > 0) }
  require every j, term in terms {
    if term.kind is :deductible {
      chosen is some(k)
        and k < terms.size
        and terms[k].kind is :deductible
        and would_take(lines, terms, j) <= steps[k].cut.units
    }
  }

  claim bears_a_deductible(lines, terms, steps)

  if every k, term in terms { term.kind is not :deductible or steps[k].cut == 0 } {
    prove every k, term in terms {
      if term.kind is :deductible and term.amount > 0 {
        every line in lines { line.paid == 0 or not term.scope.covers(line.object) }
      }
    } by {
      due_is_left_by_limits(lines, lines, terms, steps, none, k)
      unpaid_if_not_due(lines, term.scope, k)
    }
  }
}

proof fn unpaid_if_not_due(lines: [ObjectSettlement], scope: Scope, k: Int) {
  require every line in lines { line.adds_up() }
  require dues_before(lines, scope, k).sum() <= 0
  claim every line in lines { line.paid == 0 or not scope.covers(line.object) }
}
