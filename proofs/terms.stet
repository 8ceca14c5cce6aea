// Why applying one term leaves true what was shown for the earlier ones.

part of terms

// True if `line` is `earlier` with the amount taken off by that term.
spec fn is_cut(
  line: ObjectSettlement,
  earlier: ObjectSettlement,
  amount: Amount,
  term: Term,
  position: Size,
) -> Bool {
  reduction = Reduction { clause: term.clause, term: position, amount }
  line.continues(earlier)
    and line.paid.units == earlier.paid.units - amount.units
    and line.unpaid.units == earlier.unpaid.units + amount.units
    and line.reductions
      == if amount > 0 { earlier.reductions + [reduction] } else { earlier.reductions }
}

// True if the terms before that position saw and took the same amounts on both lines.
spec fn has_same_past(line: ObjectSettlement, earlier: ObjectSettlement, position: Int) -> Bool {
  every k in 0..position {
    line.cut_by(k) == earlier.cut_by(k) and line.due_before(k) == earlier.due_before(k)
  }
}

proof fn cut_is_recorded(
  line: ObjectSettlement,
  earlier: ObjectSettlement,
  amount: Amount,
  policy: Policy,
  position: Size,
) {
  require position < policy.terms.size and earlier.adds_up() and earlier.cites(policy, position)
  require is_cut(line, earlier, amount, policy.terms[position], position)
  claim has_same_past(line, earlier, position)
  claim line.cut_by(position) == amount.units and line.due_before(position) == earlier.paid.units
}

proof fn past_is_kept(
  earlier: [ObjectSettlement],
  lines: [ObjectSettlement],
  scope: Scope,
  k: Int,
  position: Int,
) {
  require lines.size == earlier.size and 0 <= k < position
  require every i, line in lines {
    line.continues(earlier[i]) and has_same_past(line, earlier[i], position)
  }

  claim dues_before(lines, scope, k) == dues_before(earlier, scope, k)
  claim cuts_at(lines, k) == cuts_at(earlier, k)
}

proof fn limit_stays_met(earlier: [ObjectSettlement], lines: [ObjectSettlement], term: Term) {
  require lines.size == earlier.size and is_within(earlier, term)
  require every i, line in lines { line.continues(earlier[i]) }
  claim is_within(lines, term)
}
