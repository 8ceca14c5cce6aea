// Why a term can skip the lines on which nothing is due, why the steps take the deductible that was
// chosen, and why later terms, warnings and rounding leave true what was shown for a term.

part of terms

// True if `line` is `earlier` with the amount taken off by that term.
spec fn is_cut(
  line: ObjectSettlement,
  earlier: ObjectSettlement,
  amount: Amount,
  term: Term,
  position: Size,
) -> Bool {
  reduction = Reduction { clause: term.clause, term: position, amount }
  line.continues(earlier)
    and line.paid.units == earlier.paid.units - amount.units
    and line.unpaid.units == earlier.unpaid.units + amount.units
    and line.reductions
      == if amount > 0 { earlier.reductions + [reduction] } else { earlier.reductions }
}

// True if the lines are `earlier` with each cut taken off the line in its row.
spec fn are_cut(
  lines: [ObjectSettlement],
  earlier: [ObjectSettlement],
  rows: [Size],
  cuts: [Amount],
  term: Term,
  position: Size,
) -> Bool {
  lines.size == earlier.size
    and cuts.size == rows.size
    and (every i, row in rows {
      row < lines.size and is_cut(lines[row], earlier[row], cuts[i], term, position)
    })
    and every i, line in lines {
      line == earlier[i] or any row in rows { row == i }
    }
}

// True if the terms before that position saw and took the same amounts on both lines.
spec fn has_same_past(line: ObjectSettlement, earlier: ObjectSettlement, position: Int) -> Bool {
  every k in 0..position {
    line.cut_by(k) == earlier.cut_by(k) and line.due_before(k) == earlier.due_before(k)
  }
}

// True if the line records what the term at that position saw and took, and keeps its past.
spec fn is_recorded(line: ObjectSettlement, earlier: ObjectSettlement, position: Int) -> Bool {
  line.continues(earlier)
    and has_same_past(line, earlier, position)
    and line.due_before(position) == earlier.paid.units
    and line.cut_by(position) == earlier.paid.units - line.paid.units
}

proof fn cut_is_recorded(
  line: ObjectSettlement,
  earlier: ObjectSettlement,
  amount: Amount,
  policy: Policy,
  position: Size,
) {
  require position < policy.terms.size and earlier.adds_up() and earlier.cites(policy, position)
  require earlier.rounding is none
    and is_cut(line, earlier, amount, policy.terms[position], position)
  claim is_recorded(line, earlier, position)
}

proof fn cuts_are_recorded(
  earlier: [ObjectSettlement],
  lines: [ObjectSettlement],
  rows: [Size],
  cuts: [Amount],
  policy: Policy,
  position: Size,
) {
  require position < policy.terms.size
  require every line in earlier {
    line.adds_up() and line.cites(policy, position) and line.is_in_order() and line.rounding is none
  }

  require are_rows_due(rows, policy.terms[position].scope, earlier)
  require are_cut(lines, earlier, rows, cuts, policy.terms[position], position)
  claim every i, line in lines { is_recorded(line, earlier[i], position) }
  claim every line in lines {
    line.adds_up() and line.cites(policy, position + 1) and line.is_in_order()
  }

  prove every i, row in rows { is_recorded(lines[row], earlier[row], position) } by {
    cut_is_recorded(lines[row], earlier[row], cuts[i], policy, position)
  }
}

// A term that's applied to the rows on which something is due has been applied to all the lines.
proof fn term_is_applied(
  earlier: [ObjectSettlement],
  lines: [ObjectSettlement],
  rows: [Size],
  dues: [Amount],
  cuts: [Amount],
  term: Term,
  position: Size,
  is_chosen: Bool,
) {
  require lines.size <= Size.max_items() and are_rows_due(rows, term.scope, earlier)
  require dues.size == rows.size and every i, row in rows { dues[i] == earlier[row].paid }
  require is_right_cut(term, dues.map(due => due.units), cuts.map(cut => cut.units), is_chosen)
  require are_cut(lines, earlier, rows, cuts, term, position)
  require every i, line in lines { is_recorded(line, earlier[i], position) }

  spec all_dues = dues_before(lines, term.scope, position)
  spec all_cuts = cuts_at(lines, position)

  claim is_right_cut(term, all_dues, all_cuts, is_chosen) and is_within(lines, term)
  claim all_dues.sum() == dues.sum(due => due.units)
  claim all_cuts.sum() == cuts.sum(cut => cut.units)

  prove picked(all_dues, rows) == dues.map(due => due.units)
  prove picked(all_cuts, rows) == cuts.map(cut => cut.units)
  cuts_spread(term, all_dues, all_cuts, rows, is_chosen)
  limit_is_met(lines, term, all_dues, all_cuts, is_chosen)
}

proof fn past_is_kept(
  earlier: [ObjectSettlement],
  lines: [ObjectSettlement],
  scope: Scope,
  k: Int,
  position: Int,
) {
  require lines.size == earlier.size and 0 <= k < position
  require every i, line in lines {
    line.continues(earlier[i]) and has_same_past(line, earlier[i], position)
  }

  claim dues_before(lines, scope, k) == dues_before(earlier, scope, k)
  claim cuts_at(lines, k) == cuts_at(earlier, k)
}

proof fn limit_is_met(
  lines: [ObjectSettlement],
  term: Term,
  dues: [Int],
  cuts: [Int],
  is_chosen: Bool,
) {
  require dues.size == lines.size and is_right_cut(term, dues, cuts, is_chosen)
  require every i, line in lines {
    dues[i] - cuts[i] == if term.scope.covers(line.object) { line.paid.units } else { 0 }
  }

  claim is_within(lines, term)
}

proof fn limit_stays_met(earlier: [ObjectSettlement], lines: [ObjectSettlement], term: Term) {
  require lines.size == earlier.size and is_within(earlier, term)
  require every i, line in lines { line.continues(earlier[i]) }
  claim is_within(lines, term)
}

// At each step, what's due is what the limits and the chosen deductible leave.
proof fn due_is_left(
  lines: [ObjectSettlement],
  terms: [Term],
  steps: [Step],
  deductible: Int?,
  k: Int,
) {
  require lines.size <= Size.max_items() and steps.size == terms.size and 0 <= k <= terms.size
  require every j, term in terms { was_applied(lines, term, j, steps[j], deductible == j) }
  claim lines.map(line => line.due_before(k)) == left_with(lines, terms, deductible, k)

  if k > 0 {
    due_is_left(lines, terms, steps, deductible, k - 1)
    term_leaves(lines, terms[k - 1], k, steps[k - 1], deductible == k - 1)
  }
}

proof fn term_leaves(lines: [ObjectSettlement], term: Term, k: Int, step: Step, is_chosen: Bool) {
  require was_applied(lines, term, k - 1, step, is_chosen)

  spec before = lines.map(line => line.due_before(k - 1))
  spec after = lines.map(line => line.due_before(k))
  spec dues = in_scope(before, lines, term.scope)

  claim after == left_after(term, before, dues, is_chosen)

  prove every line in lines {
    line.due_before(k) == line.due_before(k - 1) - line.cut_by(k - 1)
  }

  // The cuts that the lines record are the exact ones for these dues.
  prove dues == dues_before(lines, term.scope, k - 1)
  right_cut_leaves(term, before, dues, cuts_at(lines, k - 1), after, is_chosen)
}

// Until the chosen deductible has been taken, a step sees what it would under the limits alone.
proof fn step_would_take(
  lines: [ObjectSettlement],
  terms: [Term],
  steps: [Step],
  chosen: Size?,
  k: Int,
) {
  require lines.size <= Size.max_items() and steps.size == terms.size and 0 <= k < terms.size
  require every j, term in terms { was_applied(lines, term, j, steps[j], chosen == j) }
  require if chosen is some(position) { k <= position }
  claim would_take(lines, terms, k) == min(terms[k].amount, steps[k].due).units

  if chosen is some(position) {
    due_is_left(lines, terms, steps, position, k)
    same_until_taken(lines, terms, position, k)
  } else {
    due_is_left(lines, terms, steps, none, k)
  }

  prove dues_before(lines, terms[k].scope, k)
    == in_scope(left_with(lines, terms, none, k), lines, terms[k].scope)
}

proof fn best_is_taken(lines: [ObjectSettlement], terms: [Term], steps: [Step], chosen: Size?) {
  require lines.size <= Size.max_items() and steps.size == terms.size
  require every line in lines {
    line.due_before(terms.size) == line.paid.units and line.rounding is none
  }

  require every k, term in terms { was_applied(lines, term, k, steps[k], chosen == k) }
  require is_right_choice(lines, terms, chosen)
  claim takes_one_deductible(terms, steps)
  claim takes_best_deductible(lines, terms, steps)
  claim pays_least(lines, terms)

  prove every k, term in terms {
    if term.kind is :deductible {
      steps[k].cut == if chosen == k { min(term.amount, steps[k].due) } else { 0 }
    }
  }

  if chosen is some(best) {
    step_would_take(lines, terms, steps, chosen, best)
    due_is_left(lines, terms, steps, best, terms.size)
    prove lines.sum(line => line.paid.units) == would_pay(lines, terms, best)

    // Position breaks the last tie, so no other deductible is the best too.
    prove every k in 0..terms.size { is_best(lines, terms, k) == (k == best) }
  } else {
    prove every k, term in terms {
      would_take(lines, terms, k) == min(term.amount, steps[k].due).units
    } by {
      step_would_take(lines, terms, steps, none, k)
    }
  }
}

// If no deductible has anything to take, then nothing is paid in any one's scope.
proof fn best_is_borne(lines: [ObjectSettlement], terms: [Term], steps: [Step], chosen: Size?) {
  require lines.size <= Size.max_items() and steps.size == terms.size
  require every line in lines { line.adds_up() and line.rounding is none }
  require every k, term in terms { was_applied(lines, term, k, steps[k], chosen == k) }
  require is_right_choice(lines, terms, chosen) and takes_best_deductible(lines, terms, steps)
  claim bears_a_deductible(lines, terms, steps)

  if chosen is none {
    prove every k, term in terms {
      if term.kind is :deductible and term.amount > 0 {
        every line in lines { line.paid == 0 or not term.scope.covers(line.object) }
      }
    } by {
      step_would_take(lines, terms, steps, none, k)
      unpaid_if_not_due(lines, term.scope, k)
    }
  }
}

proof fn unpaid_if_not_due(lines: [ObjectSettlement], scope: Scope, k: Int) {
  require every line in lines { line.adds_up() and line.rounding is none }
  require dues_before(lines, scope, k).sum() <= 0
  claim every line in lines { line.paid == 0 or not scope.covers(line.object) }
}

proof fn warnings_change_nothing(
  lines: [ObjectSettlement],
  terms: [Term],
  earlier: [Step],
  steps: [Step],
  chosen: Size?,
) {
  require earlier.size == steps.size == terms.size
  require every k, step in steps {
    step.clause == earlier[k].clause and step.due == earlier[k].due and step.cut == earlier[k].cut
  }

  require every k, term in terms { was_applied(lines, term, k, earlier[k], chosen == k) }
  claim every k, term in terms { was_applied(lines, term, k, steps[k], chosen == k) }
  claim every k in 0..terms.size {
    needs_warning(lines, terms, steps, k) == needs_warning(lines, terms, earlier, k)
  }

  // Of a step, only its cut says what it holds.
  prove every line in lines {
    every k, term in terms {
      holds(term, k, steps[k], line) == holds(term, k, earlier[k], line)
    }
  }

  // So the same objects are held after each step.
  prove every k in 0..terms.size {
    every line in lines {
      is_held_from(line, terms, steps, k + 1) == is_held_from(line, terms, earlier, k + 1)
    }
  }
}

// What was shown for the terms depends on the lines' working, which rounding leaves alone.
pub proof fn terms_stand(
  earlier: [ObjectSettlement],
  lines: [ObjectSettlement],
  terms: [Term],
  steps: [Step],
) {
  require lines.size == earlier.size <= Size.max_items() and steps.size == terms.size
  require every i, line in lines {
    line.has_working_of(earlier[i])
      and line.adds_up()
      and earlier[i].adds_up()
      and earlier[i].rounding is none
      and if line.paid > 0 { earlier[i].paid > 0 }
  }

  require every k, term in terms { was_applied(earlier, term, k, steps[k], steps[k].cut > 0) }
  require takes_best_deductible(earlier, terms, steps) and pays_least(earlier, terms)
  require bears_a_deductible(earlier, terms, steps)
  claim every k, term in terms { was_applied(lines, term, k, steps[k], steps[k].cut > 0) }
  claim takes_best_deductible(lines, terms, steps) and pays_least(lines, terms)
  claim bears_a_deductible(lines, terms, steps)
  claim every k in 0..terms.size {
    needs_warning(lines, terms, steps, k) == needs_warning(earlier, terms, steps, k)
  }

  same_trials(earlier, lines, terms)
  prove every k, term in terms {
    dues_before(lines, term.scope, k) == dues_before(earlier, term.scope, k)
      and cuts_at(lines, k) == cuts_at(earlier, k)
  }
}
