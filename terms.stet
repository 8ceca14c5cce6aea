// Applies a policy's terms to what's due for each object.

part proofs/terms

import ./cut { cuts_by, cuts_spread, is_right_cut, left_after, right_cut_leaves }
import ./deductible {
  bears_a_deductible, choice_stands, choose_deductible, is_best, is_right_choice, left_with,
  pays_least, same_trials, same_until_taken, takes_best_deductible, takes_one_deductible, would_pay,
  would_take,
}
import ./lookup {
  Index, are_rows_due, dues_fit, in_scope, index_of, is_index_of, is_indexed, rows_due,
}
import ./money { Amount, are_ascending, picked }
import ./policy { Policy, Scope, Term }
import ./settlement { ObjectSettlement, Reduction, Step, have_a_total, paid_under }
import ./warning { cuts_are_cited, holds, is_held_from, needs_warning, order_warnings }

// Applies all the limits and one deductible, in their stated order.
pub fn apply_terms(edit lines: [ObjectSettlement], policy: Policy) -> List<Step> {
  proved require have_a_total(lines) and policy.is_valid() and lines.size == policy.objects.size
  proved require every i, line in lines { line.object == policy.objects[i].id }
  proved require every line in lines {
    line.adds_up() and line.cites(policy, 0) and line.is_in_order() and line.rounding is none
  }

  claim result.size == policy.terms.size and lines.size == old lines.size
  claim every i, line in lines { line.continues((old lines)[i]) }
  claim every line in lines { line.adds_up() and line.cites(policy, policy.terms.size) }
  claim every line in lines { line.is_in_order() }
  claim every k, term in policy.terms { was_applied(lines, term, k, result[k], result[k].cut > 0) }
  claim every term in policy.terms { is_within(lines, term) }
  claim takes_one_deductible(policy.terms, result)
  claim takes_best_deductible(lines, policy.terms, result)
  claim pays_least(lines, policy.terms)
  claim bears_a_deductible(lines, policy.terms, result)
  claim every k, step in result {
    step.has_order_warning == needs_warning(lines, policy.terms, result, k)
  }

  index = index_of(lines)
  chosen = choose_deductible(lines, index, policy.terms)
  applied = apply_in_order(edit lines, index, policy, chosen)

  proof cuts_are_cited(lines, policy)
  warnings = order_warnings(lines, index, policy.terms, applied)
  steps = List.filled_by(applied.size, k => Step { ..applied[k], has_order_warning: warnings[k] })

  proof warnings_change_nothing(lines, policy.terms, applied, steps, chosen)
  proof choice_stands(old lines, lines, policy.terms, chosen)
  proof best_is_taken(lines, policy.terms, steps, chosen)
  proof best_is_borne(lines, policy.terms, steps, chosen)
  steps
}

// Applies each limit, and the deductible at the given position. No term raises a payment, so a
// limit that has been met stays met.
fn apply_in_order(
  edit lines: [ObjectSettlement],
  index: Index,
  policy: Policy,
  deductible: Size?,
) -> List<Step> {
  proved require have_a_total(lines) and is_index_of(index, lines)
  proved require every term in policy.terms { is_indexed(term.scope, index) }
  proved require every line in lines {
    line.adds_up() and line.cites(policy, 0) and line.is_in_order() and line.rounding is none
  }

  claim result.size == policy.terms.size and lines.size == old lines.size
  claim every i, line in lines { line.continues((old lines)[i]) }
  claim every line in lines { line.adds_up() and line.cites(policy, policy.terms.size) }
  claim every line in lines { line.is_in_order() }
  claim every k, term in policy.terms { was_applied(lines, term, k, result[k], deductible == k) }
  claim every term in policy.terms { is_within(lines, term) }

  var steps = List<Step>()
  for position in 0..policy.terms.size {
    invariant steps.size == position and lines.size == old lines.size

    // A later term changes neither the record of an earlier one, nor that its limit is met.
    invariant every k in 0..position {
      was_applied(lines, policy.terms[k], k, steps[k], deductible == k)
        and is_within(lines, policy.terms[k])
    }

    spec earlier = lines
    step = apply(edit lines, index, policy, position, is_chosen: deductible == position)
    prove every k in 0..position {
      was_applied(lines, policy.terms[k], k, steps[k], deductible == k)
    } by {
      past_is_kept(earlier, lines, policy.terms[k].scope, k, position)
    }

    prove every k in 0..position { is_within(lines, policy.terms[k]) } by {
      limit_stays_met(earlier, lines, policy.terms[k])
    }

    steps.push(step)
  }

  steps
}

// Applies the term at that position.
fn apply(
  edit lines: [ObjectSettlement],
  index: Index,
  policy: Policy,
  position: Size,
  is_chosen: Bool,
) -> Step {
  require position < policy.terms.size
  proved require have_a_total(lines) and is_index_of(index, lines)
  proved require every term in policy.terms { is_indexed(term.scope, index) }
  proved require every line in lines {
    line.adds_up() and line.cites(policy, position) and line.is_in_order() and line.rounding is none
  }

  claim lines.size == old lines.size
  claim every i, line in lines {
    line.continues((old lines)[i]) and has_same_past(line, (old lines)[i], position)
  }

  claim every line in lines { line.adds_up() and line.cites(policy, position + 1) }
  claim every line in lines { line.is_in_order() }
  claim was_applied(lines, policy.terms[position], position, result, is_chosen)
  claim is_within(lines, policy.terms[position])

  term = policy.terms[position]
  rows = rows_due(term.scope, lines, index)
  dues = rows.map(row => lines[row].paid)
  proof dues_fit(lines, term.scope, rows, dues)

  cuts = cuts_by(term, dues, is_chosen)
  take_off(edit lines, rows, cuts, term, position)
  proof cuts_are_recorded(old lines, lines, rows, cuts, policy, position)
  proof term_is_applied(old lines, lines, rows, dues, cuts, term, position, is_chosen)
  Step { clause: term.clause, due: dues.sum(), cut: cuts.sum() }
}

// Takes each cut off the line in its row.
fn take_off(
  edit lines: [ObjectSettlement],
  rows: [Size],
  cuts: [Amount],
  term: Term,
  position: Size,
) {
  proved require cuts.size == rows.size and are_ascending(rows, lines.size)
  proved require every line in lines { line.adds_up() }
  proved require every i, row in rows { cuts[i] <= lines[row].paid }
  claim are_cut(lines, old lines, rows, cuts, term, position)

  for i, amount in cuts {
    invariant are_cut(lines, old lines, rows[..i], cuts[..i], term, position)

    if amount > 0 {
      lines[rows[i]].reduce(Reduction { clause: term.clause, term: position, amount })
    }
  }
}

// The cents that were due on each line in the scope before the term at position `k`.
pub spec fn dues_before(lines: [ObjectSettlement], scope: Scope, k: Int) -> [Int] {
  lines.map(line => if scope.covers(line.object) { line.due_before(k) } else { 0 })
}

// The cents that the term at position `k` took from each line.
pub spec fn cuts_at(lines: [ObjectSettlement], k: Int) -> [Int] {
  lines.map(line => line.cut_by(k))
}

// True if the term at position `k` was applied to what the earlier ones left, as its step says.
pub spec fn was_applied(
  lines: [ObjectSettlement],
  term: Term,
  k: Int,
  step: Step,
  is_chosen: Bool,
) -> Bool {
  dues = dues_before(lines, term.scope, k)
  cuts = cuts_at(lines, k)
  is_right_cut(term, dues, cuts, is_chosen)
    and step.clause == term.clause
    and step.due.units == dues.sum()
    and step.cut.units == cuts.sum()
}

// True if what's paid in the end is within the term's limit, if it has one.
pub spec fn is_within(lines: [ObjectSettlement], term: Term) -> Bool {
  match term.kind {
    :deductible => true
    :limit | :yearly_limit => paid_under(lines, term.scope) <= term.amount.units
    :limit_per_object => every line in lines {
      if term.scope.covers(line.object) { line.paid <= term.amount }
    }
  }
}
