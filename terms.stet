// Applies a policy's terms to what's due for each object.

part deductible, proofs/deductible, proofs/terms

import ./cut { cuts_by, cuts_spread, deductible_lowers, is_right_cut, left_after, right_cut_leaves }
import ./lookup {
  Index, are_rows_due, covers_row, dues_fit, in_scope, index_of, is_index_of, is_indexed,
  is_one_to_one, rows_due, rows_where,
}
import ./money { Amount, are_ascending, nothing_is_shared, picked, sum_is_picked }
import ./policy { Policy, Scope, Term }
import ./settlement { ObjectSettlement, Reduction, Step, have_a_total, paid_under }
import ./warning { cuts_are_cited, holds, is_held_from, needs_warning, order_warnings }

// Applies all the limits and one deductible, in their stated order.
pub fn apply_terms(edit lines: [ObjectSettlement], policy: Policy) -> List<Step> {
  proved require have_a_total(lines) and policy.is_valid() and lines.size == policy.objects.size
  proved require every i, line in lines { line.object == policy.objects[i].id }
  proved require every line in lines {
    line.adds_up() and line.cites(policy, 0) and line.is_in_order() and line.rounding is none
  }

  claim result.size == policy.terms.size and lines.size == old lines.size
  claim every i, line in lines { line.continues((old lines)[i]) }
  claim every line in lines { line.adds_up() and line.cites(policy, policy.terms.size) }
  claim every line in lines { line.is_in_order() }
  claim every k, term in policy.terms { was_applied(lines, term, k, result[k], result[k].cut > 0) }
  claim every term in policy.terms { is_within(lines, term) }
  claim takes_one_deductible(policy.terms, result)
  claim takes_best_deductible(lines, policy.terms, result)
  claim pays_least(lines, policy.terms)
  claim bears_a_deductible(lines, policy.terms, result)
  claim every k, step in result {
    step.has_order_warning == needs_warning(lines, policy.terms, result, k)
  }

  index = index_of(lines)
  chosen = choose_deductible(lines, index, policy.terms)
  applied = apply_in_order(edit lines, index, policy, chosen)

  proof cuts_are_cited(lines, policy)
  warnings = order_warnings(lines, index, policy.terms, applied)
  steps = List.filled_by(applied.size, k => Step { ..applied[k], has_order_warning: warnings[k] })

  proof warnings_change_nothing(lines, policy.terms, applied, steps, chosen)
  proof choice_stands(old lines, lines, policy.terms, chosen)
  proof best_is_taken(lines, policy.terms, steps, chosen)
  proof best_is_borne(lines, policy.terms, steps, chosen)
  steps
}

// Applies each limit, and the deductible at the given position. No term raises a payment, so a
// limit that has been met stays met.
fn apply_in_order(
  edit lines: [ObjectSettlement],
  index: Index,
  policy: Policy,
  deductible: Size?,
) -> List<Step> {
  proved require have_a_total(lines) and is_index_of(index, lines)
  proved require every term in policy.terms { is_indexed(term.scope, index) }
  proved require every line in lines {
    line.adds_up() and line.cites(policy, 0) and line.is_in_order() and line.rounding is none
  }

  claim result.size == policy.terms.size and lines.size == old lines.size
  claim every i, line in lines { line.continues((old lines)[i]) }
  claim every line in lines { line.adds_up() and line.cites(policy, policy.terms.size) }
  claim every line in lines { line.is_in_order() }
  claim every k, term in policy.terms { was_applied(lines, term, k, result[k], deductible == k) }
  claim every term in policy.terms { is_within(lines, term) }

  var steps = List<Step>()
  for position in 0..policy.terms.size {
    invariant steps.size == position and lines.size == old lines.size

    // A later term changes neither the record of an earlier one, nor that its limit is met.
    invariant every k in 0..position {
      was_applied(lines, policy.terms[k], k, steps[k], deductible == k)
        and is_within(lines, policy.terms[k])
    }

    spec earlier = lines
    step = apply(edit lines, index, policy, position, is_chosen: deductible == position)
    prove every k in 0..position {
      was_applied(lines, policy.terms[k], k, steps[k], deductible == k)
    } by {
      past_is_kept(earlier, lines, policy.terms[k].scope, k, position)
    }

    prove every k in 0..position { is_within(lines, policy.terms[k]) } by {
      limit_stays_met(earlier, lines, policy.terms[k])
    }

    steps.push(step)
  }

  steps
}

// Applies the term at that position.
fn apply(
  edit lines: [ObjectSettlement],
  index: Index,
  policy: Policy,
  position: Size,
  is_chosen: Bool,
) -> Step {
  require position < policy.terms.size
  proved require have_a_total(lines) and is_index_of(index, lines)
  proved require every term in policy.terms { is_indexed(term.scope, index) }
  proved require every line in lines {
    line.adds_up() and line.cites(policy, position) and line.is_in_order() and line.rounding is none
  }

  claim lines.size == old lines.size
  claim every i, line in lines {
    line.continues((old lines)[i]) and has_same_past(line, (old lines)[i], position)
  }

  claim every line in lines { line.adds_up() and line.cites(policy, position + 1) }
  claim every line in lines { line.is_in_order() }
  claim was_applied(lines, policy.terms[position], position, result, is_chosen)
  claim is_within(lines, policy.terms[position])

  term = policy.terms[position]
  rows = rows_due(term.scope, lines, index)
  dues = rows.map(row => lines[row].paid)
  proof dues_fit(lines, term.scope, rows, dues)

  cuts = cuts_by(term, dues, is_chosen)
  take_off(edit lines, rows, cuts, term, position)
  proof cuts_are_recorded(old lines, lines, rows, cuts, policy, position)
  proof term_is_applied(old lines, lines, rows, dues, cuts, term, position, is_chosen)
  Step { clause: term.clause, due: dues.sum(), cut: cuts.sum() }
}

// Takes each cut off the line in its row.
fn take_off(
  edit lines: [ObjectSettlement],
  rows: [Size],
  cuts: [Amount],
  term: Term,
  position: Size,
) {
  proved require cuts.size == rows.size and are_ascending(rows, lines.size)
  proved require every line in lines { line.adds_up() }
  proved require every i, row in rows { cuts[i] <= lines[row].paid }
  claim are_cut(lines, old lines, rows, cuts, term, position)

  for i, amount in cuts {
    invariant are_cut(lines, old lines, rows[..i], cuts[..i], term, position)

    if amount > 0 {
      lines[rows[i]].reduce(Reduction { clause: term.clause, term: position, amount })
    }
  }
}

// The cents that were due on each line in the scope before the term at position `k`.
pub spec fn dues_before(lines: [ObjectSettlement], scope: Scope, k: Int) -> [Int] {
  lines.map(line => if scope.covers(line.object) { line.due_before(k) } else { 0 })
}

// The cents that the term at position `k` took from each line.
pub spec fn cuts_at(lines: [ObjectSettlement], k: Int) -> [Int] {
  lines.map(line => line.cut_by(k))
}

// True if the term at position `k` was applied to what the earlier ones left, as its step says.
pub spec fn was_applied(
  lines: [ObjectSettlement],
  term: Term,
  k: Int,
  step: Step,
  is_chosen: Bool,
) -> Bool {
  dues = dues_before(lines, term.scope, k)
  cuts = cuts_at(lines, k)
  is_right_cut(term, dues, cuts, is_chosen)
    and step.clause == term.clause
    and step.due.units == dues.sum()
    and step.cut.units == cuts.sum()
}

// True if what's paid in the end is within the term's limit, if it has one.
pub spec fn is_within(lines: [ObjectSettlement], term: Term) -> Bool {
  match term.kind {
    :deductible => true
    :limit | :yearly_limit => paid_under(lines, term.scope) <= term.amount.units
    :limit_per_object => every line in lines {
      if term.scope.covers(line.object) { line.paid <= term.amount }
    }
  }
}

// True if one of the deductibles, if there are any, is taken in full, and no two take anything.
pub spec fn takes_one_deductible(terms: [Term], steps: [Step]) -> Bool {
  steps.size == terms.size
    and (terms.all(term => term.kind is not :deductible) or any k, term in terms {
      term.kind is :deductible
        and steps[k].cut == min(term.amount, steps[k].due)
        and every j, other in terms {
          if j != k and other.kind is :deductible { steps[j].cut == 0 }
        }
    })
}

// True if some deductible takes something, whenever one above zero covers an object that's paid.
pub spec fn bears_a_deductible(lines: [ObjectSettlement], terms: [Term], steps: [Step]) -> Bool {
  applies = any term in terms {
    term.kind is :deductible
      and term.amount > 0
      and any line in lines { line.paid > 0 and term.scope.covers(line.object) }
  }

  steps.size == terms.size
    and if applies {
      any k, term in terms { term.kind is :deductible and steps[k].cut > 0 }
    }
}

// The cents that would be due on each line before the term at position `k`, if the policy had only
// its limits and the given deductible. Of the lines, this reads just the objects and what the cap
// at the insured value left.
pub spec fn left_with(lines: [ObjectSettlement], terms: [Term], deductible: Int?, k: Int) -> [Int] {
  require lines.size <= Size.max_items()
  claim result.size == lines.size

  if not (0 < k <= terms.size) { return lines.map(line => line.due_before(0)) }

  term = terms[k - 1]
  left = left_with(lines, terms, deductible, k - 1)
  left_after(term, left, in_scope(left, lines, term.scope), is_chosen: deductible == k - 1)
}

// The cents that the deductible at position `k` would take, if it were the policy's only one.
pub spec fn would_take(lines: [ObjectSettlement], terms: [Term], k: Int) -> Int {
  require lines.size <= Size.max_items() and 0 <= k < terms.size

  min(
    terms[k].amount.units,
    in_scope(left_with(lines, terms, none, k), lines, terms[k].scope).sum(),
  )
}

// The cents that the event would be paid before rounding, if the deductible at position `k` were
// the only one.
pub spec fn would_pay(lines: [ObjectSettlement], terms: [Term], k: Int) -> Int {
  require lines.size <= Size.max_items()

  left_with(lines, terms, k, terms.size).sum()
}

// True if the term at position `k` is a deductible that has something to take.
pub spec fn is_candidate(lines: [ObjectSettlement], terms: [Term], k: Int) -> Bool {
  require lines.size <= Size.max_items()

  0 <= k < terms.size and terms[k].kind is :deductible and would_take(lines, terms, k) > 0
}

// True if the deductible at `j` would leave a lower payment than the one at `k`, or in a tie would
// take more, or in another tie is listed first.
pub spec fn outranks(lines: [ObjectSettlement], terms: [Term], j: Int, k: Int) -> Bool {
  require lines.size <= Size.max_items() and 0 <= j < terms.size and 0 <= k < terms.size

  if would_pay(lines, terms, j) != would_pay(lines, terms, k) {
    would_pay(lines, terms, j) < would_pay(lines, terms, k)
  } else if would_take(lines, terms, j) != would_take(lines, terms, k) {
    would_take(lines, terms, j) > would_take(lines, terms, k)
  } else {
    j < k
  }
}

// True if the deductible at position `k` has something to take, and no such other outranks it.
pub spec fn is_best(lines: [ObjectSettlement], terms: [Term], k: Int) -> Bool {
  require lines.size <= Size.max_items()

  is_candidate(lines, terms, k) and every j in 0..terms.size {
    if is_candidate(lines, terms, j) { not outranks(lines, terms, j, k) }
  }
}

// True if the best deductible takes what it would as the only one, and the others take nothing.
pub spec fn takes_best_deductible(lines: [ObjectSettlement], terms: [Term], steps: [Step]) -> Bool {
  require lines.size <= Size.max_items()

  steps.size == terms.size and every k, term in terms {
    if term.kind is :deductible {
      steps[k].cut.units == if is_best(lines, terms, k) { would_take(lines, terms, k) } else { 0 }
    }
  }
}

// True if no deductible that had something to take would have left less before rounding.
pub spec fn pays_least(lines: [ObjectSettlement], terms: [Term]) -> Bool {
  require lines.size <= Size.max_items()

  every k in 0..terms.size {
    if is_candidate(lines, terms, k) {
      lines.sum(line => line.paid.units - line.rounded_by()) <= would_pay(lines, terms, k)
    }
  }
}
