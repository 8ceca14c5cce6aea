// Warns where the order of the limits may have cost the policyholder money.

import ./lookup { Index, covers_same_rows, is_index_of, is_indexed, rows_where }
import ./policy { Policy, Term, is_group_limit }
import ./settlement { ObjectSettlement, Step }

// True if the term at position `k` is a limit that holds the line's object.
pub spec fn holds(term: Term, k: Int, step: Step, line: ObjectSettlement) -> Bool {
  match term.kind {
    :deductible => false
    :limit | :yearly_limit => term.scope.covers(line.object) and step.cut > 0
    :limit_per_object => line.cut_by(k) > 0
  }
}

// True if a limit at position `start` or later holds the line's object.
pub spec fn is_held_from(line: ObjectSettlement, terms: [Term], steps: [Step], start: Int) -> Bool {
  require steps.size == terms.size

  any k, term in terms { k >= start and holds(term, k, steps[k], line) }
}

// True if the term at position `k` is a group limit that cut something, and later limits hold some,
// but not all, of the objects on which it left something due.
pub spec fn needs_warning(lines: [ObjectSettlement], terms: [Term], steps: [Step], k: Int) -> Bool {
  require 0 <= k < terms.size == steps.size

  (terms[k].kind is :limit | :yearly_limit)
    and steps[k].cut > 0
    and (any line in lines {
      leaves_due(terms[k], k, line) and is_held_from(line, terms, steps, k + 1)
    })
    and any line in lines {
      leaves_due(terms[k], k, line) and not is_held_from(line, terms, steps, k + 1)
    }
}

// True if the term at position `k` covers the line's object, and left something due on it.
pub spec fn leaves_due(term: Term, k: Int, line: ObjectSettlement) -> Bool {
  term.scope.covers(line.object) and line.due_before(k + 1) > 0
}

// Returns whether each step needs a warning, once all the terms have been applied to the lines.
pub fn order_warnings(
  lines: [ObjectSettlement],
  index: Index,
  terms: [Term],
  steps: [Step],
) -> List<Bool> {
  require steps.size == terms.size
  proved require is_index_of(index, lines) and every term in terms { is_indexed(term.scope, index) }
  proved require every line in lines {
    line.adds_up() and line.is_in_order() and line.rounding is none
  }

  proved require every k, term in terms { cuts_only_in_scope(lines, term, k) }
  claim result.size == terms.size
  claim every k, has_warning in result { has_warning == needs_warning(lines, terms, steps, k) }

  var warnings = List.filled(terms.size, false), is_held = List.filled(lines.size, false)
  for position, term in reverse terms {
    invariant every i, line in lines { is_held[i] == is_held_from(line, terms, steps, position) }

    if is_group_limit(term.kind) and steps[position].cut > 0 {
      warnings[position] = is_partly_held(lines, index, term, position, is_held)
    }

    mark_held(edit is_held, lines, index, term, position, steps[position])
  }

  warnings
}

// True if some, but not all, of the objects on which the term left something due are held.
fn is_partly_held(
  lines: [ObjectSettlement],
  index: Index,
  term: Term,
  position: Size,
  is_held: [Bool],
) -> Bool {
  proved require is_held.size == lines.size
    and is_index_of(index, lines)
    and is_indexed(term.scope, index)
  proved require every line in lines {
    line.adds_up() and line.is_in_order() and line.rounding is none
  }

  claim result
    == ((any i, line in lines { leaves_due(term, position, line) and is_held[i] })
      and any i, line in lines { leaves_due(term, position, line) and not is_held[i] })

  rows = rows_where(term.scope, index, lines, line => line.was_due_after(position))
  rows.any(row => is_held[row]) and rows.any(row => not is_held[row])
}

// Marks the objects that the term at that position holds.
fn mark_held(
  edit is_held: [Bool],
  lines: [ObjectSettlement],
  index: Index,
  term: Term,
  position: Size,
  step: Step,
) {
  proved require is_held.size == lines.size
    and is_index_of(index, lines)
    and is_indexed(term.scope, index)
  proved require cuts_only_in_scope(lines, term, position)
    and every line in lines { line.is_in_order() }
  claim every i, line in lines {
    is_held[i] == ((old is_held)[i] or holds(term, position, step, line))
  }

  if term.kind is :deductible or (is_group_limit(term.kind) and step.cut == 0) { return }

  // No later limit cut an object that isn't held yet, so the search of its reductions is short.
  proof covers_same_rows(term.scope, lines, index)
  rows = rows_where(term.scope, index, is_held, held => not held)
  for at, row in rows {
    invariant every i, line in lines {
      is_held[i]
        == if any done in rows[..at] { done == i } {
          holds(term, position, step, line)
        } else {
          (old is_held)[i]
        }
    }

    is_held[row] = is_group_limit(term.kind) or lines[row].was_cut_by(position)
  }
}

spec fn cuts_only_in_scope(lines: [ObjectSettlement], term: Term, k: Int) -> Bool {
  every line in lines { line.cut_by(k) == 0 or term.scope.covers(line.object) }
}

pub proof fn cuts_are_cited(lines: [ObjectSettlement], policy: Policy) {
  require every line in lines { line.cites(policy, policy.terms.size) }
  claim every k, term in policy.terms { cuts_only_in_scope(lines, term, k) }
}
