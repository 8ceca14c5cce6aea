// Why a trial comes to what would be paid if its deductible were the policy's only one.

part of deductible

// True if no term has been applied to the lines yet, and the index finds all that the terms name.
spec fn can_be_tried(lines: [ObjectSettlement], index: Index, terms: [Term]) -> Bool {
  lines.size <= Size.max_items()
    and have_a_total(lines)
    and is_index_of(index, lines)
    and (every term in terms { is_indexed(term.scope, index) })
    and every line in lines { line.adds_up() and line.due_before(0) == line.paid.units }
}

pub spec fn is_right_choice(lines: [ObjectSettlement], terms: [Term], chosen: Size?) -> Bool {
  require lines.size <= Size.max_items()

  if chosen is some(k) {
    is_best(lines, terms, k)
  } else {
    every k in 0..terms.size { not is_candidate(lines, terms, k) }
  }
}

// True if these are just the candidates before position `end`, with their true figures.
spec fn are_candidates(
  found: [Candidate],
  lines: [ObjectSettlement],
  terms: [Term],
  end: Int,
) -> Bool {
  require lines.size <= Size.max_items()

  (every candidate in found {
    is_candidate(lines, terms, candidate.position)
      and candidate.taken.units == would_take(lines, terms, candidate.position)
      and candidate.paid.units == would_pay(lines, terms, candidate.position)
  })
    and every k in 0..end {
      if is_candidate(lines, terms, k) {
        any candidate in found { candidate.position == k }
      }
    }
}

// True if these are the positions of all the limits from `start` on, in order.
spec fn are_limits_from(positions: [Size], terms: [Term], start: Int) -> Bool {
  are_ascending(positions, terms.size) and every k, term in terms {
    (k >= start and term.kind is not :deductible) == any position in positions { position == k }
  }
}

spec fn Trial.cents(self) -> [Int] { @left.map(due => due.units) }

spec fn Trial.adds_up(self) -> Bool { @total.units == @cents().sum() }

spec fn Trial.matches(self, cents: [Int]) -> Bool { @adds_up() and @cents() == cents }

// As `in_scope`, for a trial, which has no lines.
spec fn in_rows(cents: [Int], scope: Scope, index: Index) -> [Int] {
  claim result.size == cents.size

  range_list(0, cents.size).map(i => if covers_row(scope, index, i) { cents[i] } else { 0 })
}

// True if these are the rows in the scope on which something is due, and their amounts.
spec fn Trial.has_dues(self, scope: Scope, index: Index, rows: [Size], dues: [Amount]) -> Bool {
  are_ascending(rows, @left.size)
    and (every i, due in @left {
      (covers_row(scope, index, i) and due > 0) == any row in rows { row == i }
    })
    and dues.size == rows.size
    and every i, row in rows { dues[i] == @left[row] }
}

// True if `left` is `earlier` with each cut taken off the amount in its row.
spec fn are_lowered(left: [Amount], earlier: [Amount], rows: [Size], cuts: [Amount]) -> Bool {
  left.size == earlier.size
    and cuts.size == rows.size
    and (every i, row in rows {
      row < left.size and left[row].units == earlier[row].units - cuts[i].units
    })
    and every i, due in left {
      due == earlier[i] or any row in rows { row == i }
    }
}

proof fn same_dues(cents: [Int], scope: Scope, lines: [ObjectSettlement], index: Index) {
  require is_index_of(index, lines) and cents.size == lines.size
  claim is_one_to_one(index, lines.size)
  claim in_rows(cents, scope, index) == in_scope(cents, lines, scope)
}

proof fn dues_are_found(trial: Trial, scope: Scope, index: Index, rows: [Size], dues: [Amount]) {
  require trial.adds_up() and trial.has_dues(scope, index, rows, dues)

  spec all_dues = in_rows(trial.cents(), scope, index)

  claim picked(all_dues, rows) == dues.map(due => due.units)
  claim dues.sum(due => due.units) == all_dues.sum() <= trial.total.units

  sum_is_picked(all_dues, rows)
  prove picked(all_dues, rows) == dues.map(due => due.units)
}

// A term that's applied to the rows on which something is due has been applied to the whole trial.
proof fn trial_goes_on(
  earlier: Trial,
  trial: Trial,
  term: Term,
  index: Index,
  rows: [Size],
  dues: [Amount],
  cuts: [Amount],
) {
  require earlier.adds_up() and earlier.has_dues(term.scope, index, rows, dues)
  require is_right_cut(term, dues.map(due => due.units), cuts.map(cut => cut.units), true)
  require are_lowered(trial.left, earlier.left, rows, cuts)
  require trial.total.units == earlier.total.units - cuts.sum(cut => cut.units)

  spec all_dues = in_rows(earlier.cents(), term.scope, index)

  claim trial.matches(left_after(term, earlier.cents(), all_dues, true))

  spec all_cuts = range_list(0, all_dues.size).map(i => earlier.left[i].units - trial.left[i].units)
  dues_are_found(earlier, term.scope, index, rows, dues)
  prove picked(all_cuts, rows) == cuts.map(cut => cut.units)
  cuts_spread(term, all_dues, all_cuts, rows, true)
  right_cut_leaves(term, earlier.cents(), all_dues, all_cuts, trial.cents(), true)
}

proof fn limits_remain(limits: [Size], applied: Int, terms: [Term], position: Int) {
  require are_limits_from(limits, terms, 0) and 0 <= applied <= limits.size
  require 0 <= position < terms.size and terms[position].kind is :deductible
  require every i, limit in limits { (i < applied) == (limit < position) }
  claim are_limits_from(limits[applied..], terms, position + 1)
}

// Until the deductible's turn, what's due is just what the limits leave.
pub proof fn same_until_taken(lines: [ObjectSettlement], terms: [Term], deductible: Int, k: Int) {
  require lines.size <= Size.max_items() and 0 <= k <= deductible
  claim left_with(lines, terms, deductible, k) == left_with(lines, terms, none, k)

  if k > 0 { same_until_taken(lines, terms, deductible, k - 1) }
}

proof fn limit_is_next(
  lines: [ObjectSettlement],
  index: Index,
  terms: [Term],
  deductible: Int?,
  k: Int,
) {
  require lines.size <= Size.max_items() and is_index_of(index, lines)
  require 0 <= k < terms.size and terms[k].kind is not :deductible

  spec left = left_with(lines, terms, deductible, k)

  claim left_with(lines, terms, deductible, k + 1)
    == left_after(terms[k], left, in_rows(left, terms[k].scope, index), true)

  same_dues(left, terms[k].scope, lines, index)
}

proof fn others_take_nothing(
  lines: [ObjectSettlement],
  terms: [Term],
  deductible: Int?,
  start: Int,
  end: Int,
) {
  require lines.size <= Size.max_items() and 0 <= start <= end <= terms.size
  require every k in start..end { terms[k].kind is :deductible and deductible != k }
  claim left_with(lines, terms, deductible, end) == left_with(lines, terms, deductible, start)
  decreases end

  if start < end {
    others_take_nothing(lines, terms, deductible, start, end - 1)
    spec left = left_with(lines, terms, deductible, end - 1)
    spec dues = in_scope(left, lines, terms[end - 1].scope)
    nothing_is_shared(dues)
  }
}

// A deductible that no limit follows lowers the payment by just what it takes.
proof fn borne_in_full(lines: [ObjectSettlement], terms: [Term], k: Int) {
  require lines.size <= Size.max_items() and is_candidate(lines, terms, k)
  require every j in k..terms.size { terms[j].kind is :deductible }
  require every cents in left_with(lines, terms, none, k) { 0 <= cents <= Int.max_value() }
  claim would_pay(lines, terms, k)
    == left_with(lines, terms, none, k).sum() - would_take(lines, terms, k)

  same_until_taken(lines, terms, k, k)
  others_take_nothing(lines, terms, k, k + 1, terms.size)

  spec left = left_with(lines, terms, none, k)
  deductible_lowers(terms[k], left, in_scope(left, lines, terms[k].scope))
}

// What would be due doesn't depend on which terms have been applied to the lines.
proof fn same_start(
  earlier: [ObjectSettlement],
  lines: [ObjectSettlement],
  terms: [Term],
  deductible: Int?,
  k: Int,
) {
  require lines.size == earlier.size <= Size.max_items() and 0 <= k <= terms.size
  require every i, line in lines { line.starts_as(earlier[i]) }
  claim left_with(lines, terms, deductible, k) == left_with(earlier, terms, deductible, k)

  if k > 0 {
    same_start(earlier, lines, terms, deductible, k - 1)
    same_scope(earlier, lines, left_with(lines, terms, deductible, k - 1), terms[k - 1].scope)
  }
}

proof fn same_scope(
  earlier: [ObjectSettlement],
  lines: [ObjectSettlement],
  cents: [Int],
  scope: Scope,
) {
  require lines.size == earlier.size == cents.size
  require every i, line in lines { line.starts_as(earlier[i]) }
  claim in_scope(cents, lines, scope) == in_scope(cents, earlier, scope)
}

pub proof fn choice_stands(
  earlier: [ObjectSettlement],
  lines: [ObjectSettlement],
  terms: [Term],
  chosen: Size?,
) {
  require lines.size == earlier.size <= Size.max_items()
  require every i, line in lines { line.continues(earlier[i]) }
  require is_right_choice(earlier, terms, chosen)
  claim is_right_choice(lines, terms, chosen)

  same_trials(earlier, lines, terms)
}

pub proof fn same_trials(earlier: [ObjectSettlement], lines: [ObjectSettlement], terms: [Term]) {
  require lines.size == earlier.size <= Size.max_items()
  require every i, line in lines { line.starts_as(earlier[i]) }
  claim every k in 0..terms.size { would_take(lines, terms, k) == would_take(earlier, terms, k) }
  claim every k in 0..terms.size { would_pay(lines, terms, k) == would_pay(earlier, terms, k) }

  prove every k in 0..terms.size {
    would_take(lines, terms, k) == would_take(earlier, terms, k)
  } by {
    same_start(earlier, lines, terms, none, k)
    same_scope(earlier, lines, left_with(lines, terms, none, k), terms[k].scope)
  }

  prove every k in 0..terms.size { would_pay(lines, terms, k) == would_pay(earlier, terms, k) } by {
    same_start(earlier, lines, terms, k, terms.size)
  }
}
