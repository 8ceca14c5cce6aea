// Chooses the one deductible that an event bears. The spec functions say which that has to be, and
// the code after them finds it.

part proofs/deductible

import ./cut { cuts_by, cuts_spread, deductible_lowers, is_right_cut, left_after, right_cut_leaves }
import ./lookup { Index, covers_row, in_scope, is_index_of, is_indexed, is_one_to_one, rows_where }
import ./money { Amount, are_ascending, nothing_is_shared, picked, sum_is_picked }
import ./policy { Scope, Term }
import ./settlement { ObjectSettlement, Step, have_a_total }

// True if one of the deductibles, if there are any, is taken in full, and no two take anything.
pub spec fn takes_one_deductible(terms: [Term], steps: [Step]) -> Bool {
  steps.size == terms.size
    and (terms.all(term => term.kind is not :deductible) or any k, term in terms {
      term.kind is :deductible
        and steps[k].cut == min(term.amount, steps[k].due)
        and every j, other in terms {
          if j != k and other.kind is :deductible { steps[j].cut == 0 }
        }
    })
}

// True if some deductible takes something, whenever one above zero covers an object that's paid.
pub spec fn bears_a_deductible(lines: [ObjectSettlement], terms: [Term], steps: [Step]) -> Bool {
  applies = any term in terms {
    term.kind is :deductible
      and term.amount > 0
      and any line in lines { line.paid > 0 and term.scope.covers(line.object) }
  }

  steps.size == terms.size
    and if applies {
      any k, term in terms { term.kind is :deductible and steps[k].cut > 0 }
    }
}

// The cents that would be due on each line before the term at position `k`, if the policy had only
// its limits and the given deductible. Of the lines, this reads just the objects and their losses
// as cut to their cover left.
pub spec fn left_with(lines: [ObjectSettlement], terms: [Term], deductible: Int?, k: Int) -> [Int] {
  require lines.size <= Size.max_items()
  claim result.size == lines.size

  if not (0 < k <= terms.size) { return lines.map(line => line.due_before(0)) }

  term = terms[k - 1]
  left = left_with(lines, terms, deductible, k - 1)
  left_after(term, left, in_scope(left, lines, term.scope), is_chosen: deductible == k - 1)
}

// The cents that the deductible at position `k` would take, if it were the policy's only one.
pub spec fn would_take(lines: [ObjectSettlement], terms: [Term], k: Int) -> Int {
  require lines.size <= Size.max_items() and 0 <= k < terms.size

  min(
    terms[k].amount.units,
    in_scope(left_with(lines, terms, none, k), lines, terms[k].scope).sum(),
  )
}

// The cents that the event would be paid before rounding, if the deductible at position `k` were
// the only one.
pub spec fn would_pay(lines: [ObjectSettlement], terms: [Term], k: Int) -> Int {
  require lines.size <= Size.max_items()

  left_with(lines, terms, k, terms.size).sum()
}

// True if the term at position `k` is a deductible that has something to take.
pub spec fn is_candidate(lines: [ObjectSettlement], terms: [Term], k: Int) -> Bool {
  require lines.size <= Size.max_items()

  0 <= k < terms.size and terms[k].kind is :deductible and would_take(lines, terms, k) > 0
}

// True if the deductible at `j` would leave a lower payment than the one at `k`, or in a tie would
// take more, or in another tie is listed first.
pub spec fn outranks(lines: [ObjectSettlement], terms: [Term], j: Int, k: Int) -> Bool {
  require lines.size <= Size.max_items() and 0 <= j < terms.size and 0 <= k < terms.size

  if would_pay(lines, terms, j) != would_pay(lines, terms, k) {
    would_pay(lines, terms, j) < would_pay(lines, terms, k)
  } else if would_take(lines, terms, j) != would_take(lines, terms, k) {
    would_take(lines, terms, j) > would_take(lines, terms, k)
  } else {
    j < k
  }
}

// True if the deductible at position `k` has something to take, and no such other outranks it.
pub spec fn is_best(lines: [ObjectSettlement], terms: [Term], k: Int) -> Bool {
  require lines.size <= Size.max_items()

  is_candidate(lines, terms, k) and every j in 0..terms.size {
    if is_candidate(lines, terms, j) { not outranks(lines, terms, j, k) }
  }
}

// True if the best deductible takes what it would as the only one, and the others take nothing.
pub spec fn takes_best_deductible(lines: [ObjectSettlement], terms: [Term], steps: [Step]) -> Bool {
  require lines.size <= Size.max_items()

  steps.size == terms.size and every k, term in terms {
    if term.kind is :deductible {
      steps[k].cut.units == if is_best(lines, terms, k) { would_take(lines, terms, k) } else { 0 }
    }
  }
}

// True if no deductible that had something to take would have left less before rounding.
pub spec fn pays_least(lines: [ObjectSettlement], terms: [Term]) -> Bool {
  require lines.size <= Size.max_items()

  every k in 0..terms.size {
    if is_candidate(lines, terms, k) {
      lines.sum(line => line.paid.units - line.rounded_by()) <= would_pay(lines, terms, k)
    }
  }
}

// What a deductible would take, and what the event would be paid, if it were the only one.
data Candidate { position: Size, taken: Amount, paid: Amount }

// What's due on each object and in all, partway through a run of the terms that keeps no working.
data Trial { left: List<Amount>, total: Amount }

// Returns the position of the deductible to take, or none if none has anything to take.
pub fn choose_deductible(lines: [ObjectSettlement], index: Index, terms: [Term]) -> Size? {
  proved require can_be_tried(lines, index, terms)
  claim is_right_choice(lines, terms, result)

  best = candidates(lines, index, terms).min_by(candidate => {
    (candidate.paid.units, -candidate.taken.units, candidate.position)
  })

  best?.position
}

// Tries each deductible that has something to take.
fn candidates(lines: [ObjectSettlement], index: Index, terms: [Term]) -> List<Candidate> {
  proved require can_be_tried(lines, index, terms)
  claim are_candidates(result, lines, terms, terms.size)

  // These are listed once, so that a trial spends no time on the other deductibles.
  limits = limit_positions(terms)
  var found = List<Candidate>(), limited = Trial(lines), applied = 0
  for position, term in terms {
    invariant are_candidates(found, lines, terms, position)
    invariant limited.matches(left_with(lines, terms, none, position))
    invariant 0 <= applied <= limits.size
      and every i, limit in limits { (i < applied) == (limit < position) }

    proof same_dues(limited.cents(), term.scope, lines, index)
    if term.kind is not :deductible {
      limited.apply(term, index)
      applied += 1
      continue
    }

    taken = min(term.amount, limited.due_in(term.scope, index))
    if taken > 0 {
      proof same_until_taken(lines, terms, position, position)
      later_limits = limits[applied..]
      proof limits_remain(limits, applied, terms, position)

      // Only a later limit can keep the cut from lowering the payment by just that much.
      paid = if later_limits.is_empty() {
        proof borne_in_full(lines, terms, position)
        limited.total - taken
      } else {
        payment_with(copy limited, index, terms, position, later_limits, proof_only(lines))
      }

      found.push(Candidate { position, taken, paid })
    }

    proof others_take_nothing(lines, terms, none, position, position + 1)
  }

  found
}

fn limit_positions(terms: [Term]) -> List<Size> {
  claim are_limits_from(result, terms, 0)

  var positions = List<Size>()
  for position, term in terms {
    if term.kind is not :deductible { positions.push(position) }
  }

  positions
}

// Finishes a trial that has reached the deductible at that position, and returns the payment.
fn payment_with(
  take trial: Trial,
  index: Index,
  terms: [Term],
  deductible: Size,
  later_limits: [Size],
  lines: ProofOnly<List<ObjectSettlement>>,
) -> Amount {
  proved require can_be_tried(lines, index, terms)
  proved require deductible < terms.size and are_limits_from(later_limits, terms, deductible + 1)
  proved require trial.matches(left_with(lines, terms, deductible, deductible))
  claim result.units == would_pay(lines, terms, deductible)

  proof same_dues(trial.cents(), terms[deductible].scope, lines, index)
  trial.apply(terms[deductible], index)
  spec var next = deductible + 1
  for i, position in later_limits {
    invariant next == 1 + if i == 0 { deductible } else { later_limits[i - 1] }
    invariant trial.matches(left_with(lines, terms, deductible, next))

    proof others_take_nothing(lines, terms, deductible, next, position)
    proof limit_is_next(lines, index, terms, deductible, position)
    trial.apply(terms[position], index)
    spec next = position + 1
  }

  proof others_take_nothing(lines, terms, deductible, next, terms.size)
  trial.total
}

fn Trial.new(lines: [ObjectSettlement]) -> Trial {
  proved require have_a_total(lines) and every line in lines { line.adds_up() }
  claim result.matches(lines.map(line => line.paid.units))

  prove lines.sum(line => line.paid.units) <= lines.sum(line => line.assessed.units)
  Trial { left: lines.map(line => line.paid), total: lines.sum(line => line.paid) }
}

fn Trial.due_in(self, scope: Scope, index: Index) -> Amount {
  proved require @adds_up() and is_one_to_one(index, @left.size) and is_indexed(scope, index)
  claim result.units == in_rows(@cents(), scope, index).sum() and result <= @total

  rows = rows_where(scope, index, @left, due => due > 0)
  dues = rows.map(row => @left[row])
  proof dues_are_found(self, scope, index, rows, dues)
  dues.sum()
}

fn Trial.apply(edit self, term: Term, index: Index) {
  proved require @adds_up() and is_one_to_one(index, @left.size) and is_indexed(term.scope, index)

  spec before = (old self).cents()

  claim @matches(left_after(term, before, in_rows(before, term.scope, index), true))

  rows = rows_where(term.scope, index, @left, due => due > 0)
  dues = rows.map(row => @left[row])
  proof dues_are_found(self, term.scope, index, rows, dues)

  cuts = cuts_by(term, dues, is_chosen: true)
  @total -= cuts.sum()
  for i, row in rows {
    invariant are_lowered(@left, old @left, rows[..i], cuts[..i])

    @left[row] = dues[i] - cuts[i]
  }

  proof trial_goes_on(old self, self, term, index, rows, dues, cuts)
}
