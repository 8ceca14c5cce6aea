// Chooses the one deductible that an event bears.

part of terms

// What a deductible would take, and what the event would be paid, if it were the only one.
data Candidate { position: Size, taken: Amount, paid: Amount }

// What's due on each object and in all, partway through a run of the terms that keeps no working.
data Trial { left: List<Amount>, total: Amount }

// Returns the position of the deductible to take, or none if none has anything to take.
fn choose_deductible(lines: [ObjectSettlement], index: Index, terms: [Term]) -> Size? {
  proved require can_be_tried(lines, index, terms)
  claim is_right_choice(lines, terms, result)

  best = candidates(lines, index, terms).min_by(candidate => {
    (candidate.paid.units, -candidate.taken.units, candidate.position)
  })

  best?.position
}

// Tries each deductible that has something to take.
fn candidates(lines: [ObjectSettlement], index: Index, terms: [Term]) -> List<Candidate> {
  proved require can_be_tried(lines, index, terms)
  claim are_candidates(result, lines, terms, terms.size)

  // These are listed once, so that a trial spends no time on the other deductibles.
  limits = limit_positions(terms)
  var found = List<Candidate>(), limited = Trial(lines), applied = 0
  for position, term in terms {
    invariant are_candidates(found, lines, terms, position)
    invariant limited.matches(left_with(lines, terms, none, position))
    invariant 0 <= applied <= limits.size
      and every i, limit in limits { (i < applied) == (limit < position) }

    proof same_dues(limited.cents(), term.scope, lines, index)
    if term.kind is not :deductible {
      limited.apply(term, index)
      applied += 1
      continue
    }

    taken = min(term.amount, limited.due_in(term.scope, index))
    if taken > 0 {
      proof same_until_taken(lines, terms, position, position)
      later_limits = limits[applied..]
      proof limits_remain(limits, applied, terms, position)

      // Only a later limit can keep the cut from lowering the payment by just that much.
      paid = if later_limits.is_empty() {
        proof borne_in_full(lines, terms, position)
        limited.total - taken
      } else {
        payment_with(copy limited, index, terms, position, later_limits, proof_only(lines))
      }

      found.push(Candidate { position, taken, paid })
    }

    proof others_take_nothing(lines, terms, none, position, position + 1)
  }

  found
}

fn limit_positions(terms: [Term]) -> List<Size> {
  claim are_limits_from(result, terms, 0)

  var positions = List<Size>()
  for position, term in terms {
    if term.kind is not :deductible { positions.push(position) }
  }

  positions
}

// Finishes a trial that has reached the deductible at that position, and returns the payment.
fn payment_with(
  take trial: Trial,
  index: Index,
  terms: [Term],
  deductible: Size,
  later_limits: [Size],
  lines: ProofOnly<List<ObjectSettlement>>,
) -> Amount {
  proved require can_be_tried(lines, index, terms)
  proved require deductible < terms.size and are_limits_from(later_limits, terms, deductible + 1)
  proved require trial.matches(left_with(lines, terms, deductible, deductible))
  claim result.units == would_pay(lines, terms, deductible)

  proof same_dues(trial.cents(), terms[deductible].scope, lines, index)
  trial.apply(terms[deductible], index)
  spec var next = deductible + 1
  for i, position in later_limits {
    invariant next == 1 + if i == 0 { deductible } else { later_limits[i - 1] }
    invariant trial.matches(left_with(lines, terms, deductible, next))

    proof others_take_nothing(lines, terms, deductible, next, position)
    proof limit_is_next(lines, index, terms, deductible, position)
    trial.apply(terms[position], index)
    spec next = position + 1
  }

  proof others_take_nothing(lines, terms, deductible, next, terms.size)
  trial.total
}

fn Trial.new(lines: [ObjectSettlement]) -> Trial {
  proved require have_a_total(lines) and every line in lines { line.adds_up() }
  claim result.matches(lines.map(line => line.paid.units))

  prove lines.sum(line => line.paid.units) <= lines.sum(line => line.assessed.units)
  Trial { left: lines.map(line => line.paid), total: lines.sum(line => line.paid) }
}

fn Trial.due_in(self, scope: Scope, index: Index) -> Amount {
  proved require @adds_up() and is_one_to_one(index, @left.size) and is_indexed(scope, index)
  claim result.units == in_rows(@cents(), scope, index).sum() and result <= @total

  rows = rows_where(scope, index, @left, due => due > 0)
  dues = rows.map(row => @left[row])
  proof dues_are_found(self, scope, index, rows, dues)
  dues.sum()
}

fn Trial.apply(edit self, term: Term, index: Index) {
  proved require @adds_up() and is_one_to_one(index, @left.size) and is_indexed(term.scope, index)

  spec before = (old self).cents()

  claim @matches(left_after(term, before, in_rows(before, term.scope, index), true))

  rows = rows_where(term.scope, index, @left, due => due > 0)
  dues = rows.map(row => @left[row])
  proof dues_are_found(self, term.scope, index, rows, dues)

  cuts = cuts_by(term, dues, is_chosen: true)
  @total -= cuts.sum()
  for i, row in rows {
    invariant are_lowered(@left, old @left, rows[..i], cuts[..i])

    @left[row] = dues[i] - cuts[i]
  }

  proof trial_goes_on(old self, self, term, index, rows, dues, cuts)
}
