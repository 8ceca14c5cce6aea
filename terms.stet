// Applies a policy's terms to what's due for each object.

import ./money { Amount, share_pro_rata }
import ./policy { Policy, Scope, Term }
import ./settlement { ObjectSettlement, Reduction, Step }

// Applies all the limits and one deductible, in their stated order.
pub fn apply_terms(edit lines: [ObjectSettlement], policy: Policy) -> List<Step> {
  proved require every line in lines { line.adds_up() and line.cites(policy, 0) }
  claim result.size == policy.terms.size and lines.size == old lines.size
  claim every i, line in lines { line.continues((old lines)[i]) }
  claim every line in lines { line.adds_up() and line.cites(policy, policy.terms.size) }

  // An earlier limit may leave a deductible little to take, so the choice needs a trial run.
  var trial = copy lines
  without_deductible = apply_in_order(edit trial, policy, none)
  apply_in_order(edit lines, policy, choose_deductible(policy.terms, without_deductible))
}

// Returns the position of the deductible that would take the most, given what was due at each step.
fn choose_deductible(terms: [Term], steps: [Step]) -> Size? {
  require steps.size == terms.size

  var chosen: Size? = none, most: Amount = 0
  for position, term in terms {
    would_take = min(term.amount, steps[position].due)
    if term.kind is :deductible and would_take > most { (chosen, most) = (position, would_take) }
  }

  chosen
}

// Applies each limit, and the deductible at the given position. No term raises a payment, so a
// limit that has been met stays met.
fn apply_in_order(edit lines: [ObjectSettlement], policy: Policy, deductible: Size?) -> List<Step> {
  proved require every line in lines { line.adds_up() and line.cites(policy, 0) }
  claim result.size == policy.terms.size and lines.size == old lines.size
  claim every i, line in lines { line.continues((old lines)[i]) }
  claim every line in lines { line.adds_up() and line.cites(policy, policy.terms.size) }

  var steps = List<Step>()
  for position, term in policy.terms {
    invariant steps.size == position and lines.size == old lines.size
    invariant every i, line in lines { line.continues((old lines)[i]) }
    invariant every line in lines { line.adds_up() and line.cites(policy, position) }

    dues = dues_in(term.scope, lines)
    cuts = cuts_by(term, dues, is_chosen: deductible == position)
    take_off(edit lines, cuts, term, position)
    steps.push(Step { clause: term.clause, due: dues.sum(), cut: cuts.sum() })
  }

  steps
}

// Returns what's still due on each line, or zero for a line that's outside the scope.
fn dues_in(scope: Scope, lines: [ObjectSettlement]) -> List<Amount> {
  lines.map(line => if scope.covers(line.object) { line.paid } else { 0 })
}

// Returns how much the term takes from each of the amounts that are due.
fn cuts_by(term: Term, dues: [Amount], is_chosen: Bool) -> List<Amount> {
  claim result.size == dues.size and every i, due in dues { result[i] <= due }

  match term.kind {
    :deductible => share_pro_rata(if is_chosen { min(dues.sum(), term.amount) } else { 0 }, dues)
    :limit => share_pro_rata(excess(dues.sum(), term.amount), dues)
    :limit_per_object => dues.map(due => excess(due, term.amount))
  }
}

fn excess(due: Amount, limit: Amount) -> Amount {
  if due > limit { due - limit } else { 0 }
}

// True if `line` is `earlier` with the amount taken off by that term.
spec fn is_cut(
  line: ObjectSettlement,
  earlier: ObjectSettlement,
  amount: Amount,
  term: Term,
  position: Size,
) -> Bool {
  reduction = Reduction { clause: term.clause, term: position, amount }
  line.continues(earlier)
    and line.paid.units == earlier.paid.units - amount.units
    and line.unpaid.units == earlier.unpaid.units + amount.units
    and line.reductions
      == if amount > 0 { earlier.reductions + [reduction] } else { earlier.reductions }
}

fn take_off(edit lines: [ObjectSettlement], cuts: [Amount], term: Term, position: Size) {
  require cuts.size == lines.size
  claim lines.size == old lines.size
  claim every i, line in lines { is_cut(line, (old lines)[i], cuts[i], term, position) }

  for i, amount in cuts {
    invariant lines.size == old lines.size
    invariant every j in 0..i { is_cut(lines[j], (old lines)[j], cuts[j], term, position) }
    invariant every j in i..lines.size { lines[j] == (old lines)[j] }

    if amount > 0 {
      lines[i].reduce(Reduction { clause: term.clause, term: position, amount })
    }
  }
}
