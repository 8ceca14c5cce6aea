// Settles one event, alone or as a part of a year.

import ./assess { are_assessed, assess, covers_broken_sets }
import ./deductible { bears_a_deductible, pays_least, takes_best_deductible, takes_one_deductible }
import ./findings { Findings }
import ./policy { Policy, Term }
import ./problem { Problem }
import ./rounding { are_rounded, round_payments }
import ./settlement { ObjectSettlement, Settlement, Step, losses_fit, shows_change, still_fit }
import ./standing { Standing }
import ./terms { apply_terms, is_within, terms_stand, was_applied }
import ./warning { needs_warning }

// Settles an event that finds things standing as `before` says. It takes each yearly limit's amount
// from the policy, so that has to be the one in force.
pub fn settle_event(policy: Policy, before: Standing, findings: Findings) -> Settlement
    fails Problem {
  proved require policy.is_valid() and before.fits(policy)
  claim succeeds == can_be_settled(policy, before, findings)
  claim if fails Problem(problem) {
    problem.is_in_findings(policy, before.remaining_values, findings)
  }

  claim if succeeds { is_settled(result, policy, before, findings) }

  findings.check(policy, before.remaining_values)

  losses = assess(policy, before.remaining_values, findings)
  var lines = List.filled_by(losses.size, i => {
    ObjectSettlement(policy.objects[i], losses[i], before.cover_left[i], policy)
  })

  proof losses_fit(lines, policy.objects)
  spec before_terms = lines
  steps = apply_terms(edit lines, policy)
  proof still_fit(before_terms, lines)

  spec unrounded = lines
  round_payments(edit lines, policy)
  proof still_fit(unrounded, lines)
  proof terms_stand(unrounded, lines, policy.terms, steps)
  prove lines.map(line => line.loss) == losses
  Settlement(lines, steps, policy)
}

// True if the findings contradict neither the policy nor the earlier events, and lack nothing.
pub spec fn can_be_settled(policy: Policy, before: Standing, findings: Findings) -> Bool {
  before.fits(policy)
    and findings.is_valid(policy)
    and findings.leave_out_gone(policy, before.remaining_values)
    and covers_broken_sets(policy, before.remaining_values, findings)
}

// True if the settlement keeps every rule for an event. What `settle` claims follows from this, so
// an event in a year is held to no less.
pub spec fn is_settled(
  settlement: Settlement,
  policy: Policy,
  before: Standing,
  findings: Findings,
) -> Bool {
  lines = settlement.objects
  before.fits(policy)
    and are_assessed(lines.map(line => line.loss), policy, before.remaining_values, findings)
    and are_capped(lines, policy, before)
    and (every line in lines {
      line.adds_up() and line.cites(policy, policy.terms.size) and line.is_in_order()
    })
    and settlement.assessed.units == lines.sum(line => line.assessed.units)
    and settlement.paid.units == lines.sum(line => line.paid.units)
    and settlement.paid.units + settlement.unpaid.units == settlement.assessed.units
    and follow_terms(lines, settlement.steps, policy.terms)
    and are_rounded(lines, policy)
    and shows_change(
      settlement.rounding,
      lines.sum(line => line.rounded_by()),
      policy.rounding_clause,
    )
}

// True if no object loses more than its remaining value, and each one's loss is first cut to the
// lesser of that, and its insured value less what it has been paid.
pub spec fn are_capped(lines: [ObjectSettlement], policy: Policy, before: Standing) -> Bool {
  before.fits(policy) and lines.size == policy.objects.size and every i, line in lines {
    value = before.remaining_values[i].units
    cap = min(value, policy.objects[i].insured_value.units - before.paid_so_far[i].units)
    line.object == policy.objects[i].id
      and line.loss.lost_value.units + line.loss.set_loss.units <= value
      and line.due_before(0) == min(line.assessed.units, cap)
      and line.paid.units <= cap
  }
}

// True if the limits and the best deductible were applied in order, with the right warnings.
spec fn follow_terms(lines: [ObjectSettlement], steps: [Step], terms: [Term]) -> Bool {
  lines.size <= Size.max_items()
    and steps.size == terms.size
    and (every k, step in steps {
      was_applied(lines, terms[k], k, step, is_chosen: step.cut > 0)
    })
    and (every term in terms { is_within(lines, term) })
    and (every k, step in steps {
      step.has_order_warning == needs_warning(lines, terms, steps, k)
    })
    and takes_one_deductible(terms, steps)
    and takes_best_deductible(lines, terms, steps)
    and pays_least(lines, terms)
    and bears_a_deductible(lines, terms, steps)
}
