// Plain checks on the spec functions that `settle`'s other claims use. Each follows from one of
// those, but is worded without it, so that a slip made in both the code and its spec is caught.

import ./findings { Findings }
import ./policy { Policy }
import ./settlement { ObjectSettlement, shows_change }

// True if the policyholder is never given figures for a total loss that don't bear it out, or that
// come to nothing.
pub spec fn bear_out_total_losses(lines: [ObjectSettlement], policy: Policy) -> Bool {
  lines.size == policy.objects.size and every i, line in lines {
    if line.loss.outcome is :not_worth_restoring(cost, lost_value, threshold) {
      cost + lost_value >= threshold
        and (cost > 0 or lost_value > 0)
        and lost_value <= policy.objects[i].insured_value
        and threshold <= policy.objects[i].insured_value
    }
  }
}

// True if each object that's found unharmed is restored, and has no loss of its own.
pub spec fn restore_the_unharmed(
  lines: [ObjectSettlement],
  policy: Policy,
  findings: Findings,
) -> Bool {
  lines.size == policy.objects.size and every i, line in lines {
    if findings.damage_to(policy.objects[i]) is some(:restorable(cost, depreciation))
        and cost == 0
        and depreciation == 0 {
      line.loss.outcome is :restored and line.assessed == line.loss.set_loss
    }
  }
}

// True if under a rounding clause each payment is a multiple of 0.05, and less than 0.05 from what
// the terms left, and without one it's just what they left. It's never more than was lost.
pub spec fn stay_within_a_coin(lines: [ObjectSettlement], policy: Policy) -> Bool {
  every line in lines {
    change = line.paid.units - line.due_before(policy.terms.size)
    line.paid <= line.assessed
      and shows_change(line.rounding, change, policy.rounding_clause)
      and if policy.rounding_clause is none {
        change == 0
      } else {
        line.paid.units % 5 == 0 and -5 < change < 5
      }
  }
}

// True if there's a finding for each set in which any member has one. That has to be enough, so
// that a set which the event never touched doesn't hold up the claim.
pub spec fn covers_touched_sets(policy: Policy, findings: Findings) -> Bool {
  every object in policy.objects {
    if object.set is some(name) and findings.damage_to(object) is not none {
      findings.covers_set(name)
    }
  }
}
