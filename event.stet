// Settles one event, alone or as a part of a year.

import ./assess { assess }
import ./findings { Findings }
import ./policy { Policy }
import ./problem { Problem }
import ./settlement { ObjectSettlement, Settlement, losses_fit, still_fit }
import ./standing { Standing }
import ./terms { apply_terms }

// Settles an event that finds things standing as `before` says. It takes each yearly limit's amount
// from the policy, so that has to be the one in force.
pub fn settle_event(policy: Policy, before: Standing, findings: Findings) -> Settlement
    fails Problem {
  proved require policy.is_valid() and before.fits(policy)

  findings.check(policy, before.remaining_values)

  losses = assess(policy, before.remaining_values, findings)
  var lines = List.filled_by(losses.size, i => {
    ObjectSettlement(policy.objects[i], losses[i], before.cap(policy, i), policy)
  })

  proof losses_fit(lines, policy.objects)
  spec before_terms = lines
  steps = apply_terms(edit lines, policy)
  proof still_fit(before_terms, lines)
  Settlement(lines, steps)
}
