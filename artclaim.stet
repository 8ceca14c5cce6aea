// Settles an art insurance claim for one event.

import ./assess { assess }
import ./findings { Findings }
import ./policy { Policy }
import ./problem { Problem }
import ./settlement { ObjectSettlement, Settlement }
import ./terms { apply_terms }

// Settles all the damage that one event did.
export fn settle(policy: Policy, findings: Findings) -> Settlement fails Problem {
  policy.check()
  findings.check(policy)

  losses = assess(policy, findings)
  var lines = List.filled_by(losses.size, i => {
    ObjectSettlement(policy.objects[i], losses[i], policy.insured_value_clause)
  })

  steps = apply_terms(edit lines, policy.terms)
  Settlement(lines, steps)
}
