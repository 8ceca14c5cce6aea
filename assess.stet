// Works out the loss to every insured object from the assessor's findings.

import ./findings { Findings }
import ./loss { Loss, own_loss }
import ./policy { Policy }

// Returns a loss for each of the policy's objects, in the same order.
pub fn assess(policy: Policy, findings: Findings) -> List<Loss> {
  damage = Map.of(findings.objects, finding => (finding.object, finding.damage))
  policy.objects.map(object => {
    own_loss(object.insured_value, damage.get(object.id), policy.total_loss_at)
  })
}
