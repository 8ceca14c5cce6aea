// Works out the loss to every insured object from the assessor's findings.

import ./findings { Findings }
import ./loss { Loss, is_total_loss, own_loss }
import ./policy { InsuredObject, Policy }
import ./problem { Problem }

// Returns a loss for each of the policy's objects, in the same order.
pub fn assess(policy: Policy, findings: Findings) -> List<Loss> fails Problem {
  own = own_losses(policy, findings)
  broken = broken_sets(policy.objects, own)
  rates = Map.of(findings.sets, finding => (finding.set, finding.depreciation))

  var losses = List<Loss>()
  for i, object in policy.objects {
    if object.set is some(name) and broken.has(name) and not is_total_loss(own[i].outcome) {
      rate = rates.get(name) else fail :set_not_assessed(name)
      losses.push(own[i].in_broken_set(object.insured_value, rate))
    } else {
      losses.push(own[i])
    }
  }

  losses
}

fn own_losses(policy: Policy, findings: Findings) -> List<Loss> {
  damage = Map.of(findings.objects, finding => (finding.object, finding.damage))
  policy.objects.map(object => {
    own_loss(object.insured_value, damage.get(object.id), policy.total_loss_at)
  })
}

// Returns the names of the sets in which a member is a total loss.
fn broken_sets(objects: [InsuredObject], losses: [Loss]) -> Set<Text> {
  require losses.size == objects.size

  var broken = Set<Text>()
  for i, object in objects {
    if object.set is some(name) and is_total_loss(losses[i].outcome) { broken.add(name) }
  }

  broken
}
