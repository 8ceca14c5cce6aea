// Works out the loss to every insured object from the assessor's findings.

import ./findings { Findings }
import ./loss { Loss, is_total_loss, own_loss }
import ./money { exact_percent }
import ./policy { InsuredObject, Policy }
import ./problem { Problem }

// True if the loss follows from the object's finding, or from its having none.
pub spec fn is_own_loss(
  loss: Loss,
  object: InsuredObject,
  policy: Policy,
  findings: Findings,
) -> Bool {
  loss.follows_from(object.insured_value, findings.damage_to(object), policy.total_loss_at)
}

// True if the object's finding makes it a total loss.
pub spec fn is_lost(object: InsuredObject, policy: Policy, findings: Findings) -> Bool {
  damage = findings.damage_to(object) else return false
  :restorable(cost, depreciation) = damage else return true
  value = object.insured_value.units
  harm = cost.units + exact_percent(value, depreciation)
  harm > 0 and harm >= exact_percent(value, policy.total_loss_at)
}

// True if the set has lost one member and kept another, and nothing says what that one has lost.
pub spec fn lacks_finding(name: Text, policy: Policy, findings: Findings) -> Bool {
  (any object in policy.objects { object.set == name and is_lost(object, policy, findings) })
    and (any object in policy.objects {
      object.set == name and not is_lost(object, policy, findings)
    })
    and not findings.covers_set(name)
}

// True if there's a finding for each set that needs one.
pub spec fn covers_broken_sets(policy: Policy, findings: Findings) -> Bool {
  every object in policy.objects {
    if object.set is some(name) { not lacks_finding(name, policy, findings) }
  }
}

// True if the object at `i` isn't a total loss, but another member of its set is.
pub spec fn is_survivor(objects: [InsuredObject], losses: [Loss], i: Int) -> Bool {
  require 0 <= i < objects.size == losses.size

  objects[i].set is not none and not is_total_loss(losses[i].outcome) and any j in 0..objects.size {
    objects[j].set == objects[i].set and is_total_loss(losses[j].outcome)
  }
}

// True if the loss to the set is the assessor's percentage of the value that the object has left.
pub spec fn is_set_loss(loss: Loss, object: InsuredObject, findings: Findings) -> Bool {
  left = object.insured_value.units - loss.lost_value.units
  any finding in findings.sets {
    object.set == finding.set and loss.set_loss.units == exact_percent(left, finding.depreciation)
  }
}

// True if these are the losses to the policy's objects, one for each.
pub spec fn are_assessed(losses: [Loss], policy: Policy, findings: Findings) -> Bool {
  losses.size == policy.objects.size and every i, object in policy.objects {
    is_own_loss(losses[i], object, policy, findings)
      and if is_survivor(policy.objects, losses, i) {
        is_set_loss(losses[i], object, findings)
      } else {
        losses[i].set_loss == 0
      }
  }
}

// Returns a loss for each of the policy's objects, in the same order.
pub fn assess(policy: Policy, findings: Findings) -> List<Loss> fails Problem {
  claim if findings.has_no_repeats() { succeeds == covers_broken_sets(policy, findings) }
  claim if fails Problem(problem) and findings.has_no_repeats() {
    problem.is_true_of(policy, findings)
  }

  claim if succeeds and findings.has_no_repeats() { are_assessed(result, policy, findings) }
  claim if succeeds {
    result.size == policy.objects.size and every i, object in policy.objects {
      result[i].lost_value + result[i].set_loss <= object.insured_value
        and result[i].restoration_cost <= object.insured_value
    }
  }

  own = own_losses(policy, findings)
  broken = broken_sets(policy.objects, own)
  rates = Map.of(findings.sets, finding => (finding.set, finding.depreciation))

  var losses = List<Loss>()
  for i, object in policy.objects {
    invariant losses.size == i
    invariant every j in 0..i {
      losses[j].outcome == own[j].outcome
        and losses[j].restoration_cost == own[j].restoration_cost
        and losses[j].lost_value == own[j].lost_value
    }

    invariant every j in 0..i {
      if is_survivor(policy.objects, own, j) {
        is_set_loss(losses[j], policy.objects[j], findings)
      } else {
        losses[j].set_loss == 0
      }
    }

    if object.set is some(name) and broken.has(name) and not is_total_loss(own[i].outcome) {
      rate = rates.get(name) else fail :set_not_assessed(name)
      losses.push(own[i].in_broken_set(object.insured_value, rate))
    } else {
      losses.push(own[i])
    }
  }

  prove every i in 0..own.size {
    is_survivor(policy.objects, losses, i) == is_survivor(policy.objects, own, i)
  }

  losses
}

fn own_losses(policy: Policy, findings: Findings) -> List<Loss> {
  claim result.size == policy.objects.size
  claim every i, object in policy.objects {
    result[i].set_loss == 0
      and result[i].restoration_cost + result[i].lost_value <= object.insured_value
  }

  claim if findings.has_no_repeats() {
    every i, object in policy.objects {
      is_own_loss(result[i], object, policy, findings)
        and is_total_loss(result[i].outcome) == is_lost(object, policy, findings)
    }
  }

  damage = Map.of(findings.objects, finding => (finding.object, finding.damage))
  policy.objects.map(object => {
    own_loss(object.insured_value, damage.get(object.id), policy.total_loss_at)
  })
}

// Returns the names of the sets in which a member is a total loss.
fn broken_sets(objects: [InsuredObject], losses: [Loss]) -> Set<Text> {
  require losses.size == objects.size
  claim every name: Text {
    result.has(name)
      == any j in 0..objects.size { objects[j].set == name and is_total_loss(losses[j].outcome) }
  }

  var broken = Set<Text>()
  for i, object in objects {
    if object.set is some(name) and is_total_loss(losses[i].outcome) { broken.add(name) }
  }

  broken
}
