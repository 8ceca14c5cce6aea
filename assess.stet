// Works out the loss to every insured object from the assessor's findings. Throughout, `values` has
// each object's remaining value before the event, and one that has none left is gone.

import ./findings { Findings }
import ./loss { Loss, is_total_loss, own_loss }
import ./money { Amount, exact_percent }
import ./policy { InsuredObject, Policy }
import ./problem { Problem }

// True if the finding for the object at `i` makes it a total loss.
pub spec fn is_lost(i: Int, policy: Policy, values: [Amount], findings: Findings) -> Bool {
  require 0 <= i < policy.objects.size == values.size

  damage = findings.damage_to(policy.objects[i]) else return false
  :restorable(cost, depreciation) = damage else return true
  value = values[i].units
  harm = cost.units + exact_percent(value, depreciation)
  harm > 0 and harm >= exact_percent(value, policy.total_loss_at)
}

// True if the set has lost one member and kept another, and nothing says what that one has lost.
pub spec fn lacks_finding(
  name: Text,
  policy: Policy,
  values: [Amount],
  findings: Findings,
) -> Bool {
  require values.size == policy.objects.size

  (any i, object in policy.objects { object.set == name and is_lost(i, policy, values, findings) })
    and (any i, object in policy.objects {
      object.set == name and values[i] > 0 and not is_lost(i, policy, values, findings)
    })
    and not findings.covers_set(name)
}

// True if there's a finding for each set that needs one.
pub spec fn covers_broken_sets(policy: Policy, values: [Amount], findings: Findings) -> Bool {
  require values.size == policy.objects.size

  every object in policy.objects {
    if object.set is some(name) { not lacks_finding(name, policy, values, findings) }
  }
}

// True if the object at `i` is neither gone nor a total loss, but another member of its set is a
// total loss.
pub spec fn is_survivor(
  objects: [InsuredObject],
  values: [Amount],
  losses: [Loss],
  i: Int,
) -> Bool {
  require 0 <= i < objects.size == losses.size and values.size == objects.size

  objects[i].set is not none
    and values[i] > 0
    and not is_total_loss(losses[i].outcome)
    and any j in 0..objects.size {
      objects[j].set == objects[i].set and is_total_loss(losses[j].outcome)
    }
}

// True if the loss to the set is the assessor's percentage of the value that the object has left.
pub spec fn is_set_loss(
  loss: Loss,
  object: InsuredObject,
  value: Amount,
  findings: Findings,
) -> Bool {
  left = value.units - loss.lost_value.units
  any finding in findings.sets {
    object.set == finding.set and loss.set_loss.units == exact_percent(left, finding.depreciation)
  }
}

// True if these are the losses to the policy's objects, one for each.
pub spec fn are_assessed(
  losses: [Loss],
  policy: Policy,
  values: [Amount],
  findings: Findings,
) -> Bool {
  losses.size == values.size == policy.objects.size and every i, object in policy.objects {
    losses[i].follows_from(values[i], findings.damage_to(object), policy.total_loss_at)
      and if is_survivor(policy.objects, values, losses, i) {
        is_set_loss(losses[i], object, values[i], findings)
      } else {
        losses[i].set_loss == 0
      }
  }
}

// Returns a loss for each of the policy's objects, in the same order.
pub fn assess(policy: Policy, values: [Amount], findings: Findings) -> List<Loss> fails Problem {
  require values.size == policy.objects.size
  claim if findings.has_no_repeats() { succeeds == covers_broken_sets(policy, values, findings) }
  claim if fails Problem(problem) and findings.has_no_repeats() {
    problem.is_in_findings(policy, values, findings)
  }

  claim if succeeds and findings.has_no_repeats() { are_assessed(result, policy, values, findings) }
  claim if succeeds {
    result.size == policy.objects.size and every i, value in values {
      result[i].lost_value + result[i].set_loss <= value and result[i].restoration_cost <= value
    }
  }

  own = own_losses(policy, values, findings)
  broken = broken_sets(policy.objects, own)
  rates = Map.of(findings.sets, finding => (finding.set, finding.depreciation))

  var losses = List<Loss>()
  for i, object in policy.objects {
    invariant losses.size == i
    invariant every j in 0..i {
      losses[j].outcome == own[j].outcome
        and losses[j].restoration_cost == own[j].restoration_cost
        and losses[j].lost_value == own[j].lost_value
    }

    invariant every j in 0..i {
      if is_survivor(policy.objects, values, own, j) {
        is_set_loss(losses[j], policy.objects[j], values[j], findings)
      } else {
        losses[j].set_loss == 0
      }
    }

    is_left = values[i] > 0 and not is_total_loss(own[i].outcome)
    if object.set is some(name) and broken.has(name) and is_left {
      rate = rates.get(name) else fail :set_not_assessed(name)
      losses.push(own[i].in_broken_set(values[i], rate))
    } else {
      losses.push(own[i])
    }
  }

  prove every i in 0..own.size {
    is_survivor(policy.objects, values, losses, i) == is_survivor(policy.objects, values, own, i)
  }

  losses
}

fn own_losses(policy: Policy, values: [Amount], findings: Findings) -> List<Loss> {
  require values.size == policy.objects.size
  claim result.size == policy.objects.size
  claim every i, value in values {
    result[i].set_loss == 0 and result[i].restoration_cost + result[i].lost_value <= value
  }

  claim if findings.has_no_repeats() {
    every i, object in policy.objects {
      result[i].follows_from(values[i], findings.damage_to(object), policy.total_loss_at)
        and is_total_loss(result[i].outcome) == is_lost(i, policy, values, findings)
    }
  }

  damage = Map.of(findings.objects, finding => (finding.object, finding.damage))
  List.filled_by(values.size, i => {
    own_loss(values[i], damage.get(policy.objects[i].id), policy.total_loss_at)
  })
}

// Returns the names of the sets in which a member is a total loss.
fn broken_sets(objects: [InsuredObject], losses: [Loss]) -> Set<Text> {
  require losses.size == objects.size
  claim every name: Text {
    result.has(name)
      == any j in 0..objects.size { objects[j].set == name and is_total_loss(losses[j].outcome) }
  }

  var broken = Set<Text>()
  for i, object in objects {
    if object.set is some(name) and is_total_loss(losses[i].outcome) { broken.add(name) }
  }

  broken
}
