// The worked answer to a claim.

import ./loss { Loss }
import ./money { Amount }
import ./policy { InsuredObject }

pub data ObjectSettlement {
  object: Text,
  loss: Loss,
  // The sum of the amounts in `loss`.
  assessed: Amount,
  paid: Amount,
}

pub data Settlement {
  // One for each insured object, damaged or not, in the policy's order.
  objects: List<ObjectSettlement>,
  assessed: Amount,
  paid: Amount,
}

// Starts an object's settlement with all of its loss due.
pub fn ObjectSettlement.new(object: InsuredObject, loss: Loss) -> ObjectSettlement {
  assessed = loss.restoration_cost + loss.lost_value
  ObjectSettlement { object: object.id, loss, assessed, paid: assessed }
}

pub fn Settlement.new(take objects: List<ObjectSettlement>) -> Settlement {
  assessed = objects.sum(line => line.assessed)
  paid = objects.sum(line => line.paid)
  Settlement { objects, assessed, paid }
}
