// The worked answer to a claim.

import ./loss { Loss }
import ./money { Amount }
import ./policy { Clause, InsuredObject }

// A part of an object's loss that isn't paid, and the clause that says so.
pub data Reduction { clause: Clause, amount: Amount }

pub data ObjectSettlement {
  object: Text,
  loss: Loss,
  // The sum of the amounts in `loss`.
  assessed: Amount,
  // In the order that they were made.
  reductions: List<Reduction>,
  // The sum of the reductions.
  unpaid: Amount,
  paid: Amount,
}

pub data Settlement {
  // One for each insured object, damaged or not, in the policy's order.
  objects: List<ObjectSettlement>,
  assessed: Amount,
  unpaid: Amount,
  paid: Amount,
}

// Starts an object's settlement with its loss due, as far as its insured value goes.
pub fn ObjectSettlement.new(object: InsuredObject, loss: Loss, cap: Clause) -> ObjectSettlement {
  assessed = loss.restoration_cost + loss.lost_value + loss.set_loss
  var line = ObjectSettlement {
    object: object.id,
    loss,
    assessed,
    reductions: [],
    unpaid: 0,
    paid: assessed,
  }

  if assessed > object.insured_value { line.reduce(cap, assessed - object.insured_value) }
  line
}

// Moves an amount from paid to unpaid. Nothing else changes either of them.
pub fn ObjectSettlement.reduce(edit self, clause: Clause, amount: Amount) {
  require 0 < amount <= @paid

  @reductions.push(Reduction { clause, amount })
  @unpaid += amount
  @paid -= amount
}

pub fn Settlement.new(take objects: List<ObjectSettlement>) -> Settlement {
  assessed = objects.sum(line => line.assessed)
  unpaid = objects.sum(line => line.unpaid)
  paid = objects.sum(line => line.paid)
  Settlement { objects, assessed, unpaid, paid }
}
