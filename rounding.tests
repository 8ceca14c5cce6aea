import ./artclaim { settle }
import ./findings { Findings, ObjectFinding }
import ./money { Amount, Money }
import ./policy { Policy, Term }
import ./samples { deductible, insured, policy_for, restorable }
import ./settlement { Rounding, Settlement }

fn pictures(terms: [Term]) -> Policy {
  objects = [insured("painting", 100_000), insured("drawing", 400_000)]
  Policy { ..policy_for(objects), terms, rounding_clause: "Art. 20" }
}

fn chairs(terms: [Term]) -> Policy {
  Policy { ..pictures(terms), objects: ["A", "B", "C"].map(id => insured(id, 10_000)) }
}

// Finds that the policy's first objects can be restored at these costs.
fn costing(policy: Policy, costs: [Amount]) -> Findings {
  Findings {
    objects: List.filled_by(costs.size, i => restorable(policy.objects[i].id, costs[i], 0)),
  }
}

fn restore(policy: Policy, costs: [Amount]) -> Settlement { settle(policy, costing(policy, costs)) }

fn Settlement.payments(self) -> List<Amount> { @objects.map(line => line.paid) }

fn by(change: Money) -> Rounding? { Rounding { clause: "Art. 20", change } }

test "rounding takes the odd cents from the payment, and not from the assessed loss" {
  settlement = restore(pictures([]), [1234.52])
  line = settlement.objects[0]
  expect line.assessed == 1234.52 and line.reductions == [] and line.rounding == by(-0.02)
  expect line.paid == 1234.50 and line.unpaid == 0.02
  expect settlement.rounding == by(-0.02) and settlement.paid == 1234.50
}

test "nothing is rounded without a rounding clause" {
  settlement = restore(Policy { ..pictures([]), rounding_clause: none }, [1234.52])
  expect settlement.paid == 1234.52
  expect settlement.rounding is none and settlement.objects[0].rounding is none
}

test "the event's payment is the sum of the rounded ones" {
  settlement = restore(chairs([deductible("general", 1000)]), [2000, 2000, 2000])
  expect settlement.payments() == [1666.65, 1666.65, 1666.65]
  expect settlement.objects.map(line => line.rounding) == [by(-0.01), by(-0.02), by(-0.02)]
  expect settlement.rounding == by(-0.05)
  expect settlement.paid == 4999.95 and settlement.unpaid == 1000.05
}

test "rounding can take all that's left, and leaves a multiple of 0.05 alone" {
  policy = pictures([deductible("general", 700)])
  nothing = restore(policy, [700.02])
  expect nothing.paid == 0 and nothing.objects[0].rounding == by(-0.02)

  coin = restore(policy, [700.05])
  expect coin.paid == 0.05 and coin.objects[0].rounding is none and coin.rounding is none
}
