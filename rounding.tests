import ./artclaim { settle, settle_year }
import ./findings { Findings }
import ./samples {
  deductible, destroyed, event, if_broken, insured, limit, limit_per_object, member, only, payments,
  pictures, policy_for, restorable, with_rounding, yearly_limit,
}
import ./settlement { Rounding, Settlement }
import ./year { SettledEvent }

// A, B and C, which are in no set.
fn three_objects(terms: [Term]) -> Policy {
  Policy { ..policy_for(["A", "B", "C"].map(id => insured(id, 10_000))), terms }
}

// Finds that the policy's first objects can be restored at these costs.
fn costing(policy: Policy, costs: [Amount]) -> Findings {
  Findings {
    objects: List.filled_by(costs.size, i => restorable(policy.objects[i].id, costs[i], 0)),
  }
}

// Adds a rounding clause, and settles an event in which the first objects cost these amounts.
fn settle_rounded(policy: Policy, costs: [Amount]) -> Settlement {
  settle(with_rounding(policy), costing(policy, costs))
}

// Adds a rounding clause, and settles a year in which the first object costs each amount in turn.
fn settle_rounded_year(policy: Policy, costs: [Amount]) -> List<SettledEvent> {
  events = List.filled_by(costs.size, e => event("{e}", costing(policy, [costs[e]]).objects))
  settle_year(with_rounding(policy), events)
}

fn by(change: Money) -> Rounding? { Rounding { clause: "Art. 20", change } }

test "rounding takes the odd cents from the payment, and not from the assessed loss" {
  settlement = settle_rounded(pictures([]), [1234.52])
  line = settlement.objects[0]
  expect line.assessed == 1234.52 and line.reductions == [] and line.rounding == by(-0.02)
  expect line.paid == 1234.50 and line.unpaid == 0.02
  expect settlement.rounding == by(-0.02) and settlement.paid == 1234.50
}

test "nothing is rounded without a rounding clause" {
  settlement = settle(pictures([]), costing(pictures([]), [1234.52]))
  expect settlement.paid == 1234.52
  expect settlement.rounding is none and settlement.objects[0].rounding is none
}

test "the event's payment is the sum of the rounded ones" {
  settlement = settle_rounded(three_objects([deductible("general", 1000)]), [2000, 2000, 2000])
  expect payments(settlement) == [1666.65, 1666.65, 1666.65]
  expect settlement.objects.map(line => line.rounding) == [by(-0.01), by(-0.02), by(-0.02)]
  expect settlement.rounding == by(-0.05)
  expect settlement.paid == 4999.95 and settlement.unpaid == 1000.05
}

test "rounding can take all that's left, and leaves a multiple of 0.05 alone" {
  policy = pictures([deductible("general", 700)])
  nothing = settle_rounded(policy, [700.02])
  expect nothing.paid == 0 and nothing.objects[0].rounding == by(-0.02)

  coin = settle_rounded(policy, [700.05])
  expect coin.paid == 0.05 and coin.objects[0].rounding is none and coin.rounding is none
}

test "a payment goes to the nearest multiple of 0.05" {
  (cost, paid): (Amount, Amount) =
    each((710.01, 10), (710.02, 10), (710.03, 10.05), (710.04, 10.05), (710.08, 10.10))
  expect settle_rounded(pictures([deductible("general", 700)]), [cost]).paid == paid
}

test "what rounding adds is no longer unpaid" {
  settlement = settle_rounded(pictures([deductible("general", 700)]), [1234.53])
  line = settlement.objects[0]
  expect line.reductions.map(reduction => reduction.amount) == [700] and line.rounding == by(0.02)
  expect line.paid == 534.55 and line.unpaid == 699.98
  expect settlement.rounding == by(0.02) and settlement.unpaid == 699.98
}

test "roundings that cancel out come to nothing for the event" {
  settlement = settle_rounded(pictures([deductible("general", 1000)]), [10_000, 20_000])
  expect settlement.objects.map(line => line.reductions[0].amount) == [333.33, 666.67]
  expect settlement.objects.map(line => line.rounding) == [by(-0.02), by(0.02)]
  expect payments(settlement) == [9666.65, 19_333.35]
  expect settlement.paid == 29_000 and settlement.rounding is none
}

test "rounding never pays more than the assessed loss" {
  settlement = settle_rounded(pictures([]), [1234.53])
  expect settlement.paid == 1234.50 and settlement.rounding == by(-0.03)
}

test "rounding never pays more than the insured value" {
  objects = [member("left", 1000, "vases"), member("right", 1000.04, "vases")]
  findings = Findings {
    objects: [destroyed("left"), restorable("right", 600, 0)],
    sets: [if_broken("vases", 50)],
  }

  survivor = settle(with_rounding(policy_for(objects)), findings).objects[1]
  expect survivor.assessed == 1100.02 and survivor.paid == 1000 and survivor.rounding == by(-0.04)
}

test "rounding never exceeds a limit, even one that cut nothing" {
  term = each(limit("l", 500.04), limit_per_object("l", 500.04), yearly_limit("l", 500.04))
  expect settle_rounded(pictures([term]), [900]).paid == 500
  expect settle_rounded(pictures([deductible("general", 700), term]), [1200.03]).paid == 500
}

test "rounding can reach a limit, and use the room that a later term made" {
  terms = [deductible("general", 700), each(limit("l", 500.05), limit_per_object("l", 500.05))]
  expect settle_rounded(pictures(terms), [1200.03]).paid == 500.05
  expect settle_rounded(pictures([limit("l", 900.03), deductible("general", 700)]), [5000]).paid
    == 200.05
}

test "under a group limit, those that need least go up first, and then those listed first" {
  settlement = settle_rounded(three_objects([limit("event", 100)]), [2000, 2000, 2000])
  expect settlement.objects.map(line => line.reductions[0].amount) == [1966.67, 1966.67, 1966.66]
  expect payments(settlement) == [33.35, 33.30, 33.35] and settlement.rounding is none
}

test "a payment that a narrow limit holds down leaves its room under a wide one to the others" {
  terms = [
    limit_per_object("A", 10.04, only(["A"])),
    deductible("B", 1, only(["B"])),
    limit("event", 20.07),
  ]
  expect payments(settle_rounded(three_objects(terms), [50, 11.03])) == [10, 10.05, 0]
}

test "no payment goes up from 0.02 over, even if a limit then isn't reached" {
  expect payments(settle_rounded(three_objects([limit("event", 30.05)]), [50, 50, 50]))
    == [10, 10, 10]
}

test "the deductible is chosen by the payments before rounding" {
  terms = [deductible("A", 700.01, only(["A"])), deductible("B", 700, only(["B"]))]
  expect payments(settle_rounded(three_objects(terms), [1000.04, 1000])) == [300.05, 1000, 0]
  expect payments(settle_rounded(three_objects(terms[1..]), [1000.04, 1000])) == [1000, 300, 0]
}

test "the largest value can be rounded" {
  objects = [insured("hoard", 46_116_860_184_273_879.03)]
  terms = [limit("event", 92_233_720_368_547_758.07), deductible("general", 0.05)]
  policy = with_rounding(Policy { ..policy_for(objects), terms })
  settlement = settle(policy, Findings { objects: [destroyed("hoard")] })
  expect settlement.paid == 46_116_860_184_273_879 and settlement.rounding == by(0.02)
}

test "a year goes by the rounded payments" {
  policy = pictures([deductible("general", 700), yearly_limit("year", 100_000)])
  year = settle_rounded_year(policy, [1234.53, 2000.01])
  expect year.map(settled => settled.settlement.paid) == [534.55, 1300]
  expect year.map(settled => settled.standing.paid_so_far[0]) == [534.55, 1834.55]
  expect year.map(settled => settled.standing.limits_left[1]) == [99_465.45, 98_165.45]
  expect year.map(settled => settled.standing.cover_left[0]) == [99_465.45, 98_165.45]
  expect year[1].standing.remaining_values[0] == 100_000
}

test "rounding never pays more than is left of a yearly limit or an insured value" {
  limited = settle_rounded_year(pictures([yearly_limit("year", 1000.04)]), [600, 600, 600])
  expect limited.map(settled => settled.settlement.paid) == [600, 400, 0]
  expect limited[2].standing.limits_left == [0.04]

  capped = settle_rounded_year(policy_for([insured("print", 1000.04)]), [600, 600, 600])
  expect capped.map(settled => settled.settlement.paid) == [600, 400, 0]
}

test "a remaining value isn't rounded" {
  policy = with_rounding(policy_for([insured("print", 100.20)]))
  year = settle_year(policy, [event("damp", [restorable("print", 0, 10)])])
  expect year[0].settlement.paid == 10 and year[0].standing.remaining_values == [90.18]
}
