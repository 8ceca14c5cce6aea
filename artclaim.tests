import ./samples {
  destroyed, if_broken, insured, limit, member, only, payments, policy_for, restorable, vases,
}
import ./settlement { Reduction }

test "every insured object is settled, in the policy's order" {
  policy = policy_for([insured("drawing", 400), insured("bust", 700), insured("painting", 1000)])
  findings = Findings { objects: [restorable("painting", 50, 10), destroyed("drawing")] }
  settlement = settle(policy, findings)
  expect settlement.objects.map(line => line.object) == ["drawing", "bust", "painting"]
  expect payments(settlement) == [400, 0, 150]
  expect settlement.assessed == 550 and settlement.paid == 550
}

test "the policy's threshold decides on a total loss" {
  policy = Policy { ..policy_for([insured("painting", 1000)]), total_loss_at: 60 }
  expect settle(policy, Findings { objects: [restorable("painting", 500, 10)] }).paid == 1000
}

test "unless the policy says otherwise, a total loss starts at the full insured value" {
  policy = policy_for([insured("painting", 1000)])
  expect settle(policy, Findings { objects: [restorable("painting", 999.99, 0)] }).paid == 999.99
}

test "nothing is paid if nothing is insured" {
  expect settle(policy_for([]), Findings { objects: [] }).paid == 0
}

test "an object that's listed twice is refused" {
  policy = policy_for([insured("a", 1), insured("b", 1), insured("a", 2)])
  expect settle(policy, Findings { objects: [] }) fails :object_listed_twice("a")
}

test "a finding for an unknown object is refused" {
  expect settle(policy_for([insured("a", 1)]), Findings {
    objects: [destroyed("A")],
  }) fails :unknown_object("A")
}

test "a second finding for an object is refused" {
  findings = Findings { objects: [destroyed("a"), restorable("a", 1, 0)] }
  expect settle(policy_for([insured("a", 9)]), findings) fails :object_assessed_twice("a")
}

test "values are refused only when their sum could overflow" {
  largest = insured("a", 46_116_860_184_273_879.03)
  findings = Findings { objects: [destroyed("a")] }
  expect settle(policy_for([largest]), findings).paid == largest.insured_value
  expect settle(policy_for([largest, insured("b", 0.01)]), findings) fails :values_too_large
}

test "a survivor's restoration and lost value are paid only up to its insured value" {
  findings = Findings {
    objects: [destroyed("left"), restorable("right", 600, 10)],
    sets: [if_broken("vases", 50)],
  }

  settlement = settle(vases(1000), findings)
  survivor = settlement.objects[1]
  expect survivor.assessed == 1150 and survivor.paid == 1000 and survivor.unpaid == 150
  expect survivor.reductions == [Reduction { clause: "value", term: none, amount: 150 }]
  expect settlement.assessed == 2150 and settlement.paid == 2000 and settlement.unpaid == 150
}

test "a set with one member is refused" {
  policy = policy_for([member("left", 1, "vases"), member("right", 1, "vasse")])
  expect settle(policy, Findings { objects: [] }) fails :set_of_one("vases")
}

test "a finding for an unknown set is refused" {
  expect settle(vases(1000), Findings {
    objects: [],
    sets: [if_broken("urns", 5)],
  }) fails :unknown_set("urns")
}

test "a second finding for a set is refused" {
  expect settle(vases(1000), Findings {
    objects: [],
    sets: [if_broken("vases", 5), if_broken("vases", 5)],
  }) fails :set_assessed_twice("vases")
}

test "a term for an unknown object is refused" {
  policy = Policy {
    ..vases(1000),
    terms: [limit("all", 5), limit("some", 5, only(["left", "rihgt"]))],
  }

  expect settle(policy, Findings { objects: [] }) fails :unknown_object("rihgt")
}

test "a set needs no finding unless it's broken, even beside one that is" {
  objects = vases(1000).objects + [member("cup", 10, "tea"), member("pot", 90, "tea")]
  policy = policy_for(objects + [insured("print", 50)])
  expect settle(policy, Findings { objects: [destroyed("print")] }).paid == 50
  expect settle(policy, Findings { objects: [restorable("left", 20, 0)] }).paid == 20

  findings = Findings { objects: [destroyed("cup")], sets: [if_broken("tea", 50)] }
  expect settle(policy, findings).paid == 55
  expect settle(policy, Findings {
    ..findings,
    objects: [destroyed("cup"), restorable("left", 1000, 0)],
  }) fails :set_not_assessed("vases")
}

test "an unharmed object is restored, even if its threshold rounds to nothing" {
  policy = Policy { ..policy_for([insured("card", 1)]), total_loss_at: 0.40 }
  settlement = settle(policy, Findings { objects: [restorable("card", 0, 0)] })
  expect settlement.paid == 0
  expect settlement.objects[0].loss.outcome == :restored
}

test "an unharmed member breaks no set, even if its threshold rounds to nothing" {
  cards = policy_for([member("card", 1, "cards"), member("album", 900, "cards")])
  policy = Policy { ..cards, total_loss_at: 0.40 }
  findings = Findings { objects: [restorable("card", 0, 0)] }
  expect settle(policy, findings).paid == 0
  expect settle(policy, Findings { ..findings, sets: [if_broken("cards", 50)] }).paid == 0
}
