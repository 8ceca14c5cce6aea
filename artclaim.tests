import ./samples {
  destroyed, if_broken, insured, limit, member, only, payments, policy_for, restorable, vases,
}
import ./settlement { Reduction }

test "every insured object is settled, in the policy's order" {
  policy = policy_for([insured("drawing", 400), insured("bust", 700), insured("painting", 1000)])
  findings = Findings { objects: [restorable("painting", 50, 10), destroyed("drawing")] }
  settlement = settle(policy, findings)
  expect settlement.objects.map(line => line.object) == ["drawing", "bust", "painting"]
  expect payments(settlement) == [400, 0, 150]
  expect settlement.assessed == 550 and settlement.paid == 550
}

test "the policy's threshold decides on a total loss" {
  policy = Policy { ..policy_for([insured("painting", 1000)]), total_loss_at: 60 }
  expect settle(policy, Findings { objects: [restorable("painting", 500, 10)] }).paid == 1000
}

test "unless the policy says otherwise, a total loss starts at the full insured value" {
  policy = policy_for([insured("painting", 1000)])
  expect settle(policy, Findings { objects: [restorable("painting", 999.99, 0)] }).paid == 999.99
}

test "nothing is paid if nothing is insured" {
  expect settle(policy_for([]), Findings { objects: [] }).paid == 0
}

test "an object that's listed twice is refused" {
  policy = policy_for([insured("a", 1), insured("b", 1), insured("a", 2)])
  expect settle(policy, Findings { objects: [] }) fails :object_listed_twice("a")
}

test "a finding for an unknown object is refused" {
  expect settle(policy_for([insured("a", 1)]), Findings {
    objects: [destroyed("A")],
  }) fails :unknown_object("A")
}

test "a second finding for an object is refused" {
  findings = Findings { objects: [destroyed("a"), restorable("a", 1, 0)] }
  expect settle(policy_for([insured("a", 9)]), findings) fails :object_assessed_twice("a")
}

test "values are refused only when their sum could overflow" {
  largest = insured("a", 46_116_860_184_273_879.03)
  findings = Findings { objects: [destroyed("a")] }
  expect settle(policy_for([largest]), findings).paid == largest.insured_value
  expect settle(policy_for([largest, insured("b", 0.01)]), findings) fails :values_too_large
}

test "a survivor's restoration and lost value are paid only up to its insured value" {
  findings = Findings {
    objects: [destroyed("left"), restorable("right", 600, 10)],
    sets: [if_broken("vases", 50)],
  }

  settlement = settle(vases(1000), findings)
  survivor = settlement.objects[1]
  expect survivor.assessed == 1150 and survivor.paid == 1000 and survivor.unpaid == 150
  expect survivor.reductions == [Reduction { clause: "value", term: none, amount: 150 }]
  expect settlement.assessed == 2150 and settlement.paid == 2000 and settlement.unpaid == 150
}

test "a set with one member is refused" {
  policy = policy_for([member("left", 1, "vases"), member("right", 1, "vasse")])
  expect settle(policy, Findings { objects: [] }) fails :set_of_one("vases")
}

// Chairs A and B are in "Stühle", with the ü as one character. C and D are in the set that's given.
fn chairs_with(set: Str) -> Policy {
  policy_for(
    ["A", "B"].map(id => member(id, 10_000, "St\u{fc}hle"))
      + ["C", "D"].map(id => member(id, 10_000, set))
  )
}

const broken_chair = Findings { objects: [destroyed("A")], sets: [if_broken("St\u{fc}hle", 40)] }

test "a set that's spelled in two ways is refused by both calls, whatever the findings are" {
  spelling = each("Stu\u{308}hle", "ST\u{dc}HLE", "St\u{fc}hle ")
  findings = each(broken_chair, Findings { objects: [] }, Findings { objects: [destroyed("E")] })
  policy = chairs_with(spelling)
  both = Problem.sets_alike("St\u{fc}hle", spelling)
  events = [Event { name: "pipe", findings }]
  expect settle(policy, findings) fails Problem(problem) and problem == both
  expect settle_year(policy, events) fails :in_policy(problem) and problem == both
  expect settle_year(policy, []) fails :in_policy(problem) and problem == both
}

test "both spellings are given, even if one of them has only one member" {
  policy = policy_for([member("left", 1, "vases"), member("right", 1, "Vases")])
  expect settle(policy, Findings { objects: [] }) fails :sets_alike("vases", "Vases")
}

test "a sharp s is alike to its capitals" {
  policy = policy_for([member("left", 1, "Gefäße"), member("right", 1, "GEFÄSSE")])
  expect settle(policy, Findings { objects: [] }) fails :sets_alike("Gefäße", "GEFÄSSE")
}

test "a set that's spelled in one way is paid as a whole" {
  settlement = settle(chairs_with("St\u{fc}hle"), broken_chair)
  expect payments(settlement) == [10_000, 4000, 4000, 4000]
}

test "an accent tells two sets apart" {
  settlement = settle(chairs_with("Stuhle"), broken_chair)
  expect payments(settlement) == [10_000, 4000, 0, 0]
}

test "a finding has to name its set exactly" {
  spelling = each("Stu\u{308}hle", "ST\u{dc}HLE", "St\u{fc}hle ")
  findings = Findings { ..broken_chair, sets: [if_broken(spelling, 40)] }
  expect settle(chairs_with("St\u{fc}hle"), findings) fails :unknown_set(name) and name == spelling
}

test "ids that are alike are two objects" {
  policy = policy_for([insured("12a", 1000), insured("12A", 1000)])
  settlement = settle(policy, Findings { objects: [destroyed("12a"), destroyed("12A")] })
  expect payments(settlement) == [1000, 1000]
}

test "a finding for an unknown set is refused" {
  expect settle(vases(1000), Findings {
    objects: [],
    sets: [if_broken("urns", 5)],
  }) fails :unknown_set("urns")
}

test "a second finding for a set is refused" {
  expect settle(vases(1000), Findings {
    objects: [],
    sets: [if_broken("vases", 5), if_broken("vases", 5)],
  }) fails :set_assessed_twice("vases")
}

test "a term for an unknown object is refused" {
  policy = Policy {
    ..vases(1000),
    terms: [limit("all", 5), limit("some", 5, only(["left", "rihgt"]))],
  }

  expect settle(policy, Findings { objects: [] }) fails :unknown_object("rihgt")
}

test "a set needs no finding unless it's broken, even beside one that is" {
  objects = vases(1000).objects + [member("cup", 10, "tea"), member("pot", 90, "tea")]
  policy = policy_for(objects + [insured("print", 50)])
  expect settle(policy, Findings { objects: [destroyed("print")] }).paid == 50
  expect settle(policy, Findings { objects: [restorable("left", 20, 0)] }).paid == 20

  findings = Findings { objects: [destroyed("cup")], sets: [if_broken("tea", 50)] }
  expect settle(policy, findings).paid == 55
  expect settle(policy, Findings {
    ..findings,
    objects: [destroyed("cup"), restorable("left", 1000, 0)],
  }) fails :set_not_assessed("vases")
}

test "an unharmed object is restored, even if its threshold rounds to nothing" {
  policy = Policy { ..policy_for([insured("card", 1)]), total_loss_at: 0.40 }
  settlement = settle(policy, Findings { objects: [restorable("card", 0, 0)] })
  expect settlement.paid == 0
  expect settlement.objects[0].loss.outcome == :restored
}

test "an unharmed member breaks no set, even if its threshold rounds to nothing" {
  cards = policy_for([member("card", 1, "cards"), member("album", 900, "cards")])
  policy = Policy { ..cards, total_loss_at: 0.40 }
  findings = Findings { objects: [restorable("card", 0, 0)] }
  expect settle(policy, findings).paid == 0
  expect settle(policy, Findings { ..findings, sets: [if_broken("cards", 50)] }).paid == 0
}
