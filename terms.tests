import ./artclaim { settle }
import ./findings { Findings }
import ./samples {
  cuts, deductible, destroyed, event_limit, if_broken, insured, limit, limit_per_object, only,
  paper_limit, payments, pictures, policy_for, settle_studio, vases, warnings, yearly_limit,
}

test "a limit's cut is shared among its objects, in proportion to what's due" {
  expect payments(settle_studio([paper_limit])) == [50, 150, 600, 0]
  expect payments(settle_studio([limit("nothing", 0)])) == [0, 0, 0, 0]
}

test "in a tie, a spare cent is cut from the object that the policy lists first" {
  scope = each(only(["sketch", "print"]), only(["print", "sketch"]))
  expect payments(settle_studio([limit("paper", 399.98, scope)])) == [99.99, 299.99, 600, 0]
}

test "a limit that's just reached makes no reduction" {
  settlement = settle_studio([limit("event", 1000), limit_per_object("each", 600)])
  expect settlement.objects.all(line => line.reductions.is_empty())
  expect cuts(settlement) == [0, 0]
}

test "a limit per object cuts each object in its scope separately" {
  expect payments(settle_studio([limit_per_object("each", 250)])) == [100, 250, 250, 0]
  expect payments(settle_studio([limit_per_object("each", 250, only(["oil"]))]))
    == [100, 300, 250, 0]
}

test "nested limits apply in their stated order" {
  expect payments(settle_studio([paper_limit, event_limit])) == [25, 75, 300, 0]
  expect payments(settle_studio([event_limit, paper_limit])) == [40, 120, 240, 0]
}

test "limits that overlap are both met" {
  framed = limit("framed", 375, only(["print", "oil"]))
  expect payments(settle_studio([paper_limit, framed])) == [50, 75, 300, 0]
}

test "the working names each clause, in order" {
  settlement = settle_studio([paper_limit, event_limit])
  expect settlement.objects[0].reductions == [
    Reduction { clause: "paper", term: 0, amount: 50 },
    Reduction { clause: "event", term: 1, amount: 25 },
  ]
  expect settlement.steps
    == [Step { clause: "paper", due: 400, cut: 200 }, Step { clause: "event", due: 800, cut: 400 }]
}

test "in a single event, a yearly limit is a group limit that's wholly unused" {
  yearly_event = yearly_limit("event", 400)
  yearly_oil = yearly_limit("oil", 100, only(["oil"]))
  expect payments(settle_studio([yearly_event])) == [40, 120, 240, 0]
  expect warnings(settle_studio([yearly_event, yearly_oil])) == [true, false]
  expect settle_studio([yearly_event, yearly_oil])
    == settle_studio([event_limit, limit("oil", 100, only(["oil"]))])
}

// The rest may surprise, but are as the insurer has decided.
test "more damage can lower the payment" {
  wide = limit("event", 100_000)
  narrow = limit("paper", 10_000, only(["drawing"]))
  one = Findings { objects: [destroyed("painting")] }
  both = Findings { objects: [destroyed("painting"), destroyed("drawing")] }

  wide_first = pictures([wide, narrow])
  expect settle(wide_first, one).paid == 100_000 and settle(wide_first, both).paid == 30_000
  expect settle(pictures([narrow, wide]), both).paid == 100_000

  scoped = pictures([wide, deductible("paper", 20_000, only(["drawing"]))])
  expect settle(scoped, one).paid == 100_000 and settle(scoped, both).paid == 80_000
}

test "an excluded object still breaks its set, and the survivor is paid" {
  policy = Policy { ..vases(1000), terms: [limit("excluded", 0, only(["left"]))] }
  findings = Findings { objects: [destroyed("left")], sets: [if_broken("vases", 40)] }
  expect payments(settle(policy, findings)) == [0, 400]
}

test "a term that lists no objects takes nothing" {
  terms = [deductible("general", 50, only([])), limit("event", 5, only([]))]
  policy = Policy { ..policy_for([insured("painting", 1000)]), terms }
  expect settle(policy, Findings { objects: [destroyed("painting")] }).paid == 1000
}
