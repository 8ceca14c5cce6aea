import ./artclaim { settle }
import ./findings { Findings }
import ./samples {
  cuts, deductible, destroyed, insured, limit, limit_per_object, only, payments, policy_for,
  warnings, yearly_limit,
}
import ./settlement { Settlement }

// Settles an event that destroys a sketch, a print and an oil. The bust isn't damaged.
fn settle_studio(terms: [Term]) -> Settlement {
  objects = [
    insured("sketch", 100),
    insured("print", 300),
    insured("oil", 600),
    insured("bust", 900),
  ]
  findings = Findings { objects: [destroyed("sketch"), destroyed("print"), destroyed("oil")] }
  settle(Policy { ..policy_for(objects), terms }, findings)
}

const paper_limit = limit("paper", 200, only(["sketch", "print"]))
const event_limit = limit("event", 400)

test "a limit's cut is shared among its objects, in proportion to what's due" {
  expect payments(settle_studio([paper_limit])) == [50, 150, 600, 0]
  expect payments(settle_studio([limit("nothing", 0)])) == [0, 0, 0, 0]
}

test "in a tie, a spare cent is cut from the object that the policy lists first" {
  scope = each(only(["sketch", "print"]), only(["print", "sketch"]))
  expect payments(settle_studio([limit("paper", 399.98, scope)])) == [99.99, 299.99, 600, 0]
}

test "a limit that's just reached makes no reduction" {
  settlement = settle_studio([limit("event", 1000), limit_per_object("each", 600)])
  expect settlement.objects.all(line => line.reductions.is_empty())
  expect cuts(settlement) == [0, 0]
}

test "a limit per object cuts each object in its scope separately" {
  expect payments(settle_studio([limit_per_object("each", 250)])) == [100, 250, 250, 0]
  expect payments(settle_studio([limit_per_object("each", 250, only(["oil"]))]))
    == [100, 300, 250, 0]
}

test "nested limits apply in their stated order" {
  expect payments(settle_studio([paper_limit, event_limit])) == [25, 75, 300, 0]
  expect payments(settle_studio([event_limit, paper_limit])) == [40, 120, 240, 0]
}

test "limits that overlap are both met" {
  framed = limit("framed", 375, only(["print", "oil"]))
  expect payments(settle_studio([paper_limit, framed])) == [50, 75, 300, 0]
}

test "the working names each clause, in order" {
  settlement = settle_studio([paper_limit, event_limit])
  expect settlement.objects[0].reductions == [
    Reduction { clause: "paper", term: 0, amount: 50 },
    Reduction { clause: "event", term: 1, amount: 25 },
  ]
  expect settlement.steps
    == [Step { clause: "paper", due: 400, cut: 200 }, Step { clause: "event", due: 800, cut: 400 }]
}

test "a deductible is taken once, however many objects are damaged" {
  expect payments(settle_studio([deductible("general", 50)])) == [95, 285, 570, 0]
}

test "a deductible takes no more than the loss in its scope" {
  expect payments(settle_studio([deductible("general", 5000)])) == [0, 0, 0, 0]
  expect payments(settle_studio([deductible("sketch", 500, only(["sketch"]))])) == [0, 300, 600, 0]
}

test "a deductible comes off the loss or off the limit, as the order says" {
  expect settle_studio([deductible("general", 50), event_limit]).paid == 400
  expect settle_studio([event_limit, deductible("general", 50)]).paid == 350
}

test "of several deductibles that no limit follows, only the one that takes the most is taken" {
  general = deductible("general", 150)
  expect cuts(settle_studio([general, deductible("oil", 200, only(["oil"]))])) == [0, 200]
  expect cuts(settle_studio([deductible("sketch", 500, only(["sketch"])), general])) == [0, 150]
  expect cuts(settle_studio([deductible("bust", 500, only(["bust"])), general])) == [0, 150]
  expect cuts(settle_studio([general, general])) == [150, 0]
}

test "a deductible on excluded objects doesn't displace the general one" {
  oil = only(["oil"])
  terms = [limit("excluded", 0, oil), deductible("oil", 500, oil), deductible("general", 50)]
  expect cuts(settle_studio(terms)) == [600, 0, 50]
}

test "deductibles are compared as if each were the only one" {
  // The limit alone leaves 150 on the print. It leaves 300 once the oil's deductible is taken.
  both = limit("both", 450, only(["print", "oil"]))
  print = deductible("print", 500, only(["print"]))
  settlement = settle_studio([deductible("oil", 600, only(["oil"])), both, print])
  expect cuts(settlement) == [600, 0, 0]
  expect settlement.steps[2].due == 300
  expect cuts(settle_studio([deductible("oil", 599.99, only(["oil"])), both, print]))
    == [0, 450, 150]
  expect cuts(settle_studio([deductible("oil", 150, only(["oil"])), both, print])) == [0, 450, 150]
  expect cuts(settle_studio([deductible("oil", 149.99, only(["oil"])), both, print]))
    == [0, 450, 150]
}

test "a deductible that a later limit absorbs doesn't displace the general one" {
  oil = only(["oil"])
  excluded = limit("excluded", 0, oil)
  general = deductible("general", 50)
  expect settle_studio([excluded]).paid == 400
  expect settle_studio([excluded, general]).paid == 350
  expect settle_studio([deductible("oil", 500, oil), excluded, general]).paid == 350
}

test "a deductible can raise the payment, if a wide limit comes before a narrow one" {
  oil = only(["oil"])
  both = limit("both", 450, only(["print", "oil"]))
  narrow = limit("oil limit", 100, oil)
  expect payments(settle_studio([both, narrow])) == [100, 150, 100, 0]
  expect payments(settle_studio([deductible("oil", 300, oil), both, narrow])) == [100, 225, 100, 0]
}

test "a deductible holds nothing, and nor does a limit that cuts nothing" {
  oil = only(["oil"])
  expect warnings(settle_studio([event_limit, deductible("oil", 500, oil)])) == [false, false]
  expect warnings(settle_studio([event_limit, limit("oil", 240, oil)])) == [false, false]
  expect warnings(settle_studio([event_limit, limit("oil", each(239.99, 0), oil)])) == [true, false]
}

test "a group limit holds every object that it covers, even one that it took nothing from" {
  sketch = deductible("sketch", 500, only(["sketch"]))
  expect warnings(settle_studio([event_limit, limit("lower", 399.99)])) == [false, false]
  expect warnings(settle_studio([event_limit, sketch, limit("lower", 300)]))
    == [false, false, false]
}

test "an object on which a limit left nothing due plays no part in its warning" {
  excluded = limit("excluded", 0, only(["oil"]))
  expect warnings(settle_studio([limit("cent", 0.01), excluded])) == [false, false]
  expect warnings(settle_studio([excluded, limit("event", 300), paper_limit]))
    == [false, false, false]
}

test "in a single event, a yearly limit is a group limit that's wholly unused" {
  yearly_event = yearly_limit("event", 400)
  yearly_oil = yearly_limit("oil", 100, only(["oil"]))
  expect payments(settle_studio([yearly_event])) == [40, 120, 240, 0]
  expect warnings(settle_studio([yearly_event, yearly_oil])) == [true, false]
  expect settle_studio([yearly_event, yearly_oil])
    == settle_studio([event_limit, limit("oil", 100, only(["oil"]))])
}
