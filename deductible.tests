import ./artclaim { settle, settle_year }
import ./findings { Findings }
import ./policy { Policy }
import ./samples {
  chairs, cuts, deductible, destroyed, event, event_limit, if_broken, limit, only, payments,
  pictures, policy_for, restorable, settle_gallery, settle_studio, vases, warnings, yearly_limit,
}

test "a deductible is taken once, however many objects are damaged" {
  expect payments(settle_studio([deductible("general", 50)])) == [95, 285, 570, 0]
}

test "one deductible is shared by two broken sets" {
  objects = vases(30_000).objects + chairs.objects
  policy = Policy { ..policy_for(objects), terms: [deductible("general", 1190)] }
  findings = Findings {
    objects: [destroyed("left"), destroyed("A")],
    sets: [if_broken("vases", 40), if_broken("chairs", 25)],
  }

  expect payments(settle(policy, findings)) == [29_400, 11_760, 9800, 2450, 2450, 2450]
}

test "a deductible takes no more than the loss in its scope" {
  expect payments(settle_studio([deductible("general", 5000)])) == [0, 0, 0, 0]
  expect payments(settle_studio([deductible("sketch", 500, only(["sketch"]))])) == [0, 300, 600, 0]
}

test "a deductible comes off the loss or off the limit, as the order says" {
  expect settle_studio([deductible("general", 50), event_limit]).paid == 400
  expect settle_studio([event_limit, deductible("general", 50)]).paid == 350
}

test "of several deductibles that no limit follows, only the one that takes the most is taken" {
  general = deductible("general", 150)
  expect cuts(settle_studio([general, deductible("oil", 200, only(["oil"]))])) == [0, 200]
  expect cuts(settle_studio([deductible("sketch", 500, only(["sketch"])), general])) == [0, 150]
  expect cuts(settle_studio([deductible("bust", 500, only(["bust"])), general])) == [0, 150]
  expect cuts(settle_studio([general, general])) == [150, 0]
}

test "a deductible on excluded objects doesn't displace the general one" {
  oil = only(["oil"])
  terms = [limit("excluded", 0, oil), deductible("oil", 500, oil), deductible("general", 50)]
  expect cuts(settle_studio(terms)) == [600, 0, 50]
}

test "deductibles are compared as if each were the only one" {
  // The limit alone leaves 150 on the print. It leaves 300 once the oil's deductible is taken.
  both = limit("both", 450, only(["print", "oil"]))
  print = deductible("print", 500, only(["print"]))
  settlement = settle_studio([deductible("oil", 600, only(["oil"])), both, print])
  expect cuts(settlement) == [600, 0, 0]
  expect settlement.steps[2].due == 300
  expect cuts(settle_studio([deductible("oil", 599.99, only(["oil"])), both, print]))
    == [0, 450, 150]
  expect cuts(settle_studio([deductible("oil", 150, only(["oil"])), both, print])) == [0, 450, 150]
  expect cuts(settle_studio([deductible("oil", 149.99, only(["oil"])), both, print]))
    == [0, 450, 150]
}

test "a deductible that a later limit absorbs doesn't displace the general one" {
  oil = only(["oil"])
  excluded = limit("excluded", 0, oil)
  general = deductible("general", 50)
  expect settle_studio([excluded]).paid == 400
  expect settle_studio([excluded, general]).paid == 350
  expect settle_studio([deductible("oil", 500, oil), excluded, general]).paid == 350
}

test "a deductible that a limit would absorb gives way to one that is borne" {
  oil = only(["oil"])
  terms = [
    deductible("oil", 5000, oil),
    limit("oil limit", 100_000, oil),
    deductible("general", 2000),
  ]
  settlement = settle_gallery([destroyed("oil"), destroyed("print")], terms)
  expect settlement.paid == 118_000
  expect cuts(settlement) == [0, 400_000, 2000]
  expect payments(settlement) == [98_333.33, 19_666.67, 0, 0, 0]
  expect warnings(settlement) == [false, false, false]
}

test "of two deductibles that leave the same payment, the larger is taken" {
  terms = [
    deductible("general", 2000),
    deductible("oil", 5000, only(["oil"])),
    limit("event", 100_000),
  ]
  settlement = settle_gallery([destroyed("oil"), destroyed("print")], terms)
  expect cuts(settlement) == [0, 5000, 415_000]
  expect payments(settlement) == [96_116.50, 3883.50, 0, 0, 0]
  expect warnings(settlement) == [false, false, false]
}

test "a deductible with nothing to take isn't chosen, even if it would leave a lower payment" {
  oil = only(["oil"])
  terms = [
    deductible("bust", 500, only(["bust"])),
    deductible("oil", 10_000, oil),
    limit("event", 100_000),
    limit("oil limit", 50_000, oil),
  ]
  settlement = settle_gallery([restorable("oil", 120_000, 0), destroyed("print")], terms)
  expect cuts(settlement) == [0, 10_000, 30_000, 34_615.38]
  expect settlement.paid == 65_384.62
  expect warnings(settlement) == [false, false, true, false]
}

test "a deductible can raise the payment, if a wide limit comes before a narrow one" {
  oil = only(["oil"])
  both = limit("both", 450, only(["print", "oil"]))
  narrow = limit("oil limit", 100, oil)
  expect payments(settle_studio([both, narrow])) == [100, 150, 100, 0]
  expect payments(settle_studio([deductible("oil", 300, oil), both, narrow])) == [100, 225, 100, 0]
}

test "what's left of a yearly limit decides which deductible is taken" {
  drawing = only(["drawing"])
  terms = [
    deductible("paper", 5000, drawing),
    yearly_limit("year", 100_000, drawing),
    deductible("general", 2000),
  ]
  year = settle_year(pictures(terms), [
    event("first", [restorable("drawing", 80_000, 0)]),
    event("second", [restorable("painting", 25_000, 0), restorable("drawing", 80_000, 0)]),
  ])
  expect cuts(year[0].settlement) == [5000, 0, 0]
  expect year[0].standing.limits_left == [none, 25_000, none]
  expect cuts(year[1].settlement) == [0, 55_000, 2000]
  expect payments(year[1].settlement) == [24_000, 24_000]
  expect year[1].standing.limits_left == [none, 1000, none]
}
