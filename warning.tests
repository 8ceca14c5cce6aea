import ./artclaim { settle_year }
import ./samples {
  cuts, deductible, destroyed, event, event_limit, limit, limit_per_object, only, paper_limit,
  payments, pictures, restorable, settle_gallery, settle_studio, warnings, yearly_limit,
}
import ./settlement { Reduction }

test "a wide limit that's listed before a narrow one carries a warning" {
  damage = [destroyed("painting"), destroyed("drawing")]
  wide = limit("event", 100_000)
  narrow = limit("paper", 10_000, only(["drawing"]))

  wide_first = settle_gallery(damage, [wide, narrow])
  expect payments(wide_first) == [0, 0, 0, 20_000, 10_000]
  expect warnings(wide_first) == [true, false]

  narrow_first = settle_gallery(damage, [narrow, wide])
  expect payments(narrow_first) == [0, 0, 0, 90_909.09, 9090.91]
  expect warnings(narrow_first) == [false, false]
}

test "a later limit per object causes a warning only if it leaves some object uncut" {
  damage = [destroyed("painting"), destroyed("drawing")]
  wide = limit("event", 100_000)

  one_cut = settle_gallery(damage, [wide, limit_per_object("each", 60_000)])
  expect payments(one_cut) == [0, 0, 0, 20_000, 60_000]
  expect warnings(one_cut) == [true, false]

  both_cut = settle_gallery(damage, [wide, limit_per_object("each", 15_000)])
  expect payments(both_cut) == [0, 0, 0, 15_000, 15_000]
  expect warnings(both_cut) == [false, false]
}

test "a deductible holds nothing, and nor does a limit that cuts nothing" {
  oil = only(["oil"])
  expect warnings(settle_studio([event_limit, deductible("oil", 500, oil)])) == [false, false]
  expect warnings(settle_studio([event_limit, limit("oil", 240, oil)])) == [false, false]
  expect warnings(settle_studio([event_limit, limit("oil", each(239.99, 0), oil)])) == [true, false]
}

test "a group limit holds every object that it covers, even one that it took nothing from" {
  sketch = deductible("sketch", 500, only(["sketch"]))
  expect warnings(settle_studio([event_limit, limit("lower", 399.99)])) == [false, false]
  expect warnings(settle_studio([event_limit, sketch, limit("lower", 300)]))
    == [false, false, false]
}

test "an object on which a limit left nothing due plays no part in its warning" {
  excluded = limit("excluded", 0, only(["oil"]))
  expect warnings(settle_studio([limit("cent", 0.01), excluded])) == [false, false]
  expect warnings(settle_studio([excluded, limit("event", 300), paper_limit]))
    == [false, false, false]
}

test "a yearly limit that's listed before a narrow limit carries a warning once it cuts" {
  terms = [yearly_limit("year", 150_000), limit("paper", 10_000, only(["drawing"]))]
  year = settle_year(pictures(terms), [
    event("first", [restorable("painting", 50_000, 0)]),
    event("second", [destroyed("painting"), destroyed("drawing")]),
  ])
  expect payments(year[0].settlement) == [50_000, 0]
  expect year[1].settlement.objects[0].reductions[0]
    == Reduction { clause: "value", term: none, amount: 50_000 }
  expect cuts(year[1].settlement) == [350_000, 78_888.89]
  expect payments(year[1].settlement) == [11_111.11, 10_000]
  expect year[1].standing.limits_left == [78_888.89, none]
  expect year.map(settled => warnings(settled.settlement)) == [[false, false], [true, false]]
}
