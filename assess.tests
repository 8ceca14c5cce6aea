import ./findings { ObjectFinding }
import ./samples { destroyed, if_broken, insured, member, policy_for, restorable }

const collection = policy_for([
  member("cup", 100, "tea"),
  member("pot", 1000, "tea"),
  member("jug", 500, "tea"),
  member("left", 300, "pair"),
  member("right", 300, "pair"),
  insured("print", 50),
])

const untouched = collection.insured_values()

fn set_losses(objects: [ObjectFinding], values: [Amount] = untouched) -> List<Amount> {
  findings = Findings { objects, sets: [if_broken("tea", 30), if_broken("pair", 50)] }
  assess(collection, values, findings).map(loss => loss.set_loss)
}

test "only the survivors of the broken set lose value" {
  expect set_losses([destroyed("cup")]) == [0, 300, 150, 0, 0, 0]
  expect set_losses([destroyed("right"), destroyed("print")]) == [0, 0, 0, 150, 0, 0]
}

test "a second lost member doesn't make a survivor lose its value again" {
  expect set_losses([destroyed("cup"), destroyed("jug")]) == [0, 300, 0, 0, 0, 0]
}

test "a damaged survivor loses a share of only the value that it has left" {
  expect set_losses([destroyed("cup"), restorable("pot", 50, 20)]) == [0, 240, 150, 0, 0, 0]
}

test "a member that isn't worth restoring breaks its set, and a restored one doesn't" {
  expect set_losses([restorable("left", 300, 0)]) == [0, 0, 0, 0, 150, 0]
  expect set_losses([restorable("left", 10, 90)]) == [0, 0, 0, 0, 0, 0]
}

test "a broken set needs a finding only if a member survives" {
  expect assess(collection, untouched, Findings {
    objects: [destroyed("left")],
  }) fails :set_not_assessed("pair")

  expect assess(collection, untouched, Findings {
    objects: [destroyed("left"), destroyed("right")],
  }) succeeds
}

test "a survivor loses a share of only the value that earlier events left" {
  expect set_losses([destroyed("jug")], [0, 700, 350, 300, 300, 50]) == [0, 210, 0, 0, 0, 0]
}

test "a member that's gone doesn't break its set again" {
  expect set_losses([restorable("pot", 50, 0)], [0, 700, 350, 0, 150, 50]) == [0, 0, 0, 0, 0, 0]
}

test "a member that's gone isn't a survivor, so the last one's loss needs no finding for the set" {
  losses =
    assess(collection, [100, 1000, 500, 0, 150, 50], Findings { objects: [destroyed("right")] })
  expect losses[3..5]
    == [Loss { outcome: :undamaged }, Loss { outcome: :destroyed, lost_value: 150 }]
}

test "a finding for an object that's gone is refused, even one of no harm" {
  findings = Findings {
    objects: [destroyed("pot"), each(destroyed("cup"), restorable("cup", 0, 0))],
  }

  expect findings.check(collection, [0.01, 700, 350, 300, 300, 50]) succeeds
  expect findings.check(collection, [0, 700, 350, 300, 300, 50]) fails :object_is_gone("cup")
}
