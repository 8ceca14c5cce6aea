import ./findings { ObjectFinding }
import ./money { Amount }
import ./samples { destroyed, if_broken, insured, member, policy_for, restorable }

const collection = policy_for([
  member("cup", 100, "tea"),
  member("pot", 1000, "tea"),
  member("jug", 500, "tea"),
  member("left", 300, "pair"),
  member("right", 300, "pair"),
  insured("print", 50),
])

fn set_losses(objects: [ObjectFinding]) -> List<Amount> {
  findings = Findings { objects, sets: [if_broken("tea", 30), if_broken("pair", 50)] }
  assess(collection, findings).map(loss => loss.set_loss)
}

test "only the survivors of the broken set lose value" {
  expect set_losses([destroyed("cup")]) == [0, 300, 150, 0, 0, 0]
  expect set_losses([destroyed("right"), destroyed("print")]) == [0, 0, 0, 150, 0, 0]
}

test "a second lost member doesn't make a survivor lose its value again" {
  expect set_losses([destroyed("cup"), destroyed("jug")]) == [0, 300, 0, 0, 0, 0]
}

test "a damaged survivor loses a share of only the value that it has left" {
  expect set_losses([destroyed("cup"), restorable("pot", 50, 20)]) == [0, 240, 150, 0, 0, 0]
}

test "a member that isn't worth restoring breaks its set, and a restored one doesn't" {
  expect set_losses([restorable("left", 300, 0)]) == [0, 0, 0, 0, 150, 0]
  expect set_losses([restorable("left", 10, 90)]) == [0, 0, 0, 0, 0, 0]
}

test "a broken set needs a finding only if a member survives" {
  expect assess(collection, Findings { objects: [destroyed("left")] }) fails :set_not_assessed(
    "pair"
  )
  expect assess(collection, Findings { objects: [destroyed("left"), destroyed("right")] }) succeeds
}
