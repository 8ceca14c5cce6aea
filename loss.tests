test "an object without a finding has lost nothing" {
  expect own_loss(1000, none, 100) == Loss { outcome: :undamaged }
}

test "a destroyed object has lost its whole value" {
  expect own_loss(1000, :destroyed, 100) == Loss { outcome: :destroyed, lost_value: 1000 }
}

test "a restored object has lost the cost and its depreciation" {
  expect own_loss(1000, :restorable(799.99, 20), 100)
    == Loss { outcome: :restored, restoration_cost: 799.99, lost_value: 200 }
}

test "an object is a total loss once cost and depreciation reach the threshold" {
  expect own_loss(1000, :restorable(549.99, 20), 75).outcome == :restored
  expect own_loss(1000, :restorable(550, 20), 75)
    == Loss { outcome: :not_worth_restoring(550, 200, 750), lost_value: 1000 }
}

test "an object that would be worthless is a total loss, even if restoring it is free" {
  expect own_loss(1000, :restorable(0, 100), 100).outcome is :not_worth_restoring(..)
}

test "a threshold that rounds to nothing is reached by a cent of harm, and by no less" {
  expect own_loss(1, :restorable(0, 0.49), 0.40) == Loss { outcome: :restored }
  expect own_loss(1, :restorable(0, 0.50), 0.40).outcome == :not_worth_restoring(0, 0.01, 0)
  expect own_loss(1, :restorable(0.01, 0), 0.40).outcome == :not_worth_restoring(0.01, 0, 0)
}

test "the largest estimate doesn't overflow" {
  expect own_loss(1000, :restorable(Money.units(Int.max_value()), 50), 100).lost_value == 1000
}
