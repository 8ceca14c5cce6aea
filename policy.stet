// What is insured, and on what terms.

import ./money { Money, Rate }
import ./problem { Problem }

pub type InsuredValue = Money where it > 0, "an insured value has to be above zero"

pub data InsuredObject {
  // The caller's name for the object, such as its inventory number. It's compared exactly.
  id: Text,
  insured_value: InsuredValue,
}

pub data Policy {
  objects: List<InsuredObject>,
  // An object is a total loss if its restoration cost and its depreciation together reach this
  // percentage of its insured value.
  total_loss_at: Rate = 100,
}

// The most that the insured values can add up to, in cents. A loss can be up to twice an object's
// value, and the sum of the losses has to fit in 64 bits.
pub const max_total_cents = Int.max_value() / 2

// Fails if the policy contradicts itself.
pub fn Policy.check(self) fails Problem {
  if first_repeat(@objects.map(object => object.id)) is some(id) { fail :object_listed_twice(id) }
  if @objects.sum(object => i128(object.insured_value.units)) > max_total_cents {
    fail :values_too_large
  }
}

// Returns the first name that appears for a second time.
pub fn first_repeat(names: [Text]) -> Text? {
  claim (result is none) == names.all_distinct(name => name)

  var seen = Set<Text>()
  for at, name in names {
    invariant every other: Text { seen.has(other) == names[..at].has(other) }
    invariant names[..at].all_distinct(other => other)

    if seen.has(name) { return name }
    seen.add(name)
  }

  none
}
