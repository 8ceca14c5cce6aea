// What is insured, and on what terms.

import ./money { Money, Rate }
import ./problem { Problem }

pub type InsuredValue = Money where it > 0, "an insured value has to be above zero"

// How the policy's wording refers to one of its provisions, such as "Art. 12.3".
pub type Clause = Text where not it.is_blank(), "a clause needs a name"

pub data InsuredObject {
  // The caller's name for the object, such as its inventory number. It's compared exactly.
  id: Text,
  // For a member of a set, this is its share of the value of the complete set.
  insured_value: InsuredValue,
  // The name of the pair or set that it belongs to.
  set: Text? = none,
}

pub data Policy {
  objects: List<InsuredObject>,
  // The clause which says that no object is paid above its insured value.
  insured_value_clause: Clause,
  // An object is a total loss if its restoration cost and its depreciation together reach this
  // percentage of its insured value.
  total_loss_at: Rate = 100,
}

// The most that the insured values can add up to, in cents. A loss can be up to twice an object's
// value, and the sum of the losses has to fit in 64 bits.
pub const max_total_cents = Int.max_value() / 2

// Fails if the policy contradicts itself.
pub fn Policy.check(self) fails Problem {
  if first_repeat(@objects.map(object => object.id)) is some(id) { fail :object_listed_twice(id) }
  if @set_of_one() is some(name) { fail :set_of_one(name) }
  if @objects.sum(object => i128(object.insured_value.units)) > max_total_cents {
    fail :values_too_large
  }
}

// Returns the name of a set that has only one member.
fn Policy.set_of_one(self) -> Text? {
  names = @objects.filter_map(object => object.set)
  var members = Map<Text, Int>()
  for name in names { members.increment(name) }
  names.first_where(name => members.get(name) == 1)
}

// Returns the first name that appears for a second time.
pub fn first_repeat(names: [Text]) -> Text? {
  claim (result is none) == names.all_distinct(name => name)

  var seen = Set<Text>()
  for at, name in names {
    invariant every other: Text { seen.has(other) == names[..at].has(other) }
    invariant names[..at].all_distinct(other => other)

    if seen.has(name) { return name }
    seen.add(name)
  }

  none
}
