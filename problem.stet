// Why a claim can't be settled. In each case, carrying on would mean guessing at a payment.

pub type Problem =
  // The policy lists this object more than once.
  | object_listed_twice(Text)
  // Only one object is in this set, so another's set is probably misspelled.
  | set_of_one(Text)
  // The insured values add up to more than can be worked with in 64 bits.
  | values_too_large
  // A finding or a term names this object, which the policy doesn't list.
  | unknown_object(Text)
  // This object has more than one finding.
  | object_assessed_twice(Text)
  // A finding names this set, which no object is in.
  | unknown_set(Text)
  // This set has more than one finding.
  | set_assessed_twice(Text)
  // This set is broken and has a surviving member, but has no finding.
  | set_not_assessed(Text)

Problem is Shown {
  fn text(self) -> Text {
    match self {
      :object_listed_twice(id) => "the policy lists the object \"{id}\" more than once"
      :set_of_one(name) => "the set \"{name}\" has only one member"
      :values_too_large => "the insured values add up to too large an amount"
      :unknown_object(id) => "the policy doesn't list the object \"{id}\""
      :object_assessed_twice(id) => "the object \"{id}\" has more than one finding"
      :unknown_set(name) => "the policy doesn't have the set \"{name}\""
      :set_assessed_twice(name) => "the set \"{name}\" has more than one finding"
      :set_not_assessed(name) => "the set \"{name}\" is broken, and needs a finding"
    }
  }
}
