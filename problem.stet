// Why a claim can't be settled. In each case, carrying on would mean guessing at a payment.

pub type Problem =
  // The policy lists this object more than once.
  | object_listed_twice(Text)
  // The insured values add up to more than can be worked with in 64 bits.
  | values_too_large
  // A finding names this object, which the policy doesn't list.
  | unknown_object(Text)
  // This object has more than one finding.
  | object_assessed_twice(Text)

Problem is Shown {
  fn text(self) -> Text {
    match self {
      :object_listed_twice(id) => "the policy lists the object \"{id}\" more than once"
      :values_too_large => "the insured values add up to too large an amount"
      :unknown_object(id) => "the policy doesn't list the object \"{id}\""
      :object_assessed_twice(id) => "the object \"{id}\" has more than one finding"
    }
  }
}
