// Why a claim can't be settled. In each case, carrying on would mean guessing at a payment.

import ./assess { lacks_finding }
import ./findings { Findings }
import ./money { Amount }
import ./name { are_alike }
import ./policy { Policy, max_total_cents }

pub type Problem =
  // The policy lists this object more than once.
  | object_listed_twice(Text)
  // Only one object is in this set, so another's set is probably misspelled.
  | set_of_one(Text)
  // The insured values add up to more than can be worked with in 64 bits.
  | values_too_large
  // A finding or a term names this object, which the policy doesn't list.
  | unknown_object(Text)
  // This object has more than one finding.
  | object_assessed_twice(Text)
  // A finding names this set, which no object is in.
  | unknown_set(Text)
  // This set has more than one finding.
  | set_assessed_twice(Text)
  // This set is broken and has a surviving member, but has no finding.
  | set_not_assessed(Text)
  // This object has a finding, but earlier events in the year left it no value.
  | object_is_gone(Text)
  // The policy has sets with these two names, in this order. They differ only in case, in white
  // space at either end, or in whether an accented letter is one character or two.
  | sets_alike(first: Text, second: Text)

// True if the policy really has this problem.
pub spec fn Problem.is_in_policy(self, policy: Policy) -> Bool {
  match self {
    :object_listed_twice(id) => policy.objects.count(object => object.id == id) > 1
    :set_of_one(name) => policy.objects.count(object => object.set == name) == 1
    :sets_alike(first, second) => policy.has_set(first)
      and policy.has_set(second)
      and first != second
      and are_alike(first, second)
    :values_too_large => policy.objects.sum(object => object.insured_value.units) > max_total_cents
    :unknown_object(id) => not policy.insures(id) and policy.has_term_for(id)
    else => false
  }
}

// True if the findings really have this problem, where `values` are the remaining values.
pub spec fn Problem.is_in_findings(
  self,
  policy: Policy,
  values: [Amount],
  findings: Findings,
) -> Bool {
  require values.size == policy.objects.size

  match self {
    :unknown_object(id) => not policy.insures(id)
      and any finding in findings.objects { finding.object == id }
    :object_assessed_twice(id) => findings.objects.count(finding => finding.object == id) > 1
    :object_is_gone(id) => any i, object in policy.objects {
      object.id == id and values[i] == 0 and findings.damage_to(object) is not none
    }
    :unknown_set(name) => findings.covers_set(name)
      and every object in policy.objects { object.set != name }
    :set_assessed_twice(name) => findings.sets.count(finding => finding.set == name) > 1
    :set_not_assessed(name) => lacks_finding(name, policy, values, findings)
    else => false
  }
}

Problem is Shown {
  fn text(self) -> Text {
    match self {
      :object_listed_twice(id) => "the policy lists the object \"{id}\" more than once"
      :set_of_one(name) => "the set \"{name}\" has only one member"
      :values_too_large => "the insured values add up to too large an amount"
      :unknown_object(id) => "the policy doesn't list the object \"{id}\""
      :object_assessed_twice(id) => "the object \"{id}\" has more than one finding"
      :unknown_set(name) => "the policy doesn't have the set \"{name}\""
      :set_assessed_twice(name) => "the set \"{name}\" has more than one finding"
      :set_not_assessed(name) => "the set \"{name}\" is broken, and needs a finding"
      :object_is_gone(id) => "the object \"{id}\" has a finding, but no value left to lose"
      :sets_alike(first, second) =>
        "the sets \"{first}\" and \"{second}\" differ only in case, spaces or encoding"
    }
  }
}
