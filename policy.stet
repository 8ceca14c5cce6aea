// What is insured, and on what terms.

import ./loss { Threshold }
import ./money { Amount, Money }
import ./name { are_alike, find_alike, first_exact_repeat }
import ./problem { Problem }

pub type InsuredValue = Money where it > 0, "an insured value has to be above zero"

// How the policy's wording refers to one of its provisions, such as "Art. 12.3".
pub type Clause = Text where not it.is_blank(), "a clause needs a name"

pub data InsuredObject {
  // The caller's name for the object, such as its inventory number. It's compared exactly.
  id: Text,
  // For a member of a set, this is its share of the value of the complete set.
  insured_value: InsuredValue,
  // The name of the pair or set that it belongs to. Two names that differ only in case, in white
  // space at either end, or in whether an accented letter is one character or two are refused.
  set: Text? = none,
}

// The objects that a term applies to. Limits are nested by giving one a part of another's objects,
// such as the works on paper in an insured room. Scopes may also overlap.
pub type Scope = all_objects | objects(Set<Text>)

pub spec fn Scope.covers(self, object: Str) -> Bool {
  claim result
    == if self is :objects(named) {
      any id in named { id == object }
    } else {
      true
    }

  match self {
    :all_objects => true
    :objects(ids) => ids.has(object)
  }
}

pub type TermKind =
  // What the policyholder bears of the loss to the objects in the scope. An event has only one
  // taken: of those that have something to take, the one that leaves the lowest payment.
  | deductible
  // The most that's paid for all the objects in the scope together.
  | limit
  // The most that's paid for any one object in the scope.
  | limit_per_object
  // The most that's paid for all the objects in the scope together, over the whole year. In each
  // event it acts as a `limit` of what the earlier events left of it.
  | yearly_limit

// True if a term of that kind limits the sum that's paid for the objects in its scope.
pub table is_group_limit(kind: TermKind) -> Bool {
  :limit or :yearly_limit          => true
  :deductible or :limit_per_object => false
}

// A provision that can lower what's paid for an event.
pub data Term { clause: Clause, kind: TermKind, amount: Amount, scope: Scope }

pub data Policy {
  objects: List<InsuredObject>,
  // The clause which says that no object is paid above its insured value. In a year, it's the one
  // that cuts a loss to the object's cover left.
  insured_value_clause: Clause,
  // These are applied in order, each to what the earlier ones left.
  terms: List<Term> = [],
  // An object is a total loss if its restoration cost and its depreciation together reach this
  // percentage of its remaining value, unless both are zero. That value is the insured value, less
  // any that the year's earlier events took.
  total_loss_at: Threshold = 100,
  // The clause, if there is one, which says that each object is paid in steps of 0.05.
  rounding_clause: Clause? = none,
}

// The most that the insured values can add up to, in cents. A loss can be up to twice an object's
// value, and the sum of the losses has to fit in 64 bits.
pub const max_total_cents = Int.max_value() / 2

// The claims about refusal use that constant, so this ties it to the amount that callers are told.
claim max_total_cents == 46_116_860_184_273_879_03

pub fn Policy.insured_values(self) -> List<Amount> {
  claim result.size == @objects.size
  claim every i, object in @objects { result[i] == object.insured_value }

  @objects.map(object => Amount(object.insured_value))
}

pub spec fn Policy.insures(self, id: Text) -> Bool {
  any object in @objects { object.id == id }
}

// True if one of the terms lists this object by name.
pub spec fn Policy.has_term_for(self, id: Text) -> Bool {
  any term in @terms { term.scope is :objects(ids) and ids.has(id) }
}

pub spec fn Policy.has_set(self, name: Text) -> Bool {
  any object in @objects { object.set == name }
}

// True if objects whose sets have names that are alike are always in the very same set.
pub spec fn Policy.spells_sets_one_way(self) -> Bool {
  every object in @objects {
    every other in @objects {
      if object.set is some(name) and other.set is some(spelling) and are_alike(name, spelling) {
        name == spelling
      }
    }
  }
}

// True if the policy doesn't contradict itself, and its values aren't too large.
pub spec fn Policy.is_valid(self) -> Bool {
  @objects.all_distinct(object => object.id)
    and (every term in @terms {
      if term.scope is :objects(ids) {
        every id in ids { @insures(id) }
      }
    })
    and @spells_sets_one_way()
    and (every object in @objects {
      object.set is none or @objects.count(other => other.set == object.set) > 1
    })
    and @objects.sum(object => object.insured_value.units) <= max_total_cents
}

pub fn Policy.check(self) fails Problem {
  claim succeeds == @is_valid()
  claim if fails Problem(problem) { problem.is_in_policy(self) }

  if first_exact_repeat(@objects.map(object => object.id)) is some(id) {
    fail :object_listed_twice(id)
  }

  if @unknown_in_terms() is some(id) { fail :unknown_object(id) }

  // This comes before a set of one, which the other spelling would explain.
  if @alike_sets() is some((first, second)) { fail :sets_alike(first, second) }
  if @set_of_one() is some(name) { fail :set_of_one(name) }
  if @objects.sum(object => i128(object.insured_value.units)) > max_total_cents {
    fail :values_too_large
  }
}

// Returns an object that a term names, but that isn't insured.
fn Policy.unknown_in_terms(self) -> Text? {
  claim (result is none) == every term in @terms {
    if term.scope is :objects(ids) {
      every id in ids { @insures(id) }
    }
  }

  claim if result is some(id) { @has_term_for(id) and not @insures(id) }

  insured = Set.of(@objects.map(object => object.id))
  for term in @terms {
    :objects(ids) = term.scope else continue
    for id in ids {
      if not insured.has(id) { return id }
    }
  }

  none
}

// Returns the names of two sets that are alike but not identical.
fn Policy.alike_sets(self) -> (Text, Text)? {
  claim (result is none) == @spells_sets_one_way()
  claim if result is some((first, second)) { Problem.sets_alike(first, second).is_in_policy(self) }

  names = Set.of(@objects.filter_map(object => object.set)).keys()
  (earlier, later) = try find_alike(names)
  (names[earlier], names[later])
}

// Returns the name of a set that has only one member.
fn Policy.set_of_one(self) -> Text? {
  claim (result is none) == every object in @objects {
    object.set is none or @objects.count(other => other.set == object.set) > 1
  }

  claim if result is some(name) { @objects.count(object => object.set == name) == 1 }

  var members = Map<Text, Int>()
  for i, object in @objects {
    invariant every name: Text {
      (members.get(name) else 0) == @objects[..i].count(other => other.set == name)
    }

    if object.set is some(name) { members.increment(name) }
  }

  for object in @objects {
    if object.set is some(name) and members.get(name) == 1 { return name }
  }

  none
}
