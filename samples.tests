// Short ways to write the policies and findings that tests need.

import ./findings { ObjectFinding, SetFinding }
import ./money { Amount, Rate }
import ./policy { InsuredObject, InsuredValue, Policy, Scope, Term }

pub fn insured(id: Str, insured_value: InsuredValue) -> InsuredObject {
  InsuredObject { id, insured_value }
}

pub fn member(id: Str, insured_value: InsuredValue, set: Str) -> InsuredObject {
  InsuredObject { id, insured_value, set }
}

pub fn policy_for(objects: [InsuredObject]) -> Policy {
  Policy { objects, insured_value_clause: "value" }
}

pub fn destroyed(object: Str) -> ObjectFinding { ObjectFinding { object, damage: :destroyed } }

pub fn restorable(object: Str, cost: Amount, depreciation: Rate) -> ObjectFinding {
  ObjectFinding { object, damage: :restorable(cost, depreciation) }
}

pub fn if_broken(set: Str, depreciation: Rate) -> SetFinding { SetFinding { set, depreciation } }

pub fn only(ids: [Text]) -> Scope { :objects(Set.of(ids)) }

pub fn deductible(clause: Str, amount: Amount, scope: Scope = :all_objects) -> Term {
  Term { clause, kind: :deductible, amount, scope }
}

pub fn limit(clause: Str, amount: Amount, scope: Scope = :all_objects) -> Term {
  Term { clause, kind: :limit, amount, scope }
}

pub fn limit_per_object(clause: Str, amount: Amount, scope: Scope = :all_objects) -> Term {
  Term { clause, kind: :limit_per_object, amount, scope }
}

pub fn yearly_limit(clause: Str, amount: Amount, scope: Scope = :all_objects) -> Term {
  Term { clause, kind: :yearly_limit, amount, scope }
}
