// Short ways to write the policies and findings that tests need, and to read a settlement.

import ./artclaim { settle }
import ./findings { Findings, ObjectFinding, SetFinding }
import ./money { Amount, Rate }
import ./policy { InsuredObject, InsuredValue, Policy, Scope, Term }
import ./settlement { Settlement }
import ./year { Event }

pub fn insured(id: Str, insured_value: InsuredValue) -> InsuredObject {
  InsuredObject { id, insured_value }
}

pub fn member(id: Str, insured_value: InsuredValue, set: Str) -> InsuredObject {
  InsuredObject { id, insured_value, set }
}

pub fn policy_for(objects: [InsuredObject]) -> Policy {
  Policy { objects, insured_value_clause: "value" }
}

pub fn destroyed(object: Str) -> ObjectFinding { ObjectFinding { object, damage: :destroyed } }

pub fn restorable(object: Str, cost: Amount, depreciation: Rate) -> ObjectFinding {
  ObjectFinding { object, damage: :restorable(cost, depreciation) }
}

pub fn if_broken(set: Str, depreciation: Rate) -> SetFinding { SetFinding { set, depreciation } }

pub fn event(name: Str, objects: [ObjectFinding], sets: [SetFinding] = []) -> Event {
  Event { name, findings: Findings { objects, sets } }
}

pub fn only(ids: [Text]) -> Scope { :objects(Set.of(ids)) }

pub fn deductible(clause: Str, amount: Amount, scope: Scope = :all_objects) -> Term {
  Term { clause, kind: :deductible, amount, scope }
}

pub fn limit(clause: Str, amount: Amount, scope: Scope = :all_objects) -> Term {
  Term { clause, kind: :limit, amount, scope }
}

pub fn limit_per_object(clause: Str, amount: Amount, scope: Scope = :all_objects) -> Term {
  Term { clause, kind: :limit_per_object, amount, scope }
}

pub fn yearly_limit(clause: Str, amount: Amount, scope: Scope = :all_objects) -> Term {
  Term { clause, kind: :yearly_limit, amount, scope }
}

pub fn with_rounding(policy: Policy) -> Policy { Policy { ..policy, rounding_clause: "Art. 20" } }

// Two objects that are in no set.
pub fn pictures(terms: [Term]) -> Policy {
  Policy { ..policy_for([insured("painting", 100_000), insured("drawing", 400_000)]), terms }
}

// A set of two, each of which is insured for that much.
pub fn vases(value: InsuredValue) -> Policy {
  policy_for([member("left", value, "vases"), member("right", value, "vases")])
}

// A set of four.
pub const chairs = policy_for(["A", "B", "C", "D"].map(id => member(id, 10_000, "chairs")))

// Settles an event that destroys a sketch, a print and an oil. The bust isn't damaged.
pub fn settle_studio(terms: [Term]) -> Settlement {
  objects = [
    insured("sketch", 100),
    insured("print", 300),
    insured("oil", 600),
    insured("bust", 900),
  ]
  findings = Findings { objects: [destroyed("sketch"), destroyed("print"), destroyed("oil")] }
  settle(Policy { ..policy_for(objects), terms }, findings)
}

// Two limits for the studio.
pub const paper_limit = limit("paper", 200, only(["sketch", "print"]))
pub const event_limit = limit("event", 400)

const gallery = policy_for([
  insured("oil", 500_000),
  insured("print", 20_000),
  insured("bust", 1000),
  insured("painting", 100_000),
  insured("drawing", 400_000),
])

pub fn settle_gallery(damage: [ObjectFinding], terms: [Term]) -> Settlement {
  settle(Policy { ..gallery, terms }, Findings { objects: damage })
}

// What each object is paid.
pub fn payments(settlement: Settlement) -> List<Amount> {
  settlement.objects.map(line => line.paid)
}

// What each term took.
pub fn cuts(settlement: Settlement) -> List<Amount> { settlement.steps.map(step => step.cut) }

// Whether each term has a warning about the order of the limits.
pub fn warnings(settlement: Settlement) -> List<Bool> {
  settlement.steps.map(step => step.has_order_warning)
}
