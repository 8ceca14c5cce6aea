//! Short ways to write the policies and findings that tests need. They have the same names as in
//! the library's samples.tests. An amount or a rate can be given as 700, as "700.05" or as itself.
#![allow(dead_code)] // Each file of tests uses only some of them.

pub mod written;

use stet_artclaim::*;

pub fn money(amount: impl ToString) -> Money {
    amount.to_string().parse().unwrap()
}

pub fn cents(units: i64) -> Money {
    Money::from_units(units)
}

pub fn percent(rate: impl ToString) -> Percent {
    rate.to_string().parse().unwrap()
}

/// The id of an object in a large collection.
pub fn inventory_id(i: usize) -> String {
    format!("inv. {i}")
}

pub fn insured(id: &str, value: impl ToString) -> InsuredObject {
    InsuredObject::with_defaults(id.into(), money(value))
}

pub fn member(id: &str, value: impl ToString, set: &str) -> InsuredObject {
    InsuredObject { set: Some(set.into()), ..insured(id, value) }
}

pub fn term(clause: &str, kind: TermKind, amount: impl ToString, scope: Scope) -> Term {
    Term { clause: clause.into(), kind, amount: money(amount), scope }
}

pub fn only(ids: &[&str]) -> Scope {
    Scope::Objects(ids.iter().map(|&id| id.into()).collect())
}

/// Its clause on insured values is "Art. 8".
pub fn policy_for(objects: impl IntoIterator<Item = InsuredObject>) -> Policy {
    Policy::with_defaults(objects.into_iter().collect(), "Art. 8".into())
}

/// The painting is insured for 100,000, and the drawing after it for 400,000.
pub fn pictures(terms: &[Term]) -> Policy {
    let objects = [insured("painting", 100_000), insured("drawing", 400_000)];
    Policy { terms: terms.into(), ..policy_for(objects) }
}

/// Adds the rounding clause "Art. 20".
pub fn with_rounding(policy: Policy) -> Policy {
    Policy { rounding_clause: Some("Art. 20".into()), ..policy }
}

pub fn destroyed(object: &str) -> ObjectFinding {
    ObjectFinding { object: object.into(), damage: Damage::Destroyed }
}

pub fn restorable(object: &str, cost: impl ToString, depreciation: impl ToString) -> ObjectFinding {
    let damage = Damage::Restorable { cost: money(cost), depreciation: percent(depreciation) };
    ObjectFinding { object: object.into(), damage }
}

pub fn if_broken(set: &str, depreciation: impl ToString) -> SetFinding {
    SetFinding { set: set.into(), depreciation: percent(depreciation) }
}

/// Findings for these objects, and for no set.
pub fn found(objects: impl IntoIterator<Item = ObjectFinding>) -> Findings {
    Findings::with_defaults(objects.into_iter().collect())
}

pub fn event(name: &str, findings: Findings) -> Event {
    Event { name: name.into(), findings }
}
