//! Checks that many narrow terms take about as long as one wide one, and a year as long as its
//! events. Both are timed in the same run, so the machine's speed doesn't matter.
mod common;

use common::{written::statement, *};
use std::time::{Duration, Instant};
use stet_artclaim::*;

const OBJECTS: usize = 20_000;

fn ids() -> Vec<String> {
    (0..OBJECTS).map(inventory_id).collect()
}

/// Splits the collection into groups of that size, and gives each group a term of its own.
fn in_groups(kind: TermKind, group_size: usize) -> Policy {
    let ids = ids();
    let scopes =
        ids.chunks(group_size).map(|group| Scope::Objects(group.iter().cloned().collect()));
    Policy {
        terms: scopes.map(|scope| term("Art. 9", kind, 500, scope)).collect(),
        ..policy_for(ids.iter().map(|id| insured(id, 1000)))
    }
}

/// Finds that the collection's first so many objects are destroyed.
fn destroying(count: usize) -> Findings {
    found((0..count).map(|i| destroyed(&inventory_id(i))))
}

/// Takes the best of three, so that a busy moment isn't counted.
fn best_time<T>(call: impl Fn() -> T) -> Duration {
    let times = (0..3).map(|_| {
        let start = Instant::now();
        call();
        start.elapsed()
    });
    times.min().unwrap()
}

fn time_to_settle(policy: &Policy, findings: &Findings) -> Duration {
    best_time(|| settle(policy, findings).unwrap())
}

fn assert_is_quick(kind: TermKind, group_size: usize, losses: usize) {
    let findings = destroying(losses);
    let wide = time_to_settle(&in_groups(kind, OBJECTS), &findings);
    let narrow = time_to_settle(&in_groups(kind, group_size), &findings);
    assert!(
        narrow < 30 * wide,
        "a {kind:?} for every {group_size}, with {losses} destroyed: {narrow:?} against {wide:?}"
    );
}

#[test]
fn one_broken_vase_is_settled_quickly_under_a_limit_for_each_pair() {
    assert_is_quick(TermKind::Limit, 2, 1);
}

#[test]
fn many_narrow_terms_of_one_kind_take_about_as_long_as_one_wide_one() {
    for kind in
        [TermKind::Deductible, TermKind::Limit, TermKind::LimitPerObject, TermKind::YearlyLimit]
    {
        for group_size in [1, 10] {
            for losses in [1, OBJECTS] {
                assert_is_quick(kind, group_size, losses);
            }
        }
    }
}

#[test]
fn deductibles_are_quick_if_they_follow_the_limits_or_have_nothing_to_take() {
    let limit = term("Art. 12", TermKind::Limit, 2000, Scope::AllObjects);
    for (are_first, losses) in [(true, 3), (true, 300), (false, OBJECTS)] {
        let [one, many] = [OBJECTS, 1].map(|group_size| {
            let mut policy = in_groups(TermKind::Deductible, group_size);
            policy.terms.insert(if are_first { policy.terms.len() } else { 0 }, limit.clone());
            time_to_settle(&policy, &destroying(losses))
        });
        assert!(many < 30 * one, "with {losses} destroyed: {many:?} against {one:?}");
    }
}

#[test]
fn a_warning_on_each_pair_is_found_quickly() {
    let [wide, narrow] = [OBJECTS, 2].map(|group_size| {
        let mut policy = in_groups(TermKind::Limit, group_size);
        let halves = Scope::Objects(ids().into_iter().step_by(2).collect());
        policy.terms.push(term("Art. 10", TermKind::LimitPerObject, 0, halves));

        let findings = destroying(OBJECTS);
        let steps = settle(&policy, &findings).unwrap().steps;
        let warnings = steps.iter().filter(|step| step.has_order_warning).count();
        assert_eq!(warnings, OBJECTS / group_size);
        time_to_settle(&policy, &findings)
    });
    assert!(narrow < 30 * wide, "{narrow:?} against {wide:?}");
}

#[test]
fn a_year_takes_about_as_long_as_its_events_even_with_a_yearly_limit_for_each_object() {
    let findings = found(ids().iter().map(|id| restorable(id, 50, 1)));
    let events: Vec<_> = (0..24).map(|n| event(&n.to_string(), findings.clone())).collect();

    let policy = in_groups(TermKind::YearlyLimit, 1);
    let separately = 24 * time_to_settle(&policy, &findings);
    let together = best_time(|| settle_year(&policy, &events).unwrap());
    assert!(together < 6 * separately, "{together:?} against {separately:?}");
}

#[test]
fn rounding_adds_little_time_even_if_every_limit_holds_payments_down() {
    let findings = destroying(OBJECTS);
    for group_size in [1, 7, OBJECTS] {
        // Each limit leaves 0.03 over for every object in a full group.
        let mut policy = in_groups(TermKind::Limit, group_size);
        for term in &mut policy.terms {
            term.amount = cents(50_003 * group_size as i64);
        }

        let without = time_to_settle(&policy, &findings);
        let with = time_to_settle(&with_rounding(policy), &findings);
        assert!(with < 6 * without, "in groups of {group_size}: {with:?} against {without:?}");
    }
}

#[test]
fn a_statement_is_quick_even_if_a_yearly_limit_for_each_object_has_the_same_clause() {
    let events = [event("flood", destroying(OBJECTS))];
    let [wide, narrow] = [OBJECTS, 1].map(|group_size| {
        let policy = in_groups(TermKind::YearlyLimit, group_size);
        let year = settle_year(&policy, &events).unwrap();
        best_time(|| statement::write_year(&mut Vec::new(), &policy, &year).unwrap())
    });
    assert!(narrow < 6 * wide, "{narrow:?} against {wide:?}");
}
