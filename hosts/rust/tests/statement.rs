//! Checks that the policyholder can read the right amounts off the statement for one event.
mod common;

use common::{written::*, *};
use stet_artclaim::*;

/// Returns the statement for a painting that's destroyed under one limit.
fn limited_statement(insured_value: Money, clause: &str, limit: Money) -> String {
    let terms = vec![term(clause, TermKind::Limit, limit, Scope::AllObjects)];
    let policy = Policy { terms, ..policy_for([insured("painting", insured_value)]) };
    written(&policy, &found([destroyed("painting")]))
}

/// Returns the statement for a set of vases worth 1000 each. One is destroyed, and the others are
/// restored at these costs, and lose half of their value with the set.
fn broken_set_statement(costs: &[&str], terms: &[Term]) -> String {
    let id = |i| format!("vase {i}");
    let vases = (0..=costs.len()).map(|i| member(&id(i), 1000, "vases"));
    let mut objects = vec![destroyed(&id(costs.len()))];
    objects.extend(costs.iter().enumerate().map(|(i, cost)| restorable(&id(i), cost, 0)));

    let findings = Findings { objects, sets: vec![if_broken("vases", 50)] };
    written(&Policy { terms: terms.into(), ..policy_for(vases) }, &findings)
}

/// Returns the statement for objects that are restored at these costs, under a deductible and a
/// rounding clause.
fn rounded_statement(deductible: i32, costs: &[(&str, &str)]) -> String {
    let terms = vec![term("Art. 11", TermKind::Deductible, deductible, Scope::AllObjects)];
    let policy = Policy { terms, ..policy_for(costs.iter().map(|(id, _)| insured(id, 100_000))) };
    let findings = found(costs.iter().map(|(id, cost)| restorable(id, cost, 0)));
    written(&with_rounding(policy), &findings)
}

#[test]
fn a_large_cut_does_not_run_into_the_number_of_its_clause() {
    let clause = "Water damage in storage, Art. 12 para. 3";
    let text = limited_statement(money(250_000_000), clause, money(100_000_000));
    assert!(text.contains("para. 3  150000000.00\n"), "{text}");
    assert!(text.contains("on 250000000.00  150000000.00\n"), "{text}");
}

#[test]
fn every_amount_stands_apart_whatever_its_size_and_its_label() {
    for digits in 0..=18 {
        let third = 10_i64.pow(digits);
        let [paid, cut, value] = [third, 2 * third, 3 * third].map(cents);
        for length in 1..=60 {
            let text = limited_statement(value, &"7".repeat(length), paid);
            let amounts: Vec<Option<Money>> = text
                .lines()
                .filter_map(|line| line.rsplit_once("  "))
                .map(|(_, amount)| amount.parse().ok())
                .collect();
            let expected = [value, value, cut, paid, value, cut, cut, paid];
            assert_eq!(amounts, expected.map(Some), "\n{text}");
        }
    }
}

#[test]
fn the_whole_event_names_the_cap_at_the_insured_value() {
    let text = broken_set_statement(&["650"], &[]);
    let (_, summary) = text.split_once("Whole event").unwrap();
    assert_eq!(total(summary, "Less Art. 8"), 150_00, "\n{text}");
}

#[test]
fn in_every_section_the_loss_less_the_deductions_shown_is_what_is_paid() {
    let kinds = [TermKind::Deductible, TermKind::Limit, TermKind::LimitPerObject];
    let terms: Vec<Term> = kinds
        .into_iter()
        .flat_map(|kind| [0, 700, 5000].map(|at| term("Art. 9", kind, at, Scope::AllObjects)))
        .collect();

    for costs in [&["0"][..], &["500"], &["650"], &["650", "0", "999.99"]] {
        for first in &terms {
            for second in &terms {
                let text = broken_set_statement(costs, &[first.clone(), second.clone()]);
                for section in text.split("\n\n") {
                    let left = total(section, "Assessed loss") - total(section, "Less");
                    assert_eq!(left, total(section, "Paid"), "\n{section}");
                }
            }
        }
    }
}

#[test]
fn an_event_with_no_findings_shows_only_its_totals() {
    let policy = pictures(&[term("Art. 11", TermKind::Deductible, 700, Scope::AllObjects)]);
    assert_eq!(
        written(&with_rounding(policy), &found([])),
        concat!(
            "Whole event\n",
            "  Assessed loss                                       0.00\n",
            "  Unpaid                                              0.00\n",
            "  Paid                                                0.00\n",
        )
    );
}

#[test]
fn each_warning_names_its_own_clause() {
    let terms = [
        term("Art. 3", TermKind::Limit, 1000, only(&["vase 0", "vase 1", "vase 2"])),
        term("Art. 2", TermKind::Limit, 200, only(&["vase 0", "vase 1"])),
        term("Art. 1", TermKind::Limit, 10, only(&["vase 0"])),
    ];
    let text = broken_set_statement(&["0", "0"], &terms);
    let warned: Vec<_> =
        text.lines().filter_map(|row| row.strip_prefix("Warning about ")).collect();
    assert_eq!(warned, ["Art. 3", "Art. 2"], "\n{text}");
}

#[test]
fn a_warning_is_printed_for_just_the_limits_that_carry_one() {
    let findings = found([destroyed("painting"), destroyed("drawing")]);
    let wide = term("Art. 12 Event", TermKind::Limit, 100_000, Scope::AllObjects);
    let narrow = term("Art. 9 Paper", TermKind::Limit, 10_000, only(&["drawing"]));

    let text = written(&pictures(&[wide.clone(), narrow.clone()]), &findings);
    assert_eq!(
        text.split_once(" 30000.00\n\n").unwrap().1,
        concat!(
            "Warning about Art. 12 Event\n",
            "  Another order of the limits might pay more.\n",
            "  The order should be checked against the policy's wording.\n",
        )
    );
    assert!(!written(&pictures(&[narrow, wide]), &findings).contains("Warning"));
}

#[test]
fn rounding_follows_the_cuts_and_says_whether_it_added_or_took() {
    assert_eq!(
        rounded_statement(1000, &[("painting", "10000"), ("drawing", "20000")]),
        concat!(
            "painting: restored\n",
            "  Restoration                                     10000.00\n",
            "  Assessed loss                                   10000.00\n",
            "  Less Art. 11                                      333.33\n",
            "  Less Art. 20                                        0.02\n",
            "  Paid                                             9666.65\n",
            "\n",
            "drawing: restored\n",
            "  Restoration                                     20000.00\n",
            "  Assessed loss                                   20000.00\n",
            "  Less Art. 11                                      666.67\n",
            "  Plus Art. 20                                        0.02\n",
            "  Paid                                            19333.35\n",
            "\n",
            "Whole event\n",
            "  Assessed loss                                   30000.00\n",
            "  Less Art. 11, on 30000.00                        1000.00\n",
            "  Unpaid                                           1000.00\n",
            "  Paid                                            29000.00\n",
        )
    );
}

#[test]
fn the_whole_event_shows_the_sum_of_the_roundings() {
    let text = rounded_statement(1000, &[("A", "2000"), ("B", "2000"), ("C", "2000")]);
    assert_eq!(
        text.split_once("Whole event\n").unwrap().1,
        concat!(
            "  Assessed loss                                    6000.00\n",
            "  Less Art. 11, on 6000.00                         1000.00\n",
            "  Less Art. 20                                        0.05\n",
            "  Unpaid                                           1000.05\n",
            "  Paid                                             4999.95\n",
        )
    );
}

#[test]
fn rounding_has_a_row_unless_it_comes_to_nothing_even_if_nothing_is_paid() {
    assert!(!rounded_statement(700, &[("painting", "700.05")]).contains("Art. 20"));
    for section in rounded_statement(700, &[("painting", "700.02")]).split("\n\n") {
        assert_eq!((total(section, "Less Art. 20"), total(section, "Paid")), (2, 0), "\n{section}");
    }
}
