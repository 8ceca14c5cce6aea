//! Checks that the policyholder can read the right amounts off the statement for one event.
mod common;

use common::written::*;
use stet_artclaim::*;

/// Returns the statement for a painting that's destroyed under one limit.
fn statement_for(insured_value: Money, clause: &str, limit: Money) -> String {
    let painting = InsuredObject::with_defaults("painting".into(), insured_value);
    let mut policy = Policy::with_defaults(vec![painting], "Art. 8".into());
    policy.terms.push(Term {
        clause: clause.into(),
        kind: TermKind::Limit,
        amount: limit,
        scope: Scope::AllObjects,
    });

    let finding = ObjectFinding { object: "painting".into(), damage: Damage::Destroyed };
    written(&policy, &Findings::with_defaults(vec![finding]))
}

#[test]
fn a_large_cut_does_not_run_into_the_number_of_its_clause() {
    let clause = "Water damage in storage, Art. 12 para. 3";
    let text = statement_for("250000000".parse().unwrap(), clause, "100000000".parse().unwrap());
    assert!(text.contains("para. 3  150000000.00\n"), "{text}");
    assert!(text.contains("on 250000000.00  150000000.00\n"), "{text}");
}

#[test]
fn every_amount_stands_apart_whatever_its_size_and_its_label() {
    for digits in 0..=18 {
        let cents = 10_i64.pow(digits);
        let [paid, cut, value] = [cents, 2 * cents, 3 * cents].map(Money::from_units);
        for length in 1..=60 {
            let text = statement_for(value, &"7".repeat(length), paid);
            let amounts: Vec<Option<Money>> = text
                .lines()
                .filter_map(|line| line.rsplit_once("  "))
                .map(|(_, amount)| amount.parse().ok())
                .collect();
            let expected = [value, value, cut, paid, value, cut, cut, paid];
            assert_eq!(amounts, expected.map(Some), "\n{text}");
        }
    }
}

/// Returns the statement for a set of vases worth 1000 each. One is destroyed, and the others are
/// restored at these costs, and lose half of their value with the set.
fn statement_for_set(costs: &[&str], terms: &[Term]) -> String {
    let id = |i| format!("vase {i}");
    let vases = (0..=costs.len()).map(|i| InsuredObject {
        id: id(i),
        insured_value: "1000".parse().unwrap(),
        set: Some("vases".into()),
    });
    let policy =
        Policy { terms: terms.into(), ..Policy::with_defaults(vases.collect(), "Art. 8".into()) };

    let mut objects = vec![ObjectFinding { object: id(costs.len()), damage: Damage::Destroyed }];
    for (i, cost) in costs.iter().enumerate() {
        let damage =
            Damage::Restorable { cost: cost.parse().unwrap(), depreciation: "0".parse().unwrap() };
        objects.push(ObjectFinding { object: id(i), damage });
    }

    let sets = vec![SetFinding { set: "vases".into(), depreciation: "50".parse().unwrap() }];
    written(&policy, &Findings { objects, sets })
}

#[test]
fn the_whole_event_names_the_cap_at_the_insured_value() {
    let text = statement_for_set(&["650"], &[]);
    let (_, summary) = text.split_once("Whole event").unwrap();
    assert_eq!(total(summary, "Less Art. 8"), 150_00, "\n{text}");
}

#[test]
fn in_every_section_the_loss_less_the_deductions_shown_is_what_is_paid() {
    let kinds = [TermKind::Deductible, TermKind::Limit, TermKind::LimitPerObject];
    let term = |kind, amount: &str| Term {
        clause: "Art. 9".into(),
        kind,
        amount: amount.parse().unwrap(),
        scope: Scope::AllObjects,
    };
    let terms: Vec<Term> =
        kinds.into_iter().flat_map(|kind| ["0", "700", "5000"].map(|at| term(kind, at))).collect();

    for costs in [&["0"][..], &["500"], &["650"], &["650", "0", "999.99"]] {
        for first in &terms {
            for second in &terms {
                let text = statement_for_set(costs, &[first.clone(), second.clone()]);
                for section in text.split("\n\n") {
                    let left = total(section, "Assessed loss") - total(section, "Less");
                    assert_eq!(left, total(section, "Paid"), "\n{section}");
                }
            }
        }
    }
}

#[test]
fn each_warning_names_its_own_clause() {
    let terms = [(3, "1000"), (2, "200"), (1, "10")].map(|(vases, amount)| Term {
        clause: format!("Art. {vases}"),
        kind: TermKind::Limit,
        amount: amount.parse().unwrap(),
        scope: Scope::Objects((0..vases).map(|i| format!("vase {i}")).collect()),
    });
    let text = statement_for_set(&["0", "0"], &terms);
    let warned: Vec<_> =
        text.lines().filter_map(|row| row.strip_prefix("Warning about ")).collect();
    assert_eq!(warned, ["Art. 3", "Art. 2"], "\n{text}");
}

#[test]
fn a_warning_is_printed_for_just_the_limits_that_carry_one() {
    let object =
        |id: &str, value: &str| InsuredObject::with_defaults(id.into(), value.parse().unwrap());
    let objects = vec![object("painting", "100000"), object("drawing", "400000")];
    let destroyed = |id: &str| ObjectFinding { object: id.into(), damage: Damage::Destroyed };
    let findings = Findings::with_defaults(vec![destroyed("painting"), destroyed("drawing")]);
    let policy = Policy::with_defaults(objects, "Art. 8".into());
    let under = |terms: &[&Term]| {
        let terms = terms.iter().copied().cloned().collect();
        written(&Policy { terms, ..policy.clone() }, &findings)
    };

    let limit = |clause: &str, amount: &str, scope| Term {
        clause: clause.into(),
        kind: TermKind::Limit,
        amount: amount.parse().unwrap(),
        scope,
    };
    let event = limit("Art. 12 Event", "100000", Scope::AllObjects);
    let drawing = Scope::Objects(["drawing".into()].into_iter().collect());
    let paper = limit("Art. 9 Paper", "10000", drawing);

    let text = under(&[&event, &paper]);
    assert_eq!(
        text.split_once(" 30000.00\n\n").unwrap().1,
        concat!(
            "Warning about Art. 12 Event\n",
            "  Another order of the limits might pay more.\n",
            "  The order should be checked against the policy's wording.\n",
        )
    );
    assert!(!under(&[&paper, &event]).contains("Warning"));
}

/// Objects that are restored at these costs, under a deductible and the rounding clause "Art. 20".
fn rounded_claim(deductible: &str, costs: &[(&str, &str)]) -> (Policy, Findings) {
    let objects = costs
        .iter()
        .map(|&(id, _)| InsuredObject::with_defaults(id.into(), "100000".parse().unwrap()));
    let policy = Policy {
        terms: vec![Term {
            clause: "Art. 11".into(),
            kind: TermKind::Deductible,
            amount: deductible.parse().unwrap(),
            scope: Scope::AllObjects,
        }],
        rounding_clause: Some("Art. 20".into()),
        ..Policy::with_defaults(objects.collect(), "Art. 8".into())
    };

    let found = costs.iter().map(|&(id, cost)| ObjectFinding {
        object: id.into(),
        damage: Damage::Restorable {
            cost: cost.parse().unwrap(),
            depreciation: "0".parse().unwrap(),
        },
    });
    (policy, Findings::with_defaults(found.collect()))
}

fn rounded_statement(deductible: &str, costs: &[(&str, &str)]) -> String {
    let (policy, findings) = rounded_claim(deductible, costs);
    written(&policy, &findings)
}

#[test]
fn rounding_follows_the_cuts_and_says_whether_it_added_or_took() {
    assert_eq!(
        rounded_statement("1000", &[("painting", "10000"), ("drawing", "20000")]),
        concat!(
            "painting: restored\n",
            "  Restoration                                     10000.00\n",
            "  Assessed loss                                   10000.00\n",
            "  Less Art. 11                                      333.33\n",
            "  Less Art. 20                                        0.02\n",
            "  Paid                                             9666.65\n",
            "\n",
            "drawing: restored\n",
            "  Restoration                                     20000.00\n",
            "  Assessed loss                                   20000.00\n",
            "  Less Art. 11                                      666.67\n",
            "  Plus Art. 20                                        0.02\n",
            "  Paid                                            19333.35\n",
            "\n",
            "Whole event\n",
            "  Assessed loss                                   30000.00\n",
            "  Less Art. 11, on 30000.00                        1000.00\n",
            "  Unpaid                                           1000.00\n",
            "  Paid                                            29000.00\n",
        )
    );
}

#[test]
fn the_whole_event_shows_the_sum_of_the_roundings() {
    let text = rounded_statement("1000", &[("A", "2000"), ("B", "2000"), ("C", "2000")]);
    assert_eq!(
        text.split_once("Whole event\n").unwrap().1,
        concat!(
            "  Assessed loss                                    6000.00\n",
            "  Less Art. 11, on 6000.00                         1000.00\n",
            "  Less Art. 20                                        0.05\n",
            "  Unpaid                                           1000.05\n",
            "  Paid                                             4999.95\n",
        )
    );
}

#[test]
fn rounding_has_a_row_unless_it_comes_to_nothing_even_if_nothing_is_paid() {
    assert!(!rounded_statement("700", &[("painting", "700.05")]).contains("Art. 20"));
    for section in rounded_statement("700", &[("painting", "700.02")]).split("\n\n") {
        assert_eq!((total(section, "Less Art. 20"), total(section, "Paid")), (2, 0), "\n{section}");
    }
}
