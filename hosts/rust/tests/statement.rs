//! Checks that the policyholder can read the right amounts off a statement.
#[path = "../src/statement.rs"]
mod statement;

use stet_artclaim::*;

/// Returns the statement for a painting that's destroyed under one limit.
fn statement_for(insured_value: Money, clause: &str, limit: Money) -> String {
    let painting = InsuredObject::with_defaults("painting".into(), insured_value);
    let mut policy = Policy::with_defaults(vec![painting], "Art. 8".into());
    policy.terms.push(Term {
        clause: clause.into(),
        kind: TermKind::Limit,
        amount: limit,
        scope: Scope::AllObjects,
    });

    let finding = ObjectFinding { object: "painting".into(), damage: Damage::Destroyed };
    let settlement = settle(&policy, &Findings::with_defaults(vec![finding])).unwrap();
    let mut text = Vec::new();
    statement::write(&mut text, &settlement).unwrap();
    String::from_utf8(text).unwrap()
}

#[test]
fn a_large_cut_does_not_run_into_the_number_of_its_clause() {
    let clause = "Water damage in storage, Art. 12 para. 3";
    let text = statement_for("250000000".parse().unwrap(), clause, "100000000".parse().unwrap());
    assert!(text.contains("para. 3  150000000.00\n"), "{text}");
    assert!(text.contains("on 250000000.00  150000000.00\n"), "{text}");
}

#[test]
fn every_amount_stands_apart_whatever_its_size_and_its_label() {
    for digits in 0..=18 {
        let cents = 10_i64.pow(digits);
        let [paid, cut, value] = [cents, 2 * cents, 3 * cents].map(Money::from_units);
        for length in 1..=60 {
            let text = statement_for(value, &"7".repeat(length), paid);
            let amounts: Vec<Option<Money>> = text
                .lines()
                .filter_map(|line| line.rsplit_once("  "))
                .map(|(_, amount)| amount.parse().ok())
                .collect();
            let expected = [value, value, cut, paid, value, cut, cut, paid];
            assert_eq!(amounts, expected.map(Some), "\n{text}");
        }
    }
}
