//! Checks what the statement for a year adds to those of its events.
mod common;

use common::{written::*, *};
use stet_artclaim::*;

/// Returns the label and the amount of each row that follows the year's last event.
fn rows_after(text: &str) -> Vec<(&str, &str)> {
    let rows = text.rsplit_once("After this event\n").unwrap().1.lines();
    rows.map(|row| row.rsplit_once(' ').unwrap())
        .map(|(label, amount)| (label.trim(), amount))
        .collect()
}

/// Returns what the cap would leave of the painting's loss, if one more event destroyed it.
fn next_cap(policy: &Policy, events: &[Event]) -> Money {
    let events = [events, &[event("last", found([destroyed("painting")]))]].concat();
    let year = match settle_year(policy, &events) {
        Err(stet::Error::Failed(YearProblem::InEvent {
            problem: Problem::ObjectIsGone(_),
            ..
        })) => return money(0),
        result => result.unwrap(),
    };

    let line = &year.last().unwrap().settlement.objects[0];
    let caps = line.reductions.iter().filter(|reduction| reduction.term.is_none());
    cents(line.assessed.units() - caps.map(|cap| cap.amount.units()).sum::<i64>())
}

#[test]
fn a_year_shows_each_object_with_a_loss_even_if_unpaid_and_each_yearly_limit_even_if_unused() {
    let terms = vec![
        term("Art. 9", TermKind::Limit, 0, only(&["oil"])),
        term("Art. 13", TermKind::YearlyLimit, 500, only(&["bust"])),
    ];
    let policy = Policy { terms, ..policy_for([insured("bust", 1000), insured("oil", 1000)]) };
    let findings = found([restorable("oil", 50, 10)]);

    let text = written_year(&policy, &[event("pipe", findings.clone())]);
    let as_alone = format!("Event: pipe\n\n{}\n", written(&policy, &findings));
    assert_eq!(
        text.strip_prefix(&as_alone).unwrap(),
        concat!(
            "After this event\n",
            "  Remaining value of oil                            900.00\n",
            "  Paid so far for oil                                 0.00\n",
            "  Cover left for oil, before limits                 900.00\n",
            "  Left of Art. 13                                   500.00\n",
        )
    );
}

#[test]
fn a_year_with_no_loss_and_no_yearly_limit_adds_no_figures() {
    let policy = policy_for([]);
    let expected = format!("Event: alarm\n\n{}", written(&policy, &found([])));
    assert_eq!(written_year(&policy, &[event("alarm", found([]))]), expected);
    assert_eq!(written_year(&policy, &[]), "");
}

#[test]
fn a_warning_comes_between_the_totals_and_the_standing_of_just_its_own_event() {
    let policy = pictures(&[
        term("Art. 13", TermKind::YearlyLimit, 100_000, Scope::AllObjects),
        term("Art. 9", TermKind::Limit, 10_000, only(&["drawing"])),
    ]);
    let both = found([destroyed("painting"), destroyed("drawing")]);
    let text = written_year(&policy, &[event("fire", both), event("alarm", found([]))]);
    let (fire, alarm) = text.split_once("Event: alarm\n").unwrap();

    let sections: Vec<_> = fire.trim_end().split("\n\n").collect();
    let [_, painting, drawing, whole, warning, after] = sections[..] else { panic!("\n{text}") };
    assert_eq!([painting, drawing].map(|object| total(object, "Paid")), [20_000_00, 10_000_00]);
    assert_eq!(
        [whole, warning, after].map(|section| section.lines().next().unwrap()),
        ["Whole event", "Warning about Art. 13", "After this event"]
    );

    assert!(!alarm.contains("Warning"), "\n{text}");
    assert_eq!(rows_after(alarm), [("Left of Art. 13", "70000.00")]);
}

#[test]
fn a_year_shows_the_rounding_and_goes_by_the_rounded_payment() {
    let deductible = term("Art. 11", TermKind::Deductible, 700, Scope::AllObjects);
    let policy = Policy { terms: vec![deductible], ..policy_for([insured("painting", 100_000)]) };
    let events = [event("pipe", found([restorable("painting", "1234.53", 0)]))];
    let text = written_year(&with_rounding(policy), &events);
    let (object, rest) = text.split_once("Whole event").unwrap();
    assert_eq!([object, rest].map(|part| total(part, "Plus Art. 20")), [2, 2], "\n{text}");
    assert_eq!(total(rest, "Paid so far for painting"), 534_55, "\n{text}");
}

#[test]
fn an_object_that_keeps_its_value_can_have_no_cover_left() {
    let events = [("pipe", 60_000), ("fire", 40_000)]
        .map(|(name, cost)| event(name, found([restorable("painting", cost, 0)])));
    assert_eq!(
        rows_after(&written_year(&pictures(&[]), &events)),
        [
            ("Remaining value of painting", "100000.00"),
            ("Paid so far for painting", "100000.00"),
            ("Cover left for painting, before limits", "0.00"),
        ]
    );
}

#[test]
fn the_cover_that_is_shown_is_what_the_next_event_can_pay_before_any_term() {
    let repairs = [("1234.53", 0), ("60000", 0), ("0", 50), ("40000", 10)]
        .map(|(cost, depreciation)| restorable("painting", cost, depreciation));
    for kind in [TermKind::Deductible, TermKind::Limit, TermKind::YearlyLimit] {
        for rounding_clause in [None, Some("Art. 20".into())] {
            let terms = [term("Art. 9", kind, "10000.01", Scope::AllObjects)];
            let policy = Policy { rounding_clause, ..pictures(&terms) };
            for first in &repairs {
                for second in repairs.iter().chain([&destroyed("painting")]) {
                    let events = [("pipe", first), ("fire", second)]
                        .map(|(name, finding)| event(name, found([finding.clone()])));
                    for so_far in [&events[..1], &events] {
                        let text = written_year(&policy, so_far);
                        let cap = next_cap(&policy, so_far).to_string();
                        let row = ("Cover left for painting, before limits", cap.as_str());
                        assert_eq!(rows_after(&text).get(2), Some(&row), "\n{text}");
                    }
                }
            }
        }
    }
}

#[test]
fn yearly_limits_that_share_a_clause_give_their_place_and_their_scope() {
    let policy = pictures(&[
        term("Art. 11", TermKind::Deductible, 1000, Scope::AllObjects),
        term("Art. 13", TermKind::YearlyLimit, 10_000, only(&["drawing"])),
        term("Art. 13", TermKind::YearlyLimit, 15_000, only(&["drawing", "painting"])),
        term("Art. 13", TermKind::YearlyLimit, 20_000, Scope::AllObjects),
        term("Art. 14", TermKind::YearlyLimit, 50_000, Scope::AllObjects),
    ]);
    let text = written_year(&policy, &[event("pipe", found([restorable("drawing", 7000, 0)]))]);
    assert_eq!(
        rows_after(&text),
        [
            ("Remaining value of drawing", "400000.00"),
            ("Paid so far for drawing", "6000.00"),
            ("Cover left for drawing, before limits", "394000.00"),
            ("Left of Art. 13 (term 2: drawing)", "4000.00"),
            ("Left of Art. 13 (term 3: painting and 1 more)", "9000.00"),
            ("Left of Art. 13 (term 4: all objects)", "14000.00"),
            ("Left of Art. 14", "44000.00"),
        ]
    );
}

#[test]
fn every_yearly_limit_has_a_row_of_its_own_whatever_the_other_terms_are() {
    let mut policy = pictures(&[]);
    policy.objects.push(insured("bust", 1000));
    let mut choices = Vec::new();
    for (scope, words) in [
        (Scope::AllObjects, "all objects"),
        (only(&[]), "no objects"),
        (only(&["bust"]), "bust"),
        (only(&["bust", "drawing"]), "drawing and 1 more"),
        (only(&["bust", "drawing", "painting"]), "painting and 2 more"),
    ] {
        choices.push((term("Art. 13", TermKind::YearlyLimit, 500, scope.clone()), words));
        choices.push((term("ART. 13", TermKind::YearlyLimit, 600, scope.clone()), words));
        choices.push((term("Art. 13", TermKind::Limit, 700, scope), words));
    }

    let events = [event("pipe", found([restorable("bust", 100, 0)]))];
    let n = choices.len();
    for draw in 0..n.pow(3) {
        let drawn = [draw % n, draw / n % n, draw / n / n].map(|i| &choices[i]);
        policy.terms = drawn.iter().map(|(term, _)| term.clone()).collect();
        let text = written_year(&policy, &events);
        let labels: Vec<_> = rows_after(&text)[3..].iter().map(|&(label, _)| label).collect();
        assert!((0..labels.len()).all(|i| !labels[..i].contains(&labels[i])), "\n{text}");

        let yearly =
            || (1..).zip(drawn).filter(|(_, (term, _))| term.kind == TermKind::YearlyLimit);
        let expected = yearly().map(|(place, (Term { clause, .. }, words))| {
            match yearly().filter(|(_, (other, _))| other.clause == *clause).count() {
                1 => format!("Left of {clause}"),
                _ => format!("Left of {clause} (term {place}: {words})"),
            }
        });
        assert_eq!(labels, expected.collect::<Vec<_>>(), "\n{text}");
    }
}
