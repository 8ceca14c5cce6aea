//! Checks that the policyholder can read the right amounts off a statement.
#[path = "../src/statement.rs"]
mod statement;

use stet_artclaim::*;

fn written(policy: &Policy, findings: &Findings) -> String {
    let mut text = Vec::new();
    statement::write(&mut text, &settle(policy, findings).unwrap()).unwrap();
    String::from_utf8(text).unwrap()
}

/// Returns the statement for a painting that's destroyed under one limit.
fn statement_for(insured_value: Money, clause: &str, limit: Money) -> String {
    let painting = InsuredObject::with_defaults("painting".into(), insured_value);
    let mut policy = Policy::with_defaults(vec![painting], "Art. 8".into());
    policy.terms.push(Term {
        clause: clause.into(),
        kind: TermKind::Limit,
        amount: limit,
        scope: Scope::AllObjects,
    });

    let finding = ObjectFinding { object: "painting".into(), damage: Damage::Destroyed };
    written(&policy, &Findings::with_defaults(vec![finding]))
}

#[test]
fn a_large_cut_does_not_run_into_the_number_of_its_clause() {
    let clause = "Water damage in storage, Art. 12 para. 3";
    let text = statement_for("250000000".parse().unwrap(), clause, "100000000".parse().unwrap());
    assert!(text.contains("para. 3  150000000.00\n"), "{text}");
    assert!(text.contains("on 250000000.00  150000000.00\n"), "{text}");
}

#[test]
fn every_amount_stands_apart_whatever_its_size_and_its_label() {
    for digits in 0..=18 {
        let cents = 10_i64.pow(digits);
        let [paid, cut, value] = [cents, 2 * cents, 3 * cents].map(Money::from_units);
        for length in 1..=60 {
            let text = statement_for(value, &"7".repeat(length), paid);
            let amounts: Vec<Option<Money>> = text
                .lines()
                .filter_map(|line| line.rsplit_once("  "))
                .map(|(_, amount)| amount.parse().ok())
                .collect();
            let expected = [value, value, cut, paid, value, cut, cut, paid];
            assert_eq!(amounts, expected.map(Some), "\n{text}");
        }
    }
}

/// Returns the statement for a set of vases worth 1000 each. One is destroyed, and the others are
/// restored at these costs, and lose half of their value with the set.
fn statement_for_set(costs: &[&str], terms: &[Term]) -> String {
    let id = |i| format!("vase {i}");
    let vases = (0..=costs.len()).map(|i| InsuredObject {
        id: id(i),
        insured_value: "1000".parse().unwrap(),
        set: Some("vases".into()),
    });
    let policy =
        Policy { terms: terms.into(), ..Policy::with_defaults(vases.collect(), "Art. 8".into()) };

    let mut objects = vec![ObjectFinding { object: id(costs.len()), damage: Damage::Destroyed }];
    for (i, cost) in costs.iter().enumerate() {
        let damage =
            Damage::Restorable { cost: cost.parse().unwrap(), depreciation: "0".parse().unwrap() };
        objects.push(ObjectFinding { object: id(i), damage });
    }

    let sets = vec![SetFinding { set: "vases".into(), depreciation: "50".parse().unwrap() }];
    written(&policy, &Findings { objects, sets })
}

/// Adds up the cents in the rows whose labels start with those words.
fn total(section: &str, words: &str) -> i64 {
    let rows = section.lines().filter(|line| line.trim_start().starts_with(words));
    rows.map(|row| row.rsplit(' ').next().unwrap().parse::<Money>().unwrap().units()).sum()
}

#[test]
fn the_whole_event_names_the_cap_at_the_insured_value() {
    let text = statement_for_set(&["650"], &[]);
    let (_, summary) = text.split_once("Whole event").unwrap();
    assert_eq!(total(summary, "Less Art. 8"), 150_00, "\n{text}");
}

#[test]
fn in_every_section_the_loss_less_the_deductions_shown_is_what_is_paid() {
    let kinds = [TermKind::Deductible, TermKind::Limit, TermKind::LimitPerObject];
    let term = |kind, amount: &str| Term {
        clause: "Art. 9".into(),
        kind,
        amount: amount.parse().unwrap(),
        scope: Scope::AllObjects,
    };
    let terms: Vec<Term> =
        kinds.into_iter().flat_map(|kind| ["0", "700", "5000"].map(|at| term(kind, at))).collect();

    for costs in [&["0"][..], &["500"], &["650"], &["650", "0", "999.99"]] {
        for first in &terms {
            for second in &terms {
                let text = statement_for_set(costs, &[first.clone(), second.clone()]);
                for section in text.split("\n\n") {
                    let left = total(section, "Assessed loss") - total(section, "Less");
                    assert_eq!(left, total(section, "Paid"), "\n{section}");
                }
            }
        }
    }
}

#[test]
fn each_warning_names_its_own_clause() {
    let terms = [(3, "1000"), (2, "200"), (1, "10")].map(|(vases, amount)| Term {
        clause: format!("Art. {vases}"),
        kind: TermKind::Limit,
        amount: amount.parse().unwrap(),
        scope: Scope::Objects((0..vases).map(|i| format!("vase {i}")).collect()),
    });
    let text = statement_for_set(&["0", "0"], &terms);
    let warned: Vec<_> =
        text.lines().filter_map(|row| row.strip_prefix("Warning about ")).collect();
    assert_eq!(warned, ["Art. 3", "Art. 2"], "\n{text}");
}

#[test]
fn a_warning_is_printed_for_just_the_limits_that_carry_one() {
    let object =
        |id: &str, value: &str| InsuredObject::with_defaults(id.into(), value.parse().unwrap());
    let objects = vec![object("painting", "100000"), object("drawing", "400000")];
    let destroyed = |id: &str| ObjectFinding { object: id.into(), damage: Damage::Destroyed };
    let findings = Findings::with_defaults(vec![destroyed("painting"), destroyed("drawing")]);
    let policy = Policy::with_defaults(objects, "Art. 8".into());
    let under = |terms: &[&Term]| {
        let terms = terms.iter().copied().cloned().collect();
        written(&Policy { terms, ..policy.clone() }, &findings)
    };

    let limit = |clause: &str, amount: &str, scope| Term {
        clause: clause.into(),
        kind: TermKind::Limit,
        amount: amount.parse().unwrap(),
        scope,
    };
    let event = limit("Art. 12 Event", "100000", Scope::AllObjects);
    let drawing = Scope::Objects(["drawing".into()].into_iter().collect());
    let paper = limit("Art. 9 Paper", "10000", drawing);

    let text = under(&[&event, &paper]);
    assert_eq!(
        text.split_once(" 30000.00\n\n").unwrap().1,
        concat!(
            "Warning about Art. 12 Event\n",
            "  Another order of the limits might pay more.\n",
            "  The order should be checked against the policy's wording.\n",
        )
    );
    assert!(!under(&[&paper, &event]).contains("Warning"));
}

fn written_year(policy: &Policy, events: &[Event]) -> String {
    let mut text = Vec::new();
    statement::write_year(&mut text, policy, &settle_year(policy, events).unwrap()).unwrap();
    String::from_utf8(text).unwrap()
}

#[test]
fn a_year_shows_each_object_with_a_loss_even_if_unpaid_and_each_yearly_limit_even_if_unused() {
    let object = |id: &str| InsuredObject::with_defaults(id.into(), "1000".parse().unwrap());
    let term = |clause: &str, kind, amount: &str, id: &str| Term {
        clause: clause.into(),
        kind,
        amount: amount.parse().unwrap(),
        scope: Scope::Objects([id.into()].into()),
    };
    let policy = Policy {
        terms: vec![
            term("Art. 9", TermKind::Limit, "0", "oil"),
            term("Art. 13", TermKind::YearlyLimit, "500", "bust"),
        ],
        ..Policy::with_defaults(vec![object("bust"), object("oil")], "Art. 8".into())
    };
    let damage =
        Damage::Restorable { cost: "50".parse().unwrap(), depreciation: "10".parse().unwrap() };
    let findings = Findings::with_defaults(vec![ObjectFinding { object: "oil".into(), damage }]);

    let text = written_year(&policy, &[Event { name: "pipe".into(), findings: findings.clone() }]);
    let as_alone = format!("Event: pipe\n\n{}\n", written(&policy, &findings));
    assert_eq!(
        text.strip_prefix(&as_alone).unwrap(),
        concat!(
            "After this event\n",
            "  Remaining value of oil                            900.00\n",
            "  Paid so far for oil                                 0.00\n",
            "  Cover left for oil, before limits                 900.00\n",
            "  Left of Art. 13                                   500.00\n",
        )
    );
}

#[test]
fn a_year_with_no_loss_and_no_yearly_limit_adds_no_figures() {
    let policy = Policy::with_defaults(vec![], "Art. 8".into());
    let findings = Findings::with_defaults(vec![]);
    let expected = format!("Event: alarm\n\n{}", written(&policy, &findings));
    assert_eq!(written_year(&policy, &[Event { name: "alarm".into(), findings }]), expected);
    assert_eq!(written_year(&policy, &[]), "");
}

/// Objects that are restored at these costs, under a deductible and the rounding clause "Art. 20".
fn rounded_claim(deductible: &str, costs: &[(&str, &str)]) -> (Policy, Findings) {
    let objects = costs
        .iter()
        .map(|&(id, _)| InsuredObject::with_defaults(id.into(), "100000".parse().unwrap()));
    let policy = Policy {
        terms: vec![Term {
            clause: "Art. 11".into(),
            kind: TermKind::Deductible,
            amount: deductible.parse().unwrap(),
            scope: Scope::AllObjects,
        }],
        rounding_clause: Some("Art. 20".into()),
        ..Policy::with_defaults(objects.collect(), "Art. 8".into())
    };

    let found = costs.iter().map(|&(id, cost)| ObjectFinding {
        object: id.into(),
        damage: Damage::Restorable {
            cost: cost.parse().unwrap(),
            depreciation: "0".parse().unwrap(),
        },
    });
    (policy, Findings::with_defaults(found.collect()))
}

fn rounded_statement(deductible: &str, costs: &[(&str, &str)]) -> String {
    let (policy, findings) = rounded_claim(deductible, costs);
    written(&policy, &findings)
}

#[test]
fn rounding_follows_the_cuts_and_says_whether_it_added_or_took() {
    assert_eq!(
        rounded_statement("1000", &[("painting", "10000"), ("drawing", "20000")]),
        concat!(
            "painting: restored\n",
            "  Restoration                                     10000.00\n",
            "  Assessed loss                                   10000.00\n",
            "  Less Art. 11                                      333.33\n",
            "  Less Art. 20                                        0.02\n",
            "  Paid                                             9666.65\n",
            "\n",
            "drawing: restored\n",
            "  Restoration                                     20000.00\n",
            "  Assessed loss                                   20000.00\n",
            "  Less Art. 11                                      666.67\n",
            "  Plus Art. 20                                        0.02\n",
            "  Paid                                            19333.35\n",
            "\n",
            "Whole event\n",
            "  Assessed loss                                   30000.00\n",
            "  Less Art. 11, on 30000.00                        1000.00\n",
            "  Unpaid                                           1000.00\n",
            "  Paid                                            29000.00\n",
        )
    );
}

#[test]
fn the_whole_event_shows_the_sum_of_the_roundings() {
    let text = rounded_statement("1000", &[("A", "2000"), ("B", "2000"), ("C", "2000")]);
    assert_eq!(
        text.split_once("Whole event\n").unwrap().1,
        concat!(
            "  Assessed loss                                    6000.00\n",
            "  Less Art. 11, on 6000.00                         1000.00\n",
            "  Less Art. 20                                        0.05\n",
            "  Unpaid                                           1000.05\n",
            "  Paid                                             4999.95\n",
        )
    );
}

#[test]
fn rounding_has_a_row_unless_it_comes_to_nothing_even_if_nothing_is_paid() {
    assert!(!rounded_statement("700", &[("painting", "700.05")]).contains("Art. 20"));
    for section in rounded_statement("700", &[("painting", "700.02")]).split("\n\n") {
        assert_eq!((total(section, "Less Art. 20"), total(section, "Paid")), (2, 0), "\n{section}");
    }
}

#[test]
fn a_year_shows_the_rounding_and_goes_by_the_rounded_payment() {
    let (policy, findings) = rounded_claim("700", &[("painting", "1234.53")]);
    let text = written_year(&policy, &[Event { name: "pipe".into(), findings }]);
    let (object, rest) = text.split_once("Whole event").unwrap();
    assert_eq!([object, rest].map(|part| total(part, "Plus Art. 20")), [2, 2], "\n{text}");
    assert_eq!(total(rest, "Paid so far for painting"), 534_55, "\n{text}");
}

/// The painting is insured for 100,000, and the drawing after it for 400,000.
fn pictures(terms: &[Term]) -> Policy {
    let objects = [("painting", "100000"), ("drawing", "400000")]
        .map(|(id, value)| InsuredObject::with_defaults(id.into(), value.parse().unwrap()));
    Policy { terms: terms.into(), ..Policy::with_defaults(objects.into(), "Art. 8".into()) }
}

fn restorable(cost: &str, depreciation: &str) -> Damage {
    Damage::Restorable { cost: cost.parse().unwrap(), depreciation: depreciation.parse().unwrap() }
}

fn event(name: &str, object: &str, damage: Damage) -> Event {
    let findings = Findings::with_defaults(vec![ObjectFinding { object: object.into(), damage }]);
    Event { name: name.into(), findings }
}

/// Returns the label and the amount of each row that follows the year's last event.
fn rows_after(text: &str) -> Vec<(&str, &str)> {
    let rows = text.rsplit_once("After this event\n").unwrap().1.lines();
    rows.map(|row| row.rsplit_once(' ').unwrap())
        .map(|(label, amount)| (label.trim(), amount))
        .collect()
}

#[test]
fn an_object_that_keeps_its_value_can_have_no_cover_left() {
    let events = [("pipe", "60000"), ("fire", "40000")]
        .map(|(name, cost)| event(name, "painting", restorable(cost, "0")));
    assert_eq!(
        rows_after(&written_year(&pictures(&[]), &events)),
        [
            ("Remaining value of painting", "100000.00"),
            ("Paid so far for painting", "100000.00"),
            ("Cover left for painting, before limits", "0.00"),
        ]
    );
}

fn term(clause: &str, kind: TermKind, amount: &str, scope: Scope) -> Term {
    Term { clause: clause.into(), kind, amount: amount.parse().unwrap(), scope }
}

/// Returns what the cap would leave of the painting's loss, if one more event destroyed it.
fn next_cap(policy: &Policy, events: &[Event]) -> Money {
    let events = [events, &[event("last", "painting", Damage::Destroyed)]].concat();
    let year = match settle_year(policy, &events) {
        Err(stet::Error::Failed(YearProblem::InEvent {
            problem: Problem::ObjectIsGone(_),
            ..
        })) => return Money::from_units(0),
        result => result.unwrap(),
    };

    let line = &year.last().unwrap().settlement.objects[0];
    let caps = line.reductions.iter().filter(|reduction| reduction.term.is_none());
    Money::from_units(line.assessed.units() - caps.map(|cap| cap.amount.units()).sum::<i64>())
}

#[test]
fn the_cover_that_is_shown_is_what_the_next_event_can_pay_before_any_term() {
    let repairs = [("1234.53", "0"), ("60000", "0"), ("0", "50"), ("40000", "10")]
        .map(|(cost, depreciation)| restorable(cost, depreciation));
    for kind in [TermKind::Deductible, TermKind::Limit, TermKind::YearlyLimit] {
        for rounding_clause in [None, Some("Art. 20".into())] {
            let terms = [term("Art. 9", kind, "10000.01", Scope::AllObjects)];
            let policy = Policy { rounding_clause, ..pictures(&terms) };
            for first in &repairs {
                for second in repairs.iter().chain([&Damage::Destroyed]) {
                    let events = [("pipe", first), ("fire", second)]
                        .map(|(name, damage)| event(name, "painting", damage.clone()));
                    for so_far in [&events[..1], &events] {
                        let text = written_year(&policy, so_far);
                        let cap = next_cap(&policy, so_far).to_string();
                        let row = ("Cover left for painting, before limits", cap.as_str());
                        assert_eq!(rows_after(&text).get(2), Some(&row), "\n{text}");
                    }
                }
            }
        }
    }
}

fn only(ids: &[&str]) -> Scope {
    Scope::Objects(ids.iter().map(|&id| id.into()).collect())
}

#[test]
fn yearly_limits_that_share_a_clause_give_their_place_and_their_scope() {
    let policy = pictures(&[
        term("Art. 11", TermKind::Deductible, "1000", Scope::AllObjects),
        term("Art. 13", TermKind::YearlyLimit, "10000", only(&["drawing"])),
        term("Art. 13", TermKind::YearlyLimit, "15000", only(&["drawing", "painting"])),
        term("Art. 13", TermKind::YearlyLimit, "20000", Scope::AllObjects),
        term("Art. 14", TermKind::YearlyLimit, "50000", Scope::AllObjects),
    ]);
    let text = written_year(&policy, &[event("pipe", "drawing", restorable("7000", "0"))]);
    assert_eq!(
        rows_after(&text),
        [
            ("Remaining value of drawing", "400000.00"),
            ("Paid so far for drawing", "6000.00"),
            ("Cover left for drawing, before limits", "394000.00"),
            ("Left of Art. 13 (term 2: drawing)", "4000.00"),
            ("Left of Art. 13 (term 3: painting and 1 more)", "9000.00"),
            ("Left of Art. 13 (term 4: all objects)", "14000.00"),
            ("Left of Art. 14", "44000.00"),
        ]
    );
}

#[test]
fn every_yearly_limit_has_a_row_of_its_own_whatever_the_other_terms_are() {
    let mut policy = pictures(&[]);
    policy.objects.push(InsuredObject::with_defaults("bust".into(), "1000".parse().unwrap()));
    let mut choices = Vec::new();
    for (scope, words) in [
        (Scope::AllObjects, "all objects"),
        (only(&[]), "no objects"),
        (only(&["bust"]), "bust"),
        (only(&["bust", "drawing"]), "drawing and 1 more"),
        (only(&["bust", "drawing", "painting"]), "painting and 2 more"),
    ] {
        choices.push((term("Art. 13", TermKind::YearlyLimit, "500", scope.clone()), words));
        choices.push((term("ART. 13", TermKind::YearlyLimit, "600", scope.clone()), words));
        choices.push((term("Art. 13", TermKind::Limit, "700", scope), words));
    }

    let events = [event("pipe", "bust", restorable("100", "0"))];
    let n = choices.len();
    for draw in 0..n.pow(3) {
        let drawn = [draw % n, draw / n % n, draw / n / n].map(|i| &choices[i]);
        policy.terms = drawn.iter().map(|(term, _)| term.clone()).collect();
        let text = written_year(&policy, &events);
        let labels: Vec<_> = rows_after(&text)[3..].iter().map(|&(label, _)| label).collect();
        assert!((0..labels.len()).all(|i| !labels[..i].contains(&labels[i])), "\n{text}");

        let yearly =
            || (1..).zip(drawn).filter(|(_, (term, _))| term.kind == TermKind::YearlyLimit);
        let expected = yearly().map(|(place, (Term { clause, .. }, words))| {
            match yearly().filter(|(_, (other, _))| other.clause == *clause).count() {
                1 => format!("Left of {clause}"),
                _ => format!("Left of {clause} (term {place}: {words})"),
            }
        });
        assert_eq!(labels, expected.collect::<Vec<_>>(), "\n{text}");
    }
}

#[test]
fn a_line_break_in_a_name_is_printed_as_a_space_and_returned_as_it_is() {
    let (id, name) = ("vase\nPaid 99999.00", "pipe\r\nMarch");
    let vase = InsuredObject::with_defaults(id.into(), "100".parse().unwrap());
    let policy = Policy::with_defaults(vec![vase], "Art. 8".into());
    let events = [event(name, id, Damage::Destroyed)];

    let text = written(&policy, &events[0].findings);
    assert_eq!(text.lines().next(), Some("vase Paid 99999.00: total loss, destroyed"));
    assert_eq!(written_year(&policy, &events).lines().next(), Some("Event: pipe  March"));
    assert_eq!(settle(&policy, &events[0].findings).unwrap().objects[0].object, id);
    assert_eq!(settle_year(&policy, &events).unwrap()[0].name, name);
}

/// Returns both statements for a claim that has every kind of row, with this in every name.
fn statements_with(infix: &str) -> String {
    let name = |start: &str| format!("{start}<{infix}>");
    let [left, right] = ["left", "right"].map(name);
    let vase = |id: &String| InsuredObject {
        set: Some(name("vases")),
        ..InsuredObject::with_defaults(id.clone(), "1000".parse().unwrap())
    };
    let policy = Policy {
        terms: vec![
            term(&name("wide"), TermKind::Limit, "1500", Scope::AllObjects),
            term(&name("shared"), TermKind::YearlyLimit, "100.02", only(&[&left])),
            term(&name("shared"), TermKind::YearlyLimit, "5000", only(&[&left, &right])),
            term(&name("alone"), TermKind::YearlyLimit, "5000", Scope::AllObjects),
        ],
        rounding_clause: Some(name("coins")),
        ..Policy::with_defaults(vec![vase(&left), vase(&right)], name("value"))
    };

    let mut pipe = event(&name("pipe"), &left, Damage::Destroyed);
    pipe.findings.objects.push(ObjectFinding { object: right, damage: restorable("650", "10") });
    pipe.findings.sets.push(SetFinding { set: name("vases"), depreciation: "50".parse().unwrap() });
    written(&policy, &pipe.findings) + &written_year(&policy, &[pipe])
}

#[test]
fn no_character_in_any_name_can_add_a_line() {
    let plain = statements_with("_");
    for words in [
        "Event: pipe<_>",
        "left<_>: total loss",
        "Less value<_>",
        "Less wide<_>, on",
        "Less coins<_>",
        "Warning about wide<_>",
        "Cover left for right<_>",
        "Left of shared<_> (term 3: left<_> and 1 more)",
        "Left of alone<_>",
    ] {
        assert!(plain.contains(words), "{words} isn't in\n{plain}");
    }

    for c in ('\0'..='\u{ff}').chain('\u{2000}'..='\u{206f}').chain(['\u{308}', '\u{1f3fa}']) {
        let is_blanked =
            matches!(c, '\0'..='\u{1f}' | '\u{7f}'..='\u{9f}' | '\u{2028}' | '\u{2029}');
        let shown = if is_blanked { ' ' } else { c }.to_string();
        assert!(statements_with(&c.to_string()) == plain.replace('_', &shown), "with {c:?}");
    }
}
