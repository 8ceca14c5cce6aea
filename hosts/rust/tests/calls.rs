//! Checks what crosses the boundary between Rust and the library. The rules are tested in Stet.
use stet_artclaim::*;

fn money(text: &str) -> Money {
    text.parse().unwrap()
}

fn vase(id: &str, value: &str) -> InsuredObject {
    InsuredObject::with_defaults(id.into(), money(value))
}

fn policy(objects: Vec<InsuredObject>) -> Policy {
    Policy::with_defaults(objects, "Art. 8".into())
}

fn findings(object: &str, damage: Damage) -> Findings {
    Findings::with_defaults(vec![ObjectFinding { object: object.into(), damage }])
}

fn is_rejected(policy: &Policy, findings: &Findings) -> bool {
    matches!(
        settle(policy, findings),
        Err(stet::Error::Call(error)) if error.kind == stet::ErrorKind::InvalidArgument
    )
}

#[test]
fn amounts_and_names_come_back_exactly() {
    let policy = policy(vec![vase("Gefäss Nº 1", "1234.56")]);
    let settlement = settle(&policy, &findings("Gefäss Nº 1", Damage::Destroyed)).unwrap();
    assert_eq!(settlement.objects[0].object, "Gefäss Nº 1");
    assert_eq!(settlement.paid, money("1234.56"));
}

#[test]
fn the_figures_that_explain_a_total_loss_come_back_in_their_own_fields() {
    let policy = Policy { total_loss_at: "75".parse().unwrap(), ..policy(vec![vase("a", "1000")]) };
    let damage = Damage::Restorable { cost: money("600"), depreciation: "20".parse().unwrap() };
    let settlement = settle(&policy, &findings("a", damage)).unwrap();
    assert_eq!(
        settlement.objects[0].loss.outcome,
        Outcome::NotWorthRestoring {
            cost: money("600"),
            lost_value: money("200"),
            threshold: money("750"),
        }
    );
}

#[test]
fn the_default_threshold_for_a_total_loss_is_the_full_value() {
    assert_eq!(policy(vec![]).total_loss_at, "100".parse().unwrap());
}

#[test]
fn a_problem_arrives_as_its_own_type_with_a_message() {
    let result = settle(&policy(vec![vase("a", "1")]), &findings("b", Damage::Destroyed));
    let Err(stet::Error::Failed(problem)) = result else { panic!("{result:?}") };
    assert_eq!(problem, Problem::UnknownObject("b".into()));
    assert_eq!(problem.to_string(), "the policy doesn't list the object \"b\"");
}

#[test]
fn both_spellings_of_a_set_come_back_as_they_were_entered() {
    let (first, second) = ("St\u{fc}hle", "Stu\u{308}hle");
    let chair = |(id, set): (_, &str)| InsuredObject { set: Some(set.into()), ..vase(id, "10000") };
    let chairs = [("A", first), ("B", first), ("C", second), ("D", second)].map(chair);
    let result = settle(&policy(chairs.into()), &findings("A", Damage::Destroyed));
    let Err(stet::Error::Failed(problem)) = result else { panic!("{result:?}") };
    assert_eq!(problem, Problem::SetsAlike { first: first.into(), second: second.into() });
}

#[test]
fn a_number_outside_its_range_is_rejected() {
    assert!(is_rejected(&policy(vec![vase("a", "0")]), &findings("a", Damage::Destroyed)));

    for (cost, depreciation) in [("-0.01", "0"), ("0", "-0.01"), ("0", "100.01")] {
        let damage =
            Damage::Restorable { cost: money(cost), depreciation: depreciation.parse().unwrap() };
        assert!(is_rejected(&policy(vec![vase("a", "1")]), &findings("a", damage)));
    }
}

#[test]
fn a_percentage_for_a_total_loss_or_a_set_is_checked_at_both_ends() {
    let member = |id| InsuredObject { set: Some("pair".into()), ..vase(id, "1") };
    let pair = policy(vec![member("a"), member("b")]);
    let with_rate = |rate: &str| Findings {
        sets: vec![SetFinding { set: "pair".into(), depreciation: rate.parse().unwrap() }],
        ..findings("a", Damage::Destroyed)
    };

    for (rate, is_bad) in [("-0.01", true), ("0", false), ("100", false), ("100.01", true)] {
        let with_threshold = Policy { total_loss_at: rate.parse().unwrap(), ..pair.clone() };
        assert_eq!(is_rejected(&with_threshold, &with_rate("50")), is_bad || rate == "0", "{rate}");
        assert_eq!(is_rejected(&pair, &with_rate(rate)), is_bad, "{rate}");
    }
}

#[test]
fn a_threshold_of_zero_is_rejected_and_the_next_one_up_pays_nothing_for_no_harm() {
    let with_threshold = |rate: &str| Policy {
        total_loss_at: rate.parse().unwrap(),
        ..policy(vec![vase("oil", "500000")])
    };
    let unharmed = Damage::Restorable { cost: money("0"), depreciation: "0".parse().unwrap() };
    let findings = findings("oil", unharmed);
    assert!(is_rejected(&with_threshold("0"), &findings));

    let settlement = settle(&with_threshold("0.01"), &findings).unwrap();
    assert_eq!(settlement.objects[0].loss.outcome, Outcome::Restored);
    assert_eq!(settlement.paid, money("0"));
}

#[test]
fn a_clause_without_a_name_is_rejected() {
    let policy = Policy::with_defaults(vec![vase("a", "1")], " ".into());
    assert!(is_rejected(&policy, &findings("a", Damage::Destroyed)));
}

#[test]
fn a_term_needs_a_name_and_an_amount_that_is_not_negative() {
    for (clause, amount, is_bad) in
        [("Art. 11", "0", false), ("Art. 11", "-0.01", true), ("", "0", true)]
    {
        let term = Term {
            clause: clause.into(),
            kind: TermKind::Deductible,
            amount: money(amount),
            scope: Scope::AllObjects,
        };
        let policy = Policy { terms: vec![term], ..policy(vec![vase("a", "1")]) };
        assert_eq!(is_rejected(&policy, &findings("a", Damage::Destroyed)), is_bad);
    }
}

fn event(name: &str, findings: Findings) -> Event {
    Event { name: name.into(), findings }
}

#[test]
fn there_is_no_rounding_clause_by_default() {
    assert_eq!(policy(vec![]).rounding_clause, None);
}

#[test]
fn a_rounding_clause_without_a_name_is_rejected_by_both_calls() {
    let findings = findings("a", Damage::Destroyed);
    for (clause, is_bad) in [("Art. 20", false), (" ", true), ("", true)] {
        let policy =
            Policy { rounding_clause: Some(clause.into()), ..policy(vec![vase("a", "1")]) };
        assert_eq!(is_rejected(&policy, &findings), is_bad);

        let is_year_rejected = matches!(
            settle_year(&policy, &[event("pipe", findings.clone())]),
            Err(stet::Error::Call(error)) if error.kind == stet::ErrorKind::InvalidArgument
        );
        assert_eq!(is_year_rejected, is_bad);
    }
}

#[test]
fn a_problem_in_a_year_arrives_with_its_event_and_its_object() {
    let events = ["pipe", "fire"].map(|name| event(name, findings("a", Damage::Destroyed)));
    let result = settle_year(&policy(vec![vase("a", "1")]), &events);
    let Err(stet::Error::Failed(problem)) = result else { panic!("{result:?}") };
    assert_eq!(
        problem,
        YearProblem::InEvent { event: "fire".into(), problem: Problem::ObjectIsGone("a".into()) }
    );
    assert_eq!(
        problem.to_string(),
        "in the event \"fire\", the object \"a\" has a finding, but no value left to lose"
    );
}

#[test]
fn a_number_outside_its_range_rejects_the_whole_year() {
    let events = [("pipe", "0"), ("fire", "100.01")].map(|(name, rate)| {
        let damage = Damage::Restorable { cost: money("0"), depreciation: rate.parse().unwrap() };
        event(name, findings("a", damage))
    });
    let result = settle_year(&policy(vec![vase("a", "1")]), &events);
    let Err(stet::Error::Call(error)) = result else { panic!("{result:?}") };
    assert_eq!(error.kind, stet::ErrorKind::InvalidArgument);
    assert!(error.to_string().contains("events[1].findings.objects[0]"), "{error}");
}
