//! Checks what crosses the boundary between Rust and the library. The rules are tested in Stet.
mod common;

use common::*;
use stet_artclaim::*;

/// True if the call was stopped for an argument that breaks a rule of its type.
fn is_rejected<T, F>(result: Result<T, stet::Error<F>>) -> bool {
    matches!(
        result,
        Err(stet::Error::Call(error)) if error.kind == stet::ErrorKind::InvalidArgument
    )
}

#[test]
fn amounts_and_names_come_back_exactly() {
    let policy = policy_for([insured("Gefäss Nº 1", "1234.56")]);
    let settlement = settle(&policy, &found([destroyed("Gefäss Nº 1")])).unwrap();
    assert_eq!(settlement.objects[0].object, "Gefäss Nº 1");
    assert_eq!(settlement.paid, money("1234.56"));
}

#[test]
fn the_figures_that_explain_a_total_loss_come_back_in_their_own_fields() {
    let policy = Policy { total_loss_at: percent(75), ..policy_for([insured("a", 1000)]) };
    let settlement = settle(&policy, &found([restorable("a", 600, 20)])).unwrap();
    assert_eq!(
        settlement.objects[0].loss.outcome,
        Outcome::NotWorthRestoring {
            cost: money(600),
            lost_value: money(200),
            threshold: money(750),
        }
    );
}

#[test]
fn the_default_threshold_for_a_total_loss_is_the_full_value() {
    assert_eq!(policy_for([]).total_loss_at, percent(100));
}

#[test]
fn there_is_no_rounding_clause_by_default() {
    assert_eq!(policy_for([]).rounding_clause, None);
}

#[test]
fn a_problem_arrives_as_its_own_type_with_a_message() {
    let result = settle(&policy_for([insured("a", 1)]), &found([destroyed("b")]));
    let Err(stet::Error::Failed(problem)) = result else { panic!("{result:?}") };
    assert_eq!(problem, Problem::UnknownObject("b".into()));
    assert_eq!(problem.to_string(), "the policy doesn't list the object \"b\"");
}

#[test]
fn both_spellings_of_a_set_come_back_as_they_were_entered() {
    let (first, second) = ("St\u{fc}hle", "Stu\u{308}hle");
    let chairs = [("A", first), ("B", first), ("C", second), ("D", second)]
        .map(|(id, set)| member(id, 10_000, set));
    let result = settle(&policy_for(chairs), &found([destroyed("A")]));
    let Err(stet::Error::Failed(problem)) = result else { panic!("{result:?}") };
    assert_eq!(problem, Problem::SetsAlike { first: first.into(), second: second.into() });
}

#[test]
fn a_problem_in_a_year_arrives_with_its_event_and_its_object() {
    let events = ["pipe", "fire"].map(|name| event(name, found([destroyed("a")])));
    let result = settle_year(&policy_for([insured("a", 1)]), &events);
    let Err(stet::Error::Failed(problem)) = result else { panic!("{result:?}") };
    assert_eq!(
        problem,
        YearProblem::InEvent { event: "fire".into(), problem: Problem::ObjectIsGone("a".into()) }
    );
    assert_eq!(
        problem.to_string(),
        "in the event \"fire\", the object \"a\" has a finding, but no value left to lose"
    );
}

#[test]
fn a_number_outside_its_range_is_rejected() {
    assert!(is_rejected(settle(&policy_for([insured("a", 0)]), &found([destroyed("a")]))));

    for (cost, depreciation) in [("-0.01", "0"), ("0", "-0.01"), ("0", "100.01")] {
        let findings = found([restorable("a", cost, depreciation)]);
        assert!(is_rejected(settle(&policy_for([insured("a", 1)]), &findings)));
    }
}

#[test]
fn a_number_outside_its_range_rejects_the_whole_year() {
    let events = [("pipe", "0"), ("fire", "100.01")]
        .map(|(name, rate)| event(name, found([restorable("a", 0, rate)])));
    let result = settle_year(&policy_for([insured("a", 1)]), &events);
    let Err(stet::Error::Call(error)) = result else { panic!("{result:?}") };
    assert_eq!(error.kind, stet::ErrorKind::InvalidArgument);
    assert!(error.to_string().contains("events[1].findings.objects[0]"), "{error}");
}

#[test]
fn a_percentage_for_a_total_loss_or_a_set_is_checked_at_both_ends() {
    let pair = policy_for([member("a", 1, "pair"), member("b", 1, "pair")]);
    let broken = |rate| Findings { sets: vec![if_broken("pair", rate)], ..found([destroyed("a")]) };

    for (rate, is_bad) in [("-0.01", true), ("0", false), ("100", false), ("100.01", true)] {
        let policy = Policy { total_loss_at: percent(rate), ..pair.clone() };
        assert_eq!(is_rejected(settle(&policy, &broken("50"))), is_bad || rate == "0", "{rate}");
        assert_eq!(is_rejected(settle(&pair, &broken(rate))), is_bad, "{rate}");
    }
}

#[test]
fn a_threshold_of_zero_is_rejected_and_the_next_one_up_pays_nothing_for_no_harm() {
    let with_threshold =
        |rate| Policy { total_loss_at: percent(rate), ..policy_for([insured("oil", 500_000)]) };
    let unharmed = found([restorable("oil", 0, 0)]);
    assert!(is_rejected(settle(&with_threshold("0"), &unharmed)));

    let settlement = settle(&with_threshold("0.01"), &unharmed).unwrap();
    assert_eq!(settlement.objects[0].loss.outcome, Outcome::Restored);
    assert_eq!(settlement.paid, money(0));
}

#[test]
fn a_clause_without_a_name_is_rejected() {
    let policy = Policy { insured_value_clause: " ".into(), ..policy_for([insured("a", 1)]) };
    assert!(is_rejected(settle(&policy, &found([destroyed("a")]))));
}

#[test]
fn a_term_needs_a_name_and_an_amount_that_is_not_negative() {
    for (clause, amount, is_bad) in
        [("Art. 11", "0", false), ("Art. 11", "-0.01", true), ("", "0", true)]
    {
        let terms = vec![term(clause, TermKind::Deductible, amount, Scope::AllObjects)];
        let policy = Policy { terms, ..policy_for([insured("a", 1)]) };
        assert_eq!(is_rejected(settle(&policy, &found([destroyed("a")]))), is_bad);
    }
}

#[test]
fn a_rounding_clause_without_a_name_is_rejected_by_both_calls() {
    let events = [event("pipe", found([destroyed("a")]))];
    for (clause, is_bad) in [("Art. 20", false), (" ", true), ("", true)] {
        let policy =
            Policy { rounding_clause: Some(clause.into()), ..policy_for([insured("a", 1)]) };
        assert_eq!(is_rejected(settle(&policy, &events[0].findings)), is_bad);
        assert_eq!(is_rejected(settle_year(&policy, &events)), is_bad);
    }
}
