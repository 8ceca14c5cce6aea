//! Checks what crosses the boundary between Rust and the library. The rules are tested in Stet.
use stet_artclaim::*;

fn money(text: &str) -> Money {
    text.parse().unwrap()
}

fn vase(id: &str, value: &str) -> InsuredObject {
    InsuredObject::with_defaults(id.into(), money(value))
}

fn policy(objects: Vec<InsuredObject>) -> Policy {
    Policy::with_defaults(objects, "Art. 8".into())
}

fn findings(object: &str, damage: Damage) -> Findings {
    Findings::with_defaults(vec![ObjectFinding { object: object.into(), damage }])
}

fn is_rejected(policy: &Policy, findings: &Findings) -> bool {
    matches!(
        settle(policy, findings),
        Err(stet::Error::Call(error)) if error.kind == stet::ErrorKind::InvalidArgument
    )
}

#[test]
fn amounts_and_names_come_back_exactly() {
    let policy = policy(vec![vase("Gefäss Nº 1", "1234.56")]);
    let settlement = settle(&policy, &findings("Gefäss Nº 1", Damage::Destroyed)).unwrap();
    assert_eq!(settlement.objects[0].object, "Gefäss Nº 1");
    assert_eq!(settlement.paid, money("1234.56"));
}

#[test]
fn the_figures_that_explain_a_total_loss_come_back_in_their_own_fields() {
    let policy = Policy { total_loss_at: "75".parse().unwrap(), ..policy(vec![vase("a", "1000")]) };
    let damage = Damage::Restorable { cost: money("600"), depreciation: "20".parse().unwrap() };
    let settlement = settle(&policy, &findings("a", damage)).unwrap();
    assert_eq!(
        settlement.objects[0].loss.outcome,
        Outcome::NotWorthRestoring {
            cost: money("600"),
            lost_value: money("200"),
            threshold: money("750"),
        }
    );
}

#[test]
fn a_problem_arrives_as_its_own_type_with_a_message() {
    let result = settle(&policy(vec![vase("a", "1")]), &findings("b", Damage::Destroyed));
    let Err(stet::Error::Failed(problem)) = result else { panic!("{result:?}") };
    assert_eq!(problem, Problem::UnknownObject("b".into()));
    assert_eq!(problem.to_string(), "the policy doesn't list the object \"b\"");
}

#[test]
fn a_number_outside_its_range_is_rejected() {
    assert!(is_rejected(&policy(vec![vase("a", "0")]), &findings("a", Damage::Destroyed)));

    for (cost, depreciation) in [("-0.01", "0"), ("0", "-0.01"), ("0", "100.01")] {
        let damage =
            Damage::Restorable { cost: money(cost), depreciation: depreciation.parse().unwrap() };
        assert!(is_rejected(&policy(vec![vase("a", "1")]), &findings("a", damage)));
    }
}

#[test]
fn a_clause_without_a_name_is_rejected() {
    let policy = Policy::with_defaults(vec![vase("a", "1")], " ".into());
    assert!(is_rejected(&policy, &findings("a", Damage::Destroyed)));
}
