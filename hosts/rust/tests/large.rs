//! Settles a flooded museum store, and checks the totals from the caller's side.
use stet_artclaim::*;

const OBJECTS: usize = 100_000;
const ROOMS: usize = 50;
const ROOM_LIMIT: i64 = 100_000_000;
const DEDUCTIBLE: i64 = 5_000_000;

fn id(i: usize) -> String {
    format!("inv. {i}")
}

/// Every object is one of a pair. Each room has a limit, and one deductible follows those.
fn policy() -> Policy {
    let objects = (0..OBJECTS).map(|i| InsuredObject {
        id: id(i),
        insured_value: Money::from_units(100_000 + 37 * i as i64),
        set: Some(format!("pair {}", i / 2)),
    });
    let rooms = (0..ROOMS).map(|room| Term {
        clause: format!("Room {room}"),
        kind: TermKind::Limit,
        amount: Money::from_units(ROOM_LIMIT),
        scope: Scope::Objects((room..OBJECTS).step_by(ROOMS).map(id).collect()),
    });
    let deductible = Term {
        clause: "Deductible".into(),
        kind: TermKind::Deductible,
        amount: Money::from_units(DEDUCTIBLE),
        scope: Scope::AllObjects,
    };

    Policy {
        terms: rooms.chain([deductible]).collect(),
        ..Policy::with_defaults(objects.collect(), "Insured value".into())
    }
}

fn findings() -> Findings {
    let depreciation: Percent = "33.33".parse().unwrap();
    let objects = (0..OBJECTS).map(|i| ObjectFinding {
        object: id(i),
        damage: match i % 3 {
            0 => Damage::Destroyed,
            _ => Damage::Restorable { cost: Money::from_units(90_000), depreciation },
        },
    });
    let sets =
        (0..OBJECTS / 2).map(|pair| SetFinding { set: format!("pair {pair}"), depreciation });
    Findings { objects: objects.collect(), sets: sets.collect() }
}

#[test]
fn a_whole_store_is_settled_to_the_cent() {
    let (policy, findings) = (policy(), findings());
    let start = std::time::Instant::now();
    let settlement = settle(&policy, &findings).unwrap();
    println!("settled in {:?}", start.elapsed());

    assert_eq!(settlement.paid.units(), ROOMS as i64 * ROOM_LIMIT - DEDUCTIBLE);
    assert_eq!(settlement.objects.len(), OBJECTS);
    for (line, object) in settlement.objects.iter().zip(&policy.objects) {
        let unpaid: i64 = line.reductions.iter().map(|reduction| reduction.amount.units()).sum();
        assert_eq!(line.paid.units() + unpaid, line.assessed.units());
        assert!(line.paid <= object.insured_value);
    }
}

#[test]
fn one_broken_pair_needs_no_findings_for_the_rest_of_the_store() {
    let policy = Policy { terms: vec![], ..policy() };
    let mut findings =
        Findings::with_defaults(vec![ObjectFinding { object: id(0), damage: Damage::Destroyed }]);
    let result = settle(&policy, &findings);
    let Err(stet::Error::Failed(problem)) = result else { panic!("it wasn't refused") };
    assert_eq!(problem, Problem::SetNotAssessed("pair 0".into()));

    findings.sets.push(SetFinding { set: "pair 0".into(), depreciation: "100".parse().unwrap() });
    assert_eq!(settle(&policy, &findings).unwrap().paid.units(), 100_000 + 100_037);
}

#[test]
fn twelve_events_in_the_whole_store_use_up_a_yearly_limit_to_the_cent() {
    const EVENT: i64 = ROOMS as i64 * ROOM_LIMIT - DEDUCTIBLE;
    let mut policy = policy();
    policy.terms.push(Term {
        clause: "Year".into(),
        kind: TermKind::YearlyLimit,
        amount: Money::from_units(11 * EVENT + 1),
        scope: Scope::AllObjects,
    });

    // Every object is damaged in every event, and some are lost in the last.
    let damage =
        Damage::Restorable { cost: Money::from_units(30_000), depreciation: "2".parse().unwrap() };
    let finding = |i| ObjectFinding { object: id(i), damage: damage.clone() };
    let damp = Findings::with_defaults((0..OBJECTS).map(finding).collect());
    let mut events: Vec<_> =
        (1..12).map(|n| Event { name: format!("damp {n}"), findings: damp.clone() }).collect();
    events.push(Event { name: "flood".into(), findings: findings() });

    let start = std::time::Instant::now();
    let year = settle_year(&policy, &events).unwrap();
    println!("settled a year in {:?}", start.elapsed());

    let payments: Vec<_> = year.iter().map(|event| event.settlement.paid.units()).collect();
    assert_eq!(payments, [&[EVENT; 11][..], &[1]].concat());

    let standing = &year[11].standing;
    assert_eq!(standing.limits_left.last(), Some(&Some(Money::from_units(0))));
    for (i, object) in policy.objects.iter().enumerate() {
        let lines = || year.iter().map(|event| &event.settlement.objects[i]);
        let paid: i64 = lines().map(|line| line.paid.units()).sum();
        let lost: i64 =
            lines().map(|line| line.loss.lost_value.units() + line.loss.set_loss.units()).sum();
        assert_eq!(standing.paid_so_far[i].units(), paid);
        assert_eq!(standing.remaining_values[i].units(), object.insured_value.units() - lost);
        assert_eq!(standing.cover_left[i].units(), object.insured_value.units() - paid.max(lost));
        assert!(paid.max(lost) <= object.insured_value.units());
    }
}

#[test]
fn a_whole_store_is_rounded_within_the_limit_of_every_room() {
    let (mut policy, findings) = (policy(), findings());
    policy.terms.retain(|term| term.kind == TermKind::Limit);
    let without = settle(&policy, &findings).unwrap();
    policy.rounding_clause = Some("Rounding".into());
    let settlement = settle(&policy, &findings).unwrap();

    assert_eq!(settlement.steps, without.steps);
    let mut rooms = [0; ROOMS];
    for (i, (line, unrounded)) in settlement.objects.iter().zip(&without.objects).enumerate() {
        let change = line.paid.units() - unrounded.paid.units();
        assert!(line.paid.units() % 5 == 0 && (-4..=2).contains(&change), "{line:?}");
        assert_eq!(line.rounding.as_ref().map_or(0, |rounding| rounding.change.units()), change);
        rooms[i % ROOMS] += line.paid.units();
    }

    assert!(rooms.iter().all(|&paid| paid <= ROOM_LIMIT), "{rooms:?}");
    assert!(rooms.contains(&ROOM_LIMIT), "{rooms:?}");
    assert_eq!(settlement.paid.units(), rooms.iter().sum());
}
