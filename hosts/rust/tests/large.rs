//! Settles a flooded museum store, and checks the totals from the caller's side.
mod common;

use common::*;
use stet_artclaim::*;

const OBJECTS: usize = 100_000;
const ROOMS: usize = 50;
const ROOM_LIMIT: i64 = 100_000_000;
const DEDUCTIBLE: i64 = 5_000_000;

/// Every object is one of a pair. Each room has a limit, and one deductible follows those.
fn store() -> Policy {
    let objects = (0..OBJECTS).map(|i| {
        member(&inventory_id(i), cents(100_000 + 37 * i as i64), &format!("pair {}", i / 2))
    });
    let rooms = (0..ROOMS).map(|room| {
        let scope = Scope::Objects((room..OBJECTS).step_by(ROOMS).map(inventory_id).collect());
        term(&format!("Room {room}"), TermKind::Limit, cents(ROOM_LIMIT), scope)
    });
    let deductible = term("Deductible", TermKind::Deductible, cents(DEDUCTIBLE), Scope::AllObjects);
    Policy { terms: rooms.chain([deductible]).collect(), ..policy_for(objects) }
}

/// Destroys every third object, and damages the others.
fn flood() -> Findings {
    let objects = (0..OBJECTS).map(|i| match i % 3 {
        0 => destroyed(&inventory_id(i)),
        _ => restorable(&inventory_id(i), 900, "33.33"),
    });
    let sets = (0..OBJECTS / 2).map(|pair| if_broken(&format!("pair {pair}"), "33.33"));
    Findings { objects: objects.collect(), sets: sets.collect() }
}

#[test]
fn a_whole_store_is_settled_to_the_cent() {
    let (policy, findings) = (store(), flood());
    let start = std::time::Instant::now();
    let settlement = settle(&policy, &findings).unwrap();
    println!("settled in {:?}", start.elapsed());

    assert_eq!(settlement.paid.units(), ROOMS as i64 * ROOM_LIMIT - DEDUCTIBLE);
    assert_eq!(settlement.objects.len(), OBJECTS);
    for (line, object) in settlement.objects.iter().zip(&policy.objects) {
        let unpaid: i64 = line.reductions.iter().map(|reduction| reduction.amount.units()).sum();
        assert_eq!(line.paid.units() + unpaid, line.assessed.units());
        assert!(line.paid <= object.insured_value);
    }
}

#[test]
fn one_broken_pair_needs_no_findings_for_the_rest_of_the_store() {
    let policy = Policy { terms: vec![], ..store() };
    let mut findings = found([destroyed(&inventory_id(0))]);
    let result = settle(&policy, &findings);
    let Err(stet::Error::Failed(problem)) = result else { panic!("it wasn't refused") };
    assert_eq!(problem, Problem::SetNotAssessed("pair 0".into()));

    findings.sets.push(if_broken("pair 0", 100));
    assert_eq!(settle(&policy, &findings).unwrap().paid.units(), 100_000 + 100_037);
}

#[test]
fn twelve_events_in_the_whole_store_use_up_a_yearly_limit_to_the_cent() {
    const EVENT: i64 = ROOMS as i64 * ROOM_LIMIT - DEDUCTIBLE;
    let mut policy = store();
    policy.terms.push(term(
        "Year",
        TermKind::YearlyLimit,
        cents(11 * EVENT + 1),
        Scope::AllObjects,
    ));

    // Every object is damaged in every event, and some are lost in the last.
    let damp = found((0..OBJECTS).map(|i| restorable(&inventory_id(i), 300, 2)));
    let mut events: Vec<_> = (1..12).map(|n| event(&format!("damp {n}"), damp.clone())).collect();
    events.push(event("flood", flood()));

    let start = std::time::Instant::now();
    let year = settle_year(&policy, &events).unwrap();
    println!("settled a year in {:?}", start.elapsed());

    let payments: Vec<_> = year.iter().map(|settled| settled.settlement.paid.units()).collect();
    assert_eq!(payments, [&[EVENT; 11][..], &[1]].concat());

    let standing = &year[11].standing;
    assert_eq!(standing.limits_left.last(), Some(&Some(money(0))));
    for (i, object) in policy.objects.iter().enumerate() {
        let lines = || year.iter().map(|settled| &settled.settlement.objects[i]);
        let paid: i64 = lines().map(|line| line.paid.units()).sum();
        let lost: i64 =
            lines().map(|line| line.loss.lost_value.units() + line.loss.set_loss.units()).sum();
        assert_eq!(standing.paid_so_far[i].units(), paid);
        assert_eq!(standing.remaining_values[i].units(), object.insured_value.units() - lost);
        assert_eq!(standing.cover_left[i].units(), object.insured_value.units() - paid.max(lost));
        assert!(paid.max(lost) <= object.insured_value.units());
    }
}

#[test]
fn a_whole_store_is_rounded_within_the_limit_of_every_room() {
    let (mut policy, findings) = (store(), flood());
    policy.terms.retain(|term| term.kind == TermKind::Limit);
    let without = settle(&policy, &findings).unwrap();
    let settlement = settle(&with_rounding(policy), &findings).unwrap();

    assert_eq!(settlement.steps, without.steps);
    let mut rooms = [0; ROOMS];
    for (i, (line, unrounded)) in settlement.objects.iter().zip(&without.objects).enumerate() {
        let change = line.paid.units() - unrounded.paid.units();
        assert!(line.paid.units() % 5 == 0 && (-4..=2).contains(&change), "{line:?}");
        assert_eq!(line.rounding.as_ref().map_or(0, |rounding| rounding.change.units()), change);
        rooms[i % ROOMS] += line.paid.units();
    }

    assert!(rooms.iter().all(|&paid| paid <= ROOM_LIMIT), "{rooms:?}");
    assert!(rooms.contains(&ROOM_LIMIT), "{rooms:?}");
    assert_eq!(settlement.paid.units(), rooms.iter().sum());
}
