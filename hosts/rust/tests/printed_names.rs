//! Checks that no name can add a line to a statement.
mod common;

use common::{written::*, *};
use stet_artclaim::*;

/// Returns both statements for a claim that has every kind of row, with this in every name.
fn statements_with(infix: &str) -> String {
    let name = |start: &str| format!("{start}<{infix}>");
    let [left, right] = ["left", "right"].map(name);
    let set = name("vases");
    let policy = Policy {
        terms: vec![
            term(&name("wide"), TermKind::Limit, 1500, Scope::AllObjects),
            term(&name("shared"), TermKind::YearlyLimit, "100.02", only(&[&left])),
            term(&name("shared"), TermKind::YearlyLimit, 5000, only(&[&left, &right])),
            term(&name("alone"), TermKind::YearlyLimit, 5000, Scope::AllObjects),
        ],
        rounding_clause: Some(name("coins")),
        insured_value_clause: name("value"),
        ..policy_for([member(&left, 1000, &set), member(&right, 1000, &set)])
    };

    let findings = Findings {
        objects: vec![destroyed(&left), restorable(&right, 650, 10)],
        sets: vec![if_broken(&set, 50)],
    };
    written(&policy, &findings) + &written_year(&policy, &[event(&name("pipe"), findings)])
}

#[test]
fn a_line_break_in_a_name_is_printed_as_a_space_and_returned_as_it_is() {
    let (id, name) = ("vase\nPaid 99999.00", "pipe\r\nMarch");
    let policy = policy_for([insured(id, 100)]);
    let events = [event(name, found([destroyed(id)]))];

    let text = written(&policy, &events[0].findings);
    assert_eq!(text.lines().next(), Some("vase Paid 99999.00: total loss, destroyed"));
    assert_eq!(written_year(&policy, &events).lines().next(), Some("Event: pipe  March"));
    assert_eq!(settle(&policy, &events[0].findings).unwrap().objects[0].object, id);
    assert_eq!(settle_year(&policy, &events).unwrap()[0].name, name);
}

#[test]
fn no_character_in_any_name_can_add_a_line() {
    let plain = statements_with("_");
    for words in [
        "Event: pipe<_>",
        "left<_>: total loss",
        "Less value<_>",
        "Less wide<_>, on",
        "Less coins<_>",
        "Warning about wide<_>",
        "Cover left for right<_>",
        "Left of shared<_> (term 3: left<_> and 1 more)",
        "Left of alone<_>",
    ] {
        assert!(plain.contains(words), "{words} isn't in\n{plain}");
    }

    for c in ('\0'..='\u{ff}').chain('\u{2000}'..='\u{206f}').chain(['\u{308}', '\u{1f3fa}']) {
        let is_blanked =
            matches!(c, '\0'..='\u{1f}' | '\u{7f}'..='\u{9f}' | '\u{2028}' | '\u{2029}');
        let shown = if is_blanked { ' ' } else { c }.to_string();
        assert!(statements_with(&c.to_string()) == plain.replace('_', &shown), "with {c:?}");
    }
}
