//! Writes statements as the demo does, and reads amounts back off them.
#[path = "../../src/statement.rs"]
pub mod statement;

use super::money;
use stet_artclaim::*;

pub fn written(policy: &Policy, findings: &Findings) -> String {
    let mut text = Vec::new();
    statement::write(&mut text, &settle(policy, findings).unwrap()).unwrap();
    String::from_utf8(text).unwrap()
}

pub fn written_year(policy: &Policy, events: &[Event]) -> String {
    let mut text = Vec::new();
    statement::write_year(&mut text, policy, &settle_year(policy, events).unwrap()).unwrap();
    String::from_utf8(text).unwrap()
}

/// Adds up the cents in the rows whose labels start with those words.
pub fn total(section: &str, words: &str) -> i64 {
    let rows = section.lines().filter(|line| line.trim_start().starts_with(words));
    rows.map(|row| money(row.rsplit(' ').next().unwrap()).units()).sum()
}
