//! Writes out a settlement, or a year of them, for the policyholder.
use std::collections::HashMap;
use std::io::{self, Write};
use stet_artclaim::{
    Money, ObjectSettlement, Outcome, Policy, Rounding, Scope, SettledEvent, Settlement, Term,
    TermKind,
};

pub fn write(out: &mut impl Write, settlement: &Settlement) -> io::Result<()> {
    for line in settlement.objects.iter().filter(|line| line.assessed.units() > 0) {
        write_object(out, line)?;
        writeln!(out)?;
    }

    writeln!(out, "Whole event")?;
    row(out, "Assessed loss", settlement.assessed)?;
    if let Some((clause, cut)) = cut_at_insured_values(settlement) {
        row(out, &format!("Less {clause}"), cut)?;
    }

    for step in settlement.steps.iter().filter(|step| step.cut.units() > 0) {
        row(out, &format!("Less {}, on {}", step.clause, step.due), step.cut)?;
    }

    write_rounding(out, &settlement.rounding)?;
    row(out, "Unpaid", settlement.unpaid)?;
    row(out, "Paid", settlement.paid)?;

    for step in settlement.steps.iter().filter(|step| step.has_order_warning) {
        writeln!(out)?;
        write_line(out, &format!("Warning about {}", step.clause))?;
        writeln!(out, "  Another order of the limits might pay more.")?;
        writeln!(out, "  The order should be checked against the policy's wording.")?;
    }

    Ok(())
}

/// The policy has to be the one under which the year was settled.
pub fn write_year(out: &mut impl Write, policy: &Policy, year: &[SettledEvent]) -> io::Result<()> {
    let limits = yearly_limit_labels(policy);
    for (i, event) in year.iter().enumerate() {
        if i > 0 {
            writeln!(out)?;
        }

        write_line(out, &format!("Event: {}", event.name))?;
        writeln!(out)?;
        write(out, &event.settlement)?;
        write_standing(out, event, &limits)?;
    }

    Ok(())
}

/// Returns a label for each yearly limit, in order, that tells it from the others.
fn yearly_limit_labels(policy: &Policy) -> Vec<String> {
    let limits = (1..).zip(&policy.terms).filter(|(_, term)| term.kind == TermKind::YearlyLimit);
    let mut uses = HashMap::new();
    for (_, term) in limits.clone() {
        *uses.entry(&term.clause).or_insert(0) += 1;
    }

    let positions = policy.objects.iter().map(|object| &object.id).zip(0..).collect();
    let labels = limits.map(|(place, Term { clause, scope, .. })| match uses[clause] {
        1 => format!("Left of {clause}"),
        _ => format!("Left of {clause} (term {place}: {})", describe_scope(scope, &positions)),
    });
    labels.collect()
}

/// `positions` gives each object's place in the policy.
fn describe_scope(scope: &Scope, positions: &HashMap<&String, usize>) -> String {
    let Scope::Objects(ids) = scope else { return "all objects".into() };
    match ids.iter().min_by_key(|id| positions[id]) {
        None => "no objects".into(),
        Some(only) if ids.len() == 1 => only.clone(),
        Some(first) => format!("{first} and {} more", ids.len() - 1),
    }
}

fn write_standing(out: &mut impl Write, event: &SettledEvent, limits: &[String]) -> io::Result<()> {
    let SettledEvent { settlement, standing, .. } = event;
    let mut rows = Vec::new();
    for (i, line) in settlement.objects.iter().enumerate() {
        if line.assessed.units() > 0 {
            let id = &line.object;
            rows.push((format!("Remaining value of {id}"), standing.remaining_values[i]));
            rows.push((format!("Paid so far for {id}"), standing.paid_so_far[i]));
            rows.push((format!("Cover left for {id}, before limits"), standing.cover_left[i]));
        }
    }

    for (label, left) in limits.iter().zip(standing.limits_left.iter().flatten()) {
        rows.push((label.clone(), *left));
    }

    if !rows.is_empty() {
        writeln!(out, "\nAfter this event")?;
    }

    rows.into_iter().try_for_each(|(label, amount)| row(out, &label, amount))
}

/// Returns the clause on insured values and all that it took, which is in none of the steps.
fn cut_at_insured_values(settlement: &Settlement) -> Option<(&str, Money)> {
    let reductions = settlement.objects.iter().flat_map(|line| &line.reductions);
    let caps: Vec<_> = reductions.filter(|reduction| reduction.term.is_none()).collect();
    let cents = caps.iter().map(|cap| cap.amount.units()).sum();
    Some((&caps.first()?.clause, Money::from_units(cents)))
}

fn write_object(out: &mut impl Write, line: &ObjectSettlement) -> io::Result<()> {
    write_line(out, &format!("{}: {}", line.object, describe(&line.loss.outcome)))?;
    for (label, amount) in [
        ("Restoration", line.loss.restoration_cost),
        ("Lost value", line.loss.lost_value),
        ("Lost by breaking the set", line.loss.set_loss),
    ] {
        if amount.units() > 0 {
            row(out, label, amount)?;
        }
    }

    row(out, "Assessed loss", line.assessed)?;
    for reduction in &line.reductions {
        row(out, &format!("Less {}", reduction.clause), reduction.amount)?;
    }

    write_rounding(out, &line.rounding)?;
    row(out, "Paid", line.paid)
}

fn write_rounding(out: &mut impl Write, rounding: &Option<Rounding>) -> io::Result<()> {
    let Some(Rounding { clause, change }) = rounding else { return Ok(()) };
    let word = if change.units() > 0 { "Plus" } else { "Less" };
    row(out, &format!("{word} {clause}"), Money::from_units(change.units().abs()))
}

fn describe(outcome: &Outcome) -> String {
    match outcome {
        Outcome::Undamaged => "undamaged".into(),
        Outcome::Restored => "restored".into(),
        Outcome::Destroyed => "total loss, destroyed".into(),
        Outcome::NotWorthRestoring { cost, lost_value, threshold } => {
            format!("total loss, since {cost} to restore and {lost_value} lost reach {threshold}")
        }
    }
}

/// The gap is written out, since a long label and a large amount leave no padding between them.
fn row(out: &mut impl Write, label: &str, amount: Money) -> io::Result<()> {
    write_line(out, &format!("  {label:<42}  {:>12}", amount.to_string()))
}

/// Every line that has an id, a clause or an event's name goes through here, so that no name can
/// start a line of its own or move the cursor.
fn write_line(out: &mut impl Write, text: &str) -> io::Result<()> {
    let is_unsafe = |c: char| c.is_control() || matches!(c, '\u{2028}' | '\u{2029}');
    writeln!(out, "{}", text.replace(is_unsafe, " "))
}
