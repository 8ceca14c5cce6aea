//! Writes out a settlement for the policyholder.
use std::io::{self, Write};
use stet_artclaim::{Money, ObjectSettlement, Outcome, Settlement};

pub fn write(out: &mut impl Write, settlement: &Settlement) -> io::Result<()> {
    for line in settlement.objects.iter().filter(|line| line.assessed.units() > 0) {
        write_object(out, line)?;
        writeln!(out)?;
    }

    writeln!(out, "Whole event")?;
    row(out, "Assessed loss", settlement.assessed)?;
    for step in settlement.steps.iter().filter(|step| step.cut.units() > 0) {
        row(out, &format!("Less {}, on {}", step.clause, step.due), step.cut)?;
    }

    row(out, "Unpaid", settlement.unpaid)?;
    row(out, "Paid", settlement.paid)
}

fn write_object(out: &mut impl Write, line: &ObjectSettlement) -> io::Result<()> {
    writeln!(out, "{}: {}", line.object, describe(&line.loss.outcome))?;
    for (label, amount) in [
        ("Restoration", line.loss.restoration_cost),
        ("Lost value", line.loss.lost_value),
        ("Lost by breaking the set", line.loss.set_loss),
    ] {
        if amount.units() > 0 {
            row(out, label, amount)?;
        }
    }

    row(out, "Assessed loss", line.assessed)?;
    for reduction in &line.reductions {
        row(out, &format!("Less {}", reduction.clause), reduction.amount)?;
    }

    row(out, "Paid", line.paid)
}

fn describe(outcome: &Outcome) -> String {
    match outcome {
        Outcome::Undamaged => "undamaged".into(),
        Outcome::Restored => "restored".into(),
        Outcome::Destroyed => "total loss, destroyed".into(),
        Outcome::NotWorthRestoring { cost, lost_value, threshold } => {
            format!("total loss, since {cost} to restore and {lost_value} lost reach {threshold}")
        }
    }
}

/// The gap is written out, since a long label and a large amount leave no padding between them.
fn row(out: &mut impl Write, label: &str, amount: Money) -> io::Result<()> {
    writeln!(out, "  {label:<42}  {:>12}", amount.to_string())
}
