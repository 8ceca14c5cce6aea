//! Prints a settlement for the policyholder.
use stet_artclaim::{Money, ObjectSettlement, Outcome, Settlement};

pub fn print(settlement: &Settlement) {
    for line in settlement.objects.iter().filter(|line| line.assessed.units() > 0) {
        print_object(line);
        println!();
    }

    println!("Whole event");
    row("Assessed loss", settlement.assessed);
    for step in settlement.steps.iter().filter(|step| step.cut.units() > 0) {
        row(&format!("Less {}, on {}", step.clause, step.due), step.cut);
    }

    row("Unpaid", settlement.unpaid);
    row("Paid", settlement.paid);
}

fn print_object(line: &ObjectSettlement) {
    println!("{}: {}", line.object, describe(&line.loss.outcome));
    for (label, amount) in [
        ("Restoration", line.loss.restoration_cost),
        ("Lost value", line.loss.lost_value),
        ("Lost by breaking the set", line.loss.set_loss),
    ] {
        if amount.units() > 0 {
            row(label, amount);
        }
    }

    row("Assessed loss", line.assessed);
    for reduction in &line.reductions {
        row(&format!("Less {}", reduction.clause), reduction.amount);
    }

    row("Paid", line.paid);
}

fn describe(outcome: &Outcome) -> String {
    match outcome {
        Outcome::Undamaged => "undamaged".into(),
        Outcome::Restored => "restored".into(),
        Outcome::Destroyed => "total loss, destroyed".into(),
        Outcome::NotWorthRestoring { cost, lost_value, threshold } => {
            format!("total loss, since {cost} to restore and {lost_value} lost reach {threshold}")
        }
    }
}

fn row(label: &str, amount: Money) {
    println!("  {label:<44}{:>12}", amount.to_string());
}
