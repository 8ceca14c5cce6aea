//! Settles the claim for one burst pipe, and then a year of two events, and prints the working.
mod statement;

use std::error::Error;
use stet_artclaim::{
    settle, settle_year, Damage, Event, Findings, InsuredObject, ObjectFinding, Policy, Scope,
    SetFinding, Term, TermKind,
};

type Result<T> = std::result::Result<T, Box<dyn Error>>;

fn policy() -> Result<Policy> {
    let object = |id: &str, value: &str, set: Option<&str>| -> Result<InsuredObject> {
        Ok(InsuredObject { id: id.into(), insured_value: value.parse()?, set: set.map(Into::into) })
    };

    let term = |clause: &str, kind, amount: &str, scope| -> Result<Term> {
        Ok(Term { clause: clause.into(), kind, amount: amount.parse()?, scope })
    };
    let only = |ids: &[&str]| Scope::Objects(ids.iter().map(|&id| id.into()).collect());

    Ok(Policy {
        objects: vec![
            object("drawing", "40000", None)?,
            object("painting", "250000", None)?,
            object("left vase", "30000", Some("vases"))?,
            object("right vase", "30000", Some("vases"))?,
        ],
        insured_value_clause: "Art. 8 Insured value".into(),
        terms: vec![
            term("Art. 9 Works on paper", TermKind::LimitPerObject, "25000", only(&["drawing"]))?,
            term("Art. 10 Ceramics", TermKind::Limit, "35000", only(&["left vase", "right vase"]))?,
            term("Art. 11 Deductible", TermKind::Deductible, "1950", Scope::AllObjects)?,
            term("Art. 12 Water damage", TermKind::Limit, "90000", Scope::AllObjects)?,
        ],
        total_loss_at: "100".parse()?,
        rounding_clause: None,
    })
}

fn findings() -> Result<Findings> {
    let restorable = |cost: &str, depreciation: &str| -> Result<Damage> {
        Ok(Damage::Restorable { cost: cost.parse()?, depreciation: depreciation.parse()? })
    };

    Ok(Findings {
        objects: vec![
            ObjectFinding { object: "drawing".into(), damage: restorable("18000", "60")? },
            ObjectFinding { object: "painting".into(), damage: restorable("12500", "10")? },
            ObjectFinding { object: "left vase".into(), damage: Damage::Destroyed },
        ],
        sets: vec![SetFinding { set: "vases".into(), depreciation: "40".parse()? }],
    })
}

fn policy_with_yearly_limit() -> Result<Policy> {
    let mut policy = policy()?;
    policy.terms.push(Term {
        clause: "Art. 13 Yearly limit".into(),
        kind: TermKind::YearlyLimit,
        amount: "60000".parse()?,
        scope: Scope::AllObjects,
    });

    Ok(policy)
}

fn events() -> Result<Vec<Event>> {
    let pipe = Findings {
        objects: vec![ObjectFinding { object: "left vase".into(), damage: Damage::Destroyed }],
        sets: vec![SetFinding { set: "vases".into(), depreciation: "40".parse()? }],
    };

    let soot = Damage::Restorable { cost: "12000".parse()?, depreciation: "0".parse()? };
    let fire = Findings::with_defaults(vec![
        ObjectFinding { object: "painting".into(), damage: soot },
        ObjectFinding { object: "right vase".into(), damage: Damage::Destroyed },
    ]);

    Ok(vec![
        Event { name: "Pipe in March".into(), findings: pipe },
        Event { name: "Fire in October".into(), findings: fire },
    ])
}

fn main() -> Result<()> {
    let settlement = settle(&policy()?, &findings()?)?;
    statement::write(&mut std::io::stdout(), &settlement)?;

    println!("\n== A policy year ==\n");
    let policy = policy_with_yearly_limit()?;
    let year = settle_year(&policy, &events()?)?;
    statement::write_year(&mut std::io::stdout(), &policy, &year)?;
    Ok(())
}
