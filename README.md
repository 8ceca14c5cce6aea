# artclaim

This library works out what an art insurer pays for a claim. A claims system written in Rust gives
`settle` a policy and an assessor's findings for one event, such as a burst pipe. It gets back each
object's loss, every reduction with its clause, and the payment. `settle_year` does the same for
each event in a policy year. The library keeps no state, reads no files and makes no payments.

## How a claim is settled

1. **Each object is restored or is a total loss.** It's a total loss if it's destroyed, or if its
   restoration cost and depreciation together are above zero and reach `total_loss_at` percent of
   its insured value. It then loses that whole value. Otherwise it loses the cost and depreciation.
2. **A broken set loses value.** If a member of a set is a total loss, each survivor also loses the
   assessor's percentage of the value that it has left. The result is the *assessed loss*.
3. **The loss is capped** at the object's insured value.
4. **The policy's terms apply in the order listed,** each to what the earlier ones left. A term is a
   deductible, a limit on a group of objects or a limit per object. You nest limits by giving one a
   part of another's objects. A deductible or a group's cut is shared in proportion to what is due.
   Only one deductible is taken: of those with something to take, the one that leaves the lowest
   payment. In a tie it's the one that takes the most, and then the one that's listed first.
5. **Each payment is rounded** to the nearest 0.05, if the policy has a `rounding_clause`. But it
   goes down if going up would pass the assessed loss, the cap or a limit, so a loss of 10.03 that
   nothing cuts is paid 10.00. Rounding changes none of the earlier steps.

## Settling a claim

These commands build the crate, and run a demo that prints the statements for an event and a year:

```sh
stet release --lib rust artclaim.stet -o dist/rust
cargo run --manifest-path hosts/rust/Cargo.toml
```

Your own program depends on `stet_artclaim = { path = "dist/rust" }`. In this one, half of a pair of
vases is destroyed, the other half loses 40% of its value, and the two share a deductible of 700.

```rust
use stet_artclaim::*;

fn main() -> Result<(), Box<dyn std::error::Error>> {
    let insured_value: Money = "30000".parse()?;
    let vase = |id: &str| InsuredObject { id: id.into(), insured_value, set: Some("vases".into()) };
    let policy = Policy {
        objects: vec![vase("left"), vase("right")],
        insured_value_clause: "Art. 8".into(),
        terms: vec![Term {
            clause: "Art. 11".into(),
            kind: TermKind::Deductible,
            amount: "700".parse()?,
            scope: Scope::AllObjects,
        }],
        total_loss_at: "100".parse()?,
        rounding_clause: None,
    };
    let findings = Findings {
        objects: vec![ObjectFinding { object: "left".into(), damage: Damage::Destroyed }],
        sets: vec![SetFinding { set: "vases".into(), depreciation: "40".parse()? }],
    };

    let settlement = settle(&policy, &findings)?;
    let [left, right] = &settlement.objects[..] else { unreachable!() };
    assert_eq!((left.assessed, left.paid), ("30000".parse()?, "29500".parse()?));
    assert_eq!((right.assessed, right.paid), ("12000".parse()?, "11800".parse()?));
    println!("Pay {}", settlement.paid); // This prints "Pay 41300.00".
    Ok(())
}
```

Each object's line lists its `reductions`, and the settlement has one of its `steps` for each term.
Rounding is in neither list. It's shown as `rounding`, and `paid` and `unpaid` include it.

Input that contradicts itself, or a broken set that has survivors and no finding, comes back as
`Error::Failed(Problem)`. A number outside its range or a blank clause comes back as `Error::Call`.

## Before you pay

- **Pass all of an event's damage in one call.** If more is found later, settle the whole event
  again and pay the difference, since a second call would take a second deductible. The difference
  can be negative, for one object or for the event, because more damage can lower the payment.
- **The order of the terms changes the payment.** Unless the policy's wording says otherwise, list
  narrow limits before the wide ones that contain them, and deductibles last. The stated order
  always stands. A group limit's step has `has_order_warning` if it cut something, and later limits
  hold down some, but not all, of the objects on which it left something due. A group limit that
  cuts anything holds down all of its objects, and a limit per object those that it cuts. Another
  order might then pay more, so check the order against the policy's wording.
- **Few misspellings are caught.** Two names are *alike* if they differ only in case, in white space
  at either end, or in whether an accented letter is one character or two. Two different sets, or
  two events, with names that are alike are refused. But "Stühle" and "Stuhle" are two sets, and
  "pipe" and "pipe 2" are both paid. Ids, and the set that a finding names, are compared exactly.
- **Names come back as they were entered,** even with a line break in them. The statements in
  hosts/rust print a space for each control character and each line or paragraph separator. If you
  print or log names or refusals yourself, do the same.

## A year of several events

`settle` knows of no earlier event. If there was one, call `settle_year(&policy, &events)` with the
policy as written and **all of the year's events, in the order that they happened.** An `Event` is a
`name` and its `findings`. If anything is refused, the whole year is, with a `YearProblem`. If you
correct an earlier event, the later ones may change too.

You get back each event's `settlement`, and the `standing` after it, from which the next one starts:

- An object's entry in `remaining_values` takes the place of its insured value in steps 1 and 2.
  It's the insured value, less the value that events took, whether or not that was paid. A
  restoration cost doesn't lower it. An object with no value left is gone, and can have no finding.
- Its entry in `cover_left` is the cap in step 3. That's the lesser of its remaining value, and its
  insured value less its entry in `paid_so_far`. **It's the cover left that says how far an object
  is still insured.** One that has been restored can keep its whole value, and have no cover left.
- A *yearly limit* acts as a group limit of its entry in `limits_left`, which is its amount less
  what was paid for its objects. `settle` treats it as unused. All other terms start afresh, so each
  event bears its own deductible.

These lists are in the order of the policy's objects or terms. What was paid is the rounded amount,
and remaining values aren't rounded. hosts/rust/src/main.rs has a worked year.

## How long it takes

A store of 100,000 damaged objects takes about 0.3 s, even with a limit and then a deductible for
each. A rounding clause adds about a quarter to that, but under 20 equal limits it can nearly double
the time. A year takes about as long as its events would separately. Twelve events in that store
take 1.2 s with no terms, and 4 s and 1.5 GB with a yearly limit and a deductible for each object.

**Many deductibles are slow if any limit follows them.** Each that has something to take adds a run
of the later limits, and every run takes some time for every object. With a deductible for each of
100,000 destroyed objects, even a limit on no object raises 0.2 s to 3.4 s. Under an event limit,
it takes 0.2 s if three are destroyed and 7 s if 10,000 are, and would take some 25 minutes for all.

## What's proved

The compiler proves these for every input, for `settle` and, with the year's values and caps, for
each event in `settle_year`. The first four are the rules in SPEC.md.

1. No object is paid above its insured value.
2. Loss to a set is never counted twice. Only a survivor has one, and together with its own lost
   value that's never more than the value that it had.
3. The deductible is taken once per event. If any has something to take, exactly one is taken, and
   it takes its full amount, or all that's due for its objects if that's less.
4. Paid and unpaid amounts add up to the assessed loss, for each object and for the event, which is
   paid the sum of its objects. Each reduction names the clause on insured values, or that of a term
   which covers the object.

**Losses.** Each follows from the findings as steps 1 and 2 say, and so do the figures that are
shown for an object that isn't worth restoring. An object that's found unharmed is never a total
loss.

**Terms.** The cap and each limit take exactly the excess, and no limit is exceeded, even after
rounding. A shared cut falls on each object to within a cent of its proportion. The deductible is
the one that step 4 names, going by payments before rounding, and one is always taken if one above
zero covers an object that's paid. Reductions are listed in order, and none is zero or repeats a
term. A step has a warning about the order just when "Before you pay" says so.

**Rounding.** It follows step 5, given what the other objects are paid, and moves each payment by
less than 0.05. Without a rounding clause, nothing is rounded. Each `rounding` names the clause and
gives the exact change, or is `None` if that comes to nothing. What's unpaid is the sum of the
reductions, plus what rounding took or less what it added.

**A year.** Each `standing` accounts exactly for the events so far, and an object's cover left is
exactly its cap in the next one. Over the whole year, no object is paid above its insured value or
loses more value than it had, and no yearly limit is exceeded. An object that's gone has no loss,
breaks no set and isn't a survivor. The first event is settled just as `settle` would do it, and two
settled years that begin with the same events settle those the same.

**Refusals.** A `Problem` or a `YearProblem` is given just when the input contradicts itself, has
insured values too large to add up, has different sets or events whose names are alike, lacks a
finding for a broken set with a survivor, or has a finding for an object that's gone. It's always
one that the input really has. Where it names an event, that's the first to repeat a name, or the
first whose findings are at fault. Every call comes to an end, and the library's own arithmetic
never overflows.

## Where the proofs stop

- It's up to you that a call holds a whole event or year, and that each event is paid once.
- A deductible makes its cut, but later limits can absorb it, or even leave more to be paid.
- Rounding is bounded for each object, so for the event it can come to 0.04 less or 0.02 more for
  every object with a loss. Among thousands of objects, it can give back a whole deductible. Where
  limits overlap without nesting, another choice of which payments to round up might pay more.
- The proofs don't compare one order of the limits with another. A warning doesn't show that another
  order pays more, and the lack of one doesn't show that none does.
- They rely on what Stet's standard library claims, and are about calls that don't panic. A panic
  would come back as `Error::Call`.
- That each number is in its range, and that no clause is blank, is checked on every call.

## What's only tested

Random claims and years are compared with a slow, plain model. Tests alone cover:

- which object gets a spare cent, and which are rounded up if a limit has room for only some;
- that a claim has the same losses, reductions and steps with and without a rounding clause;
- that Stet's `unicode.name_key`, by which the proofs go, finds just the names that are alike;
- that sharing out a cut or comparing names never panics;
- which refusal is given if there are several, and the wording of each;
- that `Policy::with_defaults` gives a `total_loss_at` of 100 and no rounding clause;
- the time that a call takes;
- the Rust caller, the values that pass to and from it, the example above, and the statements,
  including that no name can add a line to one.

`stet prove --thorough` checks the proofs, and `stet test --thorough --scripts` runs all the tests.
The claims start in artclaim.stet. NOTES.md has the smaller rules, and lists the contradictions.
