# artclaim

Calculates an art insurance settlement, as a library for a claims system written in Rust. Give
`settle` a policy and an assessor's findings for one event, and it returns the working for each
insured object. `settle_year` does the same for each event in a policy year. The library keeps no
state, reads no files and makes no payments.

## Using it

Build the crate, and run the demo, which prints the statements for a burst pipe and for a year:

    stet release --lib rust artclaim.stet -o dist/rust
    cargo run --manifest-path hosts/rust/Cargo.toml

In your own program, depend on `stet_artclaim = { path = "dist/rust" }`:

```rust
use stet_artclaim::*;

fn main() -> Result<(), Box<dyn std::error::Error>> {
    let insured_value: Money = "30000".parse()?;
    let vase = |id: &str| InsuredObject { id: id.into(), insured_value, set: Some("vases".into()) };
    let policy = Policy {
        objects: vec![vase("left"), vase("right")],
        insured_value_clause: "Art. 8".into(),
        terms: vec![Term {
            clause: "Art. 11".into(),
            kind: TermKind::Deductible,
            amount: "700".parse()?,
            scope: Scope::AllObjects,
        }],
        total_loss_at: "100".parse()?,
        rounding_clause: None,
    };
    let findings = Findings {
        objects: vec![ObjectFinding { object: "left".into(), damage: Damage::Destroyed }],
        sets: vec![SetFinding { set: "vases".into(), depreciation: "40".parse()? }],
    };

    for line in settle(&policy, &findings)?.objects {
        // left: 29500.00 of 30000.00, and then right: 11800.00 of 12000.00
        println!("{}: {} of {}", line.object, line.paid, line.assessed);
    }
    Ok(())
}
```

**Pass all of an event's damage in one call.** If more is found later, settle the whole event again
and pay the difference. A second call with only the new damage would take a second deductible. The
difference can be negative, for one object or for the whole event, since more damage can lower the
payment.

Input that contradicts itself, or a broken set that has survivors and no finding, comes back as
`Error::Failed(Problem)`. A number outside its range or a blank clause comes back as `Error::Call`.

### Names that look alike

Two names are *alike* if they differ only in case, in white space at either end, or in whether an
accented letter is one character or two. Both calls refuse a policy with two set names that are
alike but not identical, and `Problem::SetsAlike` gives both spellings. A year is refused if two of
its events' names are alike.

**No other misspelling is caught this way.** Accents count, so "Stühle" and "Stuhle" are two sets,
and "pipe" and "pipe 2" are two events that are both paid. A finding has to name its set exactly.
Ids are compared exactly, so 12a and 12A are two objects.

The calls return every name as it was entered, even one with a line break in it. The statements in
hosts/rust print a space for each control character and each line or paragraph separator. If you
print or log names or refusals yourself, do the same.

### Paying in steps of five centimes

Set `rounding_clause: Some("Art. 20".into())`, and both calls pay each object a multiple of 0.05.
Each object's line and the settlement then have a `rounding`, with the `clause` and the `change`,
which is above zero if it added and below zero if it took. It's `None` where it comes to nothing.
Rounding isn't among the `reductions` or the `steps`, but `paid` and `unpaid` include it.

### A year of several events

`settle` knows of no earlier event. If there was one, pass `settle_year` the policy as written and
**all of the year's events, in the order that they happened.** To go on with the vases:

```rust
let fire = ObjectFinding { object: "right".into(), damage: Damage::Destroyed };
let events = [
    Event { name: "pipe".into(), findings },
    Event { name: "fire".into(), findings: Findings::with_defaults(vec![fire]) },
];

for SettledEvent { name, settlement, standing } in settle_year(&policy, &events)? {
    // pipe: 41300.00, which leaves 18000.00, and then fire: 17300.00, which leaves 0.00
    println!("{name}: {}, which leaves {}", settlement.paid, standing.remaining_values[1]);
}
```

`standing` is how things stand after the event. Its `remaining_values`, `paid_so_far` and
`cover_left` are in the order of the policy's objects. Its `limits_left` is in the order of the
terms, and has `Some` for each yearly limit. If you correct an earlier event, the later ones may
change too.

**It's `cover_left` that says how far an object is still insured,** before any limit or deductible.
One that has been restored can keep its whole remaining value, and have no cover left.

If anything is refused, the whole year is. `Error::Failed(YearProblem)` is a `Problem` in the
policy, the name of the first event that repeats an earlier one's or is alike to it, or a `Problem`
with the name of the first event that has one.

## How a claim is settled

1. **Restoration or total loss.** An object is a total loss if it's destroyed, or if its restoration
   cost and depreciation together reach `total_loss_at` percent of its insured value. Its loss is
   then its insured value. Otherwise its loss is the cost plus the depreciation. If both of those
   are 0.00, it counts as restored, even where the threshold rounds to 0.00.
2. **Broken sets.** If a member of a set is a total loss, each survivor also loses the assessor's
   percentage of the value that it has left. The result is the *assessed loss*.
3. **Insured value.** Anything above the object's insured value is cut.
4. **The policy's terms,** in the order listed. Each is a deductible, a limit on a group of objects
   or a limit per object, and works on what the earlier ones left. Nest limits by giving one a part
   of another's objects. A deductible or a group's cut is shared in proportion to what is due.
   Only one deductible is taken: of those that have something to take, the one that leaves the
   lowest payment.
5. **Rounding,** if the policy has a clause for it. Each object's payment goes to the nearest
   multiple of 0.05, but **it goes down if going up would pass the object's assessed loss, its cap
   in step 3, or a limit.** So with no deductible or cut, a loss of 10.03 is paid 10.00, and three
   equal shares of a limit of 100 are paid 33.35, 33.30 and 33.35. The earlier steps are as they'd
   be without it.

**In a year,** an object's *remaining value* takes the place of its insured value in steps 1 and 2.
It's the insured value, less the value that earlier events took, whether or not that was paid. Step
3 cuts to the object's *cover left*, which is the lesser of that, and the insured value less what
was paid for it. An object with no value left is gone, and a finding for it is refused. A *yearly
limit* is a group limit of what the earlier events' payments left of it, and `settle` treats it as
unused. Other terms start afresh. What was paid is the rounded amount, and remaining values aren't
rounded.

**The order of the terms changes the payment.** Unless the policy's wording says otherwise, list
narrow limits before the wide ones that contain them, and deductibles last. The stated order always
stands, but a group limit's step has `has_order_warning` set if it cut something, and later limits
hold some, but not all, of the objects on which it left something due (rule 8 in NOTES.md). Another
order might then pay more, so check the order against the policy's wording. The statement says so.

NOTES.md has the smaller rules.

## How long it takes

A store of 100,000 damaged objects takes about 0.3 s, even with a limit and then a deductible for
each. A rounding clause adds about a quarter to that, but under 20 equal limits it can nearly double
the time. Comparing the names of 50,000 sets takes about 0.02 s.

**Each deductible that comes before a limit and has something to take adds one run of the limits
that follow it.** Other deductibles add no run, and make none longer. Among 100,000 objects, a run
takes 0.3 ms under one event limit if 1,000 of them are damaged, and 15 ms if all are. Under a limit
for each object, it takes 10 to 25 ms. So with a deductible for each object and then an event limit,
a claim takes 0.2 s if three are destroyed, and 7 s if 10,000 are. If all are, its 100,000 runs
would come to some 25 minutes. Every run takes some time for every object, so even a limit on no
object, after those deductibles, raises 0.2 s to 3.4 s.

A year takes about as long as its events would separately. Twelve events that each damage 100,000
objects take 1.2 s with no terms, and under 4 s with a yearly limit and a deductible for each
object. Every event has a line for each object and a step for each term, so that last year needs 1.5
GB.

## What's proved

For every settlement that `settle` returns:

- Each object's loss follows from the findings, as steps 1 and 2 say.
- An object that's found unharmed is never a total loss, and so breaks no set.
- If an object isn't worth restoring, the cost, lost value and threshold that are shown for it
  follow from the findings and the policy. The cost and the lost value together reach the threshold.
- No object is paid above its insured value, and that cap takes only the excess.
- Loss to a set is never counted twice. Only a survivor has one, and together with its own lost
  value that's never more than its insured value.
- Paid and unpaid amounts add up to the assessed loss, for each object and for the event. What's
  unpaid on an object is the sum of its reductions, plus what rounding took or less what it added.
- Each reduction names the clause on insured values, or the clause of a term that covers the object.
  They're listed in the order that they were made, and none is zero or repeats a term.
- No limit is exceeded, even after rounding. Each takes exactly the excess of what the earlier terms
  left, and a shared cut falls on each object to within a cent of its proportion.
- A step has a warning about the order of the limits if, and only if, rule 8 in NOTES.md says so.
- Exactly one deductible is taken, if any has something to take at its place among the terms. It
  takes its full amount, or all that's due for its objects if that's less.
- Of the deductibles with something to take, the one that's taken leaves the lowest payment before
  rounding. In a tie it's the one that takes the most, and then the one that's listed first.
- If a deductible above zero covers an object that is paid anything, some deductible makes a cut.
- Under a rounding clause, each object's payment is a multiple of 0.05, and is less than 0.05 from
  what the terms left for it. Without such a clause, each object is paid exactly what they left.
- Rounding takes the nearest multiple, with one exception. It goes down if going up would pass the
  object's assessed loss, its cap in step 3, or a limit, given what the other objects are paid.
- No object is paid more than its assessed loss, and the event is paid the sum of its objects.
- An object's `rounding` shows exactly how much its payment was changed, and the event's is the sum
  of those. Each names the policy's rounding clause, and is `None` only if it comes to nothing.

For every call of `settle`:

- A claim is refused if it has one of the contradictions listed in NOTES.md, or if a set that is
  broken and has a survivor has no finding. No other claim gets a `Problem`, so a set that the event
  didn't touch needs no finding.
- Nothing is settled in which two different sets have names that are alike.
- The `Problem` is one that the input really has, and names the right object or set, or both
  spellings.
- The call comes to an end, and the library's own arithmetic never overflows.

For every call of `settle_year`:

- Each event's settlement keeps all the rules above, with remaining values in place of insured
  values, the year's cap, and what's left of each yearly limit as its amount.
- An object that's gone has no loss, breaks no set and isn't a survivor.
- The figures after each event account exactly for it and all the earlier ones: each object's
  remaining value, what it has been paid so far, its cover left, and what's left of each yearly
  limit.
- An object's cover left is exactly the cap that the next event puts on it.
- Over the whole year, no object is paid above its insured value or loses more value than it had,
  and no yearly limit is exceeded.
- The first event's settlement is the one that `settle` returns for it. If two years that are both
  settled begin with the same events, those are settled the same in both.
- A year is refused if the policy contradicts itself, two events have names that are the same or
  alike, or an event's findings would be refused as above or name an object that's gone. No other
  year gets a `YearProblem`.
- The `YearProblem` is one that the input really has. A problem in the policy names no event, a
  repeated name is the first to repeat an earlier one, and a problem in the findings names the first
  event that has one.
- The call comes to an end, and the library's own arithmetic never overflows.

## Where the proofs stop

- That a call holds a whole event, or a whole year in its true order, and that each event is paid
  once, is up to the caller.
- A deductible is proved to make its cut, but not to lower the final payment. Later limits can
  absorb the cut, or even leave more to be paid than with no deductible.
- Rounding is bounded for each object, so for the event it can come to 0.04 less or 0.02 more for
  every object with a loss. Among thousands of objects, it can give back a whole deductible.
- Where limits overlap without nesting, another choice of which payments to round up might pay more.
- The proofs don't compare one set of findings with another. More damage can lower the payment.
- They don't compare one order of the limits with another. A warning doesn't show that another order
  pays more, and the lack of one doesn't show that none does.
- They don't say which `Problem` is given if the policy or an event has several.
- They rely on what Stet's standard library claims, and end at the value that a call returns.

## What's checked on every call

That each number is in its range, and that no clause is blank.

## What's only tested

- Which object gets a spare cent. The shares are proved to be those of Stet's standard routine, and
  random claims compare them with a plain model.
- Which names are alike. The proofs take them to be those to which Stet's `unicode.name_key` gives
  the same key, and random spellings compare that with the rule.
- That sharing out a cut or comparing names never panics. The proved rules about answers and
  refusals are for calls that don't panic, and a panic would come back as `Error::Call`.
- Which payments are rounded up if a limit has room for only some of them.
- That the same claim has the same losses, reductions and steps with and without a rounding clause.
  Both are proved to keep the same rules for those, but only tests compare the two calls.
- The wording of each `Problem` and `YearProblem`, that a repeated name is reported before a problem
  in the findings, and that sets which are alike are reported before a set with only one member.
- That a policy made by `Policy::with_defaults` has a `total_loss_at` of 100 and no rounding clause.
- The time that a call takes.
- The Rust caller in hosts/rust, with the statements that it prints, and the passing of values to
  and from it. That includes the rule that no name can add a line to a statement. `sh test/hosts.sh`
  runs its tests.
