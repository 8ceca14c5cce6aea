# Reviews

## 2027-01-07, of commit 718c11e

**No bug found.** Everything was tried from Rust, through the released crate.

### What was tried
- 1.2 million random years against a separate model, with ties, values from 0.01 to the largest
  allowed, overlapping and empty scopes, broken sets, objects that are gone, and rounding. Every
  field agreed, each refusal named the right event, and `settle` agreed with each first event.
- The statements of those 2.2 million events, read back. Every section added up.
- The largest total and a cent more, blank clauses made of Unicode spaces, odd ids, and README.md's
  examples. Four threads made 3.6 million good and bad calls at once, and memory didn't grow.
- 100,000 objects with tied, sorted and random losses, long ids, one huge set and many terms, each
  with and without rounding, and a year of 100,000 events. Times were near those in README.md.
- 2.1 million random policies with two or three limits and no deductible. Where there was no
  warning, no other order of the limits paid more.

### For the owner to decide
README.md or NOTES.md allows each of these, but each could cost someone money or time.

1. **A loss that no term cuts is always rounded down.** With a rounding clause and no term, a loss
   of 10.03 is paid 10.00, though the ticket says "10.03 becomes 10.05". So for such objects
   rounding only ever favours the insurer: 100,000 losses of 100.04 are paid 4,000 less than was
   lost. Paying 10.05 would leave -0.02 unpaid. This is the open question in NOTES.md.
2. **Rounding can undo a term that's shared among very many objects.** 35,000 objects each cost 100
   to restore, under a deductible of 700. It cuts 0.02 from each, rounding gives all 700 back, and
   the whole 3,500,000 is paid. The other way round, 100,000 such objects under a limit of 2,000 are
   left 0.02 each, and nothing is paid. Both follow from rounding each object, as the ticket asks.
3. **A deductible for each object is slow if any limit follows it.** With the terms listed object by
   object, as a deductible and then a limit, 10,000 destroyed objects took 8 s and 20,000 took 36 s.
   At that rate 100,000 would take about 15 minutes. With the deductibles last they take 0.4 s.
4. **More damage can lower the payment.** The painting (100,000) is destroyed, under a limit of
   100,000 and then one of 10,000 on the drawing (400,000). If the drawing costs 10,000 to restore,
   100,000 is paid. If its loss is total, 30,000 is. A deductible of 5,000 on the drawing, listed
   first, then raises that to 30,202.02. The owner has accepted both effects before.
5. **Under limits that overlap, the order of the objects can change the rounded total.** A, B and C
   each cost 60. The terms are a deductible of 29.91, a limit of 100.06 on A and B, and one of
   100.06 on B and C. Listed as B, A, C they're paid 150.05, and as A, C, B they're paid 150.10.
6. **An event that's entered twice is paid twice if its names differ at all.** "pipe" and "Pipe",
   each with a restoration of 20,000 under a deductible of 700, are paid 19,300 each.
7. **A long year in a large store needs much memory, even if little is damaged.** Fifty events that
   each damage one of 100,000 objects peaked at about 2 GB.

## 2027-01-07, second review, of commit 8886016

**No bug found.** This looked where the first review didn't, again from Rust through the released
crate. The seven points above still stand, since the code hasn't changed.

### What was tried
- 150,000 random years of up to 31 objects and 11 terms, each changed in ways that shouldn't matter:
  findings shuffled, ids renamed, "all objects" written out, a term repeated, and an empty event, an
  idle term or an undamaged object added. No payment changed. Nor did a rounding clause change any
  loss, cut or warning in the first event.
- Who gets a spare cent and who is rounded up, against a separate model, in 6,000 claims of up to
  100,000 objects, with ties, patterned values and totals up to the largest. All agreed.
- 39,000 policies with four to six limits, no deductible and no warning, each in 60 random orders.
  No order paid more.
- Calls under a memory limit and on small stacks. Each gave the right answer or `Error::Call`.
  Memory didn't grow over 600 stopped calls, or over 30,000 short-lived threads.
- 2 million objects (8 s), 200,000 cuts on one object (0.1 s), and 200 events among 100,000 objects
  (13 s and 8 GB).
- Amounts such as "1'000" and "1.005", which are refused and not misread, invisible clauses, NUL and
  line breaks in names, and the wording of refusals.

### For the owner to decide
The tickets, README.md or NOTES.md allow each of these, but each could cost money or mislead.

1. **The order of two limits can cost a whole deductible, with no warning.** The drawing (400,000)
   is destroyed. Under a limit of 100,000, a deductible of 5,000 and a limit of 200,000, it's paid
   95,000. With the limits swapped it's paid 100,000. Neither order has a warning.
2. **A set that's spelled in two ways silently becomes two sets,** if each spelling has at least two
   members. Four chairs of 10,000 are in "Stühle", but two have the ü as a u and a combining mark,
   which looks the same. One is destroyed, and the set's finding is 40%. They're paid 14,000 and not
   22,000, and the statement leaves the other two out.
3. **A member that's restored but nearly worthless leaves its set unpaid.** One of those chairs,
   all spelled alike, loses 99.99%, and the set's finding is 40%. If restoring it costs nothing,
   9,999 is paid, and the statement doesn't say that the set's finding went unused. If it costs
   1.00, 22,000 is paid. The owner has accepted that only a total loss breaks a set.
4. **An object that was fully restored can have no cover left, though its statement shows its whole
   value.** The painting (100,000) is restored for 60,000 and then for 40,000. Its remaining value
   is still 100,000, but if it's then destroyed, nothing is paid. The ticket asks for this cap.
5. **The statement can show some of a yearly limit as left when it can never be paid.** The terms
   are a yearly limit of 100,000 and then a deductible of 2,000. A loss of 150,000 is paid 98,000,
   which leaves 2,000. A later loss of 50,000 is paid nothing, and 2,000 is still shown as left.
6. **Yearly limits that share a clause can't be told apart on the statement.** With one of 10,000
   for each of two objects, and 6,000 paid for one, it has two rows with the same words, for 10,000
   and 4,000. Neither names its object.
7. **A line break in a name is printed as it is.** An id that has line breaks in it can add what
   looks like another object, with a row "Paid 99999.00", to the statement. The totals stay right.
8. **Two of README.md's words on time are too hopeful for unusual policies.** A limit that covers no
   object, listed after a deductible for each of 100,000 destroyed objects, raises 0.2 s to 2.8 s.
   And under 20 equal limits, a rounding clause adds a half or more, and not a quarter. A likelier
   policy takes longer, as README.md warns: 500 rooms of 200 destroyed objects, with a deductible
   and then a limit for each room, and then an event limit, take 11 s.
