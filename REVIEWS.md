# Reviews

## 2027-01-07, of commit 718c11e

**No bug found.** Everything was tried from Rust, through the released crate.

### What was tried
- 1.2 million random years against a separate model, with ties, values from 0.01 to the largest
  allowed, overlapping and empty scopes, broken sets, objects that are gone, and rounding. Every
  field agreed, each refusal named the right event, and `settle` agreed with each first event.
- The statements of those 2.2 million events, read back. Every section added up.
- The largest total and a cent more, blank clauses made of Unicode spaces, odd ids, and README.md's
  examples. Four threads made 3.6 million good and bad calls at once, and memory didn't grow.
- 100,000 objects with tied, sorted and random losses, long ids, one huge set and many terms, each
  with and without rounding, and a year of 100,000 events. Times were near those in README.md.
- 2.1 million random policies with two or three limits and no deductible. Where there was no
  warning, no other order of the limits paid more.

### For the owner to decide
README.md or NOTES.md allows each of these, but each could cost someone money or time.

1. **A loss that no term cuts is always rounded down.** With a rounding clause and no term, a loss
   of 10.03 is paid 10.00, though the ticket says "10.03 becomes 10.05". So for such objects
   rounding only ever favours the insurer: 100,000 losses of 100.04 are paid 4,000 less than was
   lost. Paying 10.05 would leave -0.02 unpaid. This is the open question in NOTES.md.
2. **Rounding can undo a term that's shared among very many objects.** 35,000 objects each cost 100
   to restore, under a deductible of 700. It cuts 0.02 from each, rounding gives all 700 back, and
   the whole 3,500,000 is paid. The other way round, 100,000 such objects under a limit of 2,000 are
   left 0.02 each, and nothing is paid. Both follow from rounding each object, as the ticket asks.
3. **A deductible for each object is slow if any limit follows it.** With the terms listed object by
   object, as a deductible and then a limit, 10,000 destroyed objects took 8 s and 20,000 took 36 s.
   At that rate 100,000 would take about 15 minutes. With the deductibles last they take 0.4 s.
4. **More damage can lower the payment.** The painting (100,000) is destroyed, under a limit of
   100,000 and then one of 10,000 on the drawing (400,000). If the drawing costs 10,000 to restore,
   100,000 is paid. If its loss is total, 30,000 is. A deductible of 5,000 on the drawing, listed
   first, then raises that to 30,202.02. The owner has accepted both effects before.
5. **Under limits that overlap, the order of the objects can change the rounded total.** A, B and C
   each cost 60. The terms are a deductible of 29.91, a limit of 100.06 on A and B, and one of
   100.06 on B and C. Listed as B, A, C they're paid 150.05, and as A, C, B they're paid 150.10.
6. **An event that's entered twice is paid twice if its names differ at all.** "pipe" and "Pipe",
   each with a restoration of 20,000 under a deductible of 700, are paid 19,300 each.
7. **A long year in a large store needs much memory, even if little is damaged.** Fifty events that
   each damage one of 100,000 objects peaked at about 2 GB.
