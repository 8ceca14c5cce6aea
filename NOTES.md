# Notes

## Open questions
SPEC.md is a brief, and gives no policy wording. These are the readings that were chosen. Each
changes what is paid, so the insurer should confirm them.

2. **When is a set broken?** When a member is a total loss. A member that is restored doesn't break
   it, even if it has lost nearly all of its value and the assessor gave a finding for the set.
3. **Is the insured value an agreed value?** It's taken to be. So there is no market value, no cut
   for underinsurance and no deduction for salvage.
4. **Can a policy move the cap at the insured value?** No. It comes before all of the stated terms.
5. **Who remembers earlier events?** The caller. One call settles one whole event, so yearly limits,
   and values that an earlier loss lowered, have to be up to date in the policy that is passed in.
7. **May a deductible raise the payment?** It can, if it's followed by a wide limit and then a narrow
   one. It shifts the wide limit's cut away from objects that the narrow one doesn't cover. Listing
   the deductibles after all the limits avoids this too. The alternative is to refuse that order.
8. **May more damage lower the payment?** It can. Under an event limit of 100,000 and then a limit of
   10,000 on paper, a destroyed painting worth 100,000 is paid in full. If a drawing worth 400,000
   is destroyed too, the two get 30,000, since the drawing takes up most of the event limit and
   then loses it. Listing narrow limits first avoids this, and the alternative is to refuse any
   other order. A deductible on only some objects does the same on a smaller scale, if it follows a
   limit that's already used up.
9. **Does a limit on a lost member cover what its set loses?** No. Loss to a set belongs to the
   survivors, so they're paid even if the member that broke the set is excluded by a limit of zero.
   The alternative is that an excluded member doesn't break its set.
10. **Should a term that lists no objects be refused?** It's accepted, and takes nothing.

## Rules that must always hold
1. No object is paid above its insured value.
2. Loss to a set is never counted twice: no object loses more value than it had, and one that is paid
   as a total loss gets nothing more for its set.
3. The deductible is taken once per event. One at most is taken, and no other that had something to
   take would have left a lower payment.
4. Paid and unpaid amounts add up to the assessed loss, to the cent.
5. Every reduction names the clause of the policy that made it.
6. No limit is exceeded, and limits apply in the policy's stated order, each taking no more than it
   has to.
7. An object that's found unharmed is never a total loss.

## Other rules
- All amounts are in one currency, and exact to the cent. Nothing is rounded to five centimes.
- A percentage of a value is rounded to the nearest cent, and half a cent goes up.
- A shared cut is rounded down for each object. The spare cents go to the largest remainders, and in
  a tie to the object that the policy lists first.
- Of the deductibles that would take something at their stated places, the one is taken that, as the
  policy's only deductible, leaves the lowest final payment. In a tie it's the one that takes the
  most, and then the one that's listed first. If none would take anything, none does.
- A deductible that's listed before a limit can be absorbed by it, so that the full limit is paid.
- The threshold for a total loss has to be above 0 and at most 100.
- Loss to a set plays no part in the choice between restoration and total loss.
- A finding for a set that isn't broken adds nothing.
- The settlement has a line for every insured object, even one that lost nothing, and a step for
  every term. A term that takes nothing from an object isn't among its reductions.
- Ids and the names of sets are compared exactly, with their case and spaces.
- An insured value has to be above zero, and an object is in at most one set.
- These contradictions are refused: an object that's listed twice, a set with only one member, a
  term or a finding for something that the policy doesn't list, and a second finding for an object
  or a set. So are insured values that add up to more than 46,116,860,184,273,879.03, beyond which
  the sum of the losses might not fit in 64 bits.
