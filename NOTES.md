# Notes

## Rules that must always hold
These hold of every event, alone or in a year, and with or without a rounding clause.

1. No object is paid above its insured value, in one event or over a whole year.
2. Loss to a set is never counted twice. No object loses more value than it had, in one event or
   over a whole year, and one that is paid as a total loss gets nothing more for its set.
3. The deductible is taken once per event. One at most is taken, and no other that had something to
   take would, as the policy's only deductible, have left a lower payment before rounding.
4. Paid and unpaid amounts add up to the assessed loss, to the cent. Neither is ever negative, so
   even rounding never pays more than the loss.
5. Every reduction names the clause of the policy that made it, and so does any rounding.
6. No limit is exceeded in an event, and no yearly limit over a whole year. Limits apply in the
   policy's stated order, each taking no more than it has to.
7. An object that's found unharmed is never a total loss.
8. A group limit's step carries a warning just when it cut something, and later limits hold some,
   but not all, of the objects in its scope on which it left something due. A limit *holds* an
   object if it's a limit per object that cut it, or a group limit that covers it and cut anything
   at all. No other step carries a warning, and a warning changes no amount. A yearly limit is a
   group limit.
9. Under a rounding clause, each object's payment is a multiple of 0.05, and is less than 0.05 from
   what the terms left for it. Without such a clause, no payment is rounded.
10. A year's first event is settled just as it would be alone, and a later event never changes an
    earlier one's settlement.
11. An object's *cover left* after an event is exactly the cap that the next event puts on it.
12. Nothing is settled in which two different sets, or two events, have names that are *alike*, as
    README.md defines that.
13. No name can add a line to a statement.

## Other rules
These are the ones that neither SPEC.md nor README.md gives.

### Amounts
- All amounts are in one currency, and exact to the cent.
- Insured values are agreed values. So there is no market value, no cut for underinsurance and no
  deduction for salvage.
- A percentage of a value is rounded to the nearest cent, and half a cent goes up.
- A shared cut is rounded down for each object. The spare cents go to the largest remainders, and in
  a tie to the object that the policy lists first.
- A term may list no objects, since a collection may have none of that kind. It takes nothing.
- The settlement has a line for every insured object, even one that lost nothing, and a step for
  every term.

### Sets
- Only a total loss breaks a set, and it does so even if nothing is paid for it. A restored member
  doesn't, even if it's left nearly worthless.
- Loss to a set plays no part in the choice between restoration and total loss.
- A finding for a set adds nothing unless a member is a total loss in that same event.

### Under a rounding clause
- Any limit that covers an object can keep its payment from going up, wherever the limit stands
  among the terms and whether or not it cut anything.
- What other objects lose by rounding makes room under a group limit. If there's room for only some
  to go up, those that need 0.01 come before those that need 0.02, and then the policy's order
  decides. No payment goes up by more than 0.02, even to make up for another.

### In a year
- The cut to an object's cover left is one reduction, under the clause on insured values.
- An object that's gone keeps its line, with the outcome "undamaged". Even a finding of no harm is
  refused for it. A set that's down to one member, or none, isn't a contradiction.
- A year may have no events, but its policy is still checked. An event's name may be blank.

### Refusals
- An insured value has to be above zero, and the threshold for a total loss above 0 and at most 100.
  An object is in at most one set.
- These contradictions are refused: an object that's listed twice, two sets whose names are alike, a
  set with only one member, a term or a finding for something that the policy doesn't list, and a
  second finding for an object or a set. So are insured values that add up to more than
  46,116,860,184,273,879.03, beyond which the sum of the losses might not fit in 64 bits.
- In names that are alike, case and white space are as Unicode has them, for no language in
  particular. So "ß" is alike to "SS" and "ss", and the Turkish "ı" isn't alike to "I".
- Two sets that are alike are refused with both spellings, in the policy's order, even if one of
  them has only one member.
- In a year, a problem in the policy comes first, and names no event. Next comes a repeated name,
  and then a problem in the findings. The message for a number outside its range gives the positions
  of the event and the finding, and not their names.

### The statement
- For each warning, it names the limit's clause, and says that another order of the limits might pay
  more and that the order should be checked against the policy's wording.
- It shows rounding after the cuts, as "Plus" or "Less" and the clause. Where that comes to nothing,
  for an object or for the event, there's no row.
- For a year, it gives each event under its name. It adds the remaining value, the payments so far
  and the cover left of each object with a loss in that event, and what's left of every yearly
  limit, by clause.
- Where yearly limits have exactly the same clause, each of their rows adds the term's place among
  all the terms, counted from 1, and its scope: "(term 2: drawing)". Several objects are given by
  the one that comes first in the policy, as "painting and 1 more", even if they're all that it
  insures. The other scopes are "all objects" and "no objects".
